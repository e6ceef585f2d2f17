// The walk-ins whose day this mechanic has moved. They get no mail, so they have to be called.
import json { Json }
import storage
import ../../src/desk { Desk }
import ./wording { PromisedDay, RepairLink, WalkInPhone }

data ToCall { ids: List<Text> = [] }

ToCall is Json

// A phone may reload the page after a call, so the list is stored. It only has the repairs' ids,
// and their numbers and days come from the desk, so those can't go out of date.
live to_call = storage.slot("walk-ins to call", ToCall {})

pub fn add_walk_ins(ids: List<Text>) {
  @to_call.change(listed => listed.ids.append(ids.filter(id => not listed.ids.has(id))))
}

pub view WalkInsToCall(overview: Desk) {
  if @to_call.value.ids.is_empty() { return }

  steps = overview.started + overview.ranked + overview.ready
  open = steps.map(it => it.repair) + overview.unranked
  walk_ins = @to_call.value.ids.filter_map(id => open.first_where(it => it.id == id))

  if walk_ins.is_empty() { return }

  <div class="card stack to-call">
    <div class="row">
      <h2>"Tell them their new day"</h2>
      <button class="small end" on.click={@to_call.set(ToCall {})}>"Close this list"</button>
    </div>
    <ul class="list">
      for repair in walk_ins {
        <li>
          <div>
            <RepairLink repair={repair}/>
            <PromisedDay repair={repair}/>
            <WalkInPhone phone={repair.request.phone}/>
          </div>
        </li>
      }
    </ul>
  </div>
}
