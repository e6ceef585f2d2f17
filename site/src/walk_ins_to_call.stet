// The walk-ins whose day this mechanic has moved. They get no mail, so they have to be called.
import json { Json }
import storage
import ../../src/call_list { CallToMake, ShownCall }
import ./repair_parts { PromisedDay, RepairLink, WalkInPhone }

data ToCall { ids: List<Text> = [] }

ToCall is Json

// An earlier release kept the list here, and a mechanic may not have closed it yet.
live in_browser = storage.slot("walk-ins to call", ToCall {})

pub view WalkInsToCall() {
  live to_make = Server.call_list.mine()

  task hand_over {
    run while not @in_browser.value.ids.is_empty()

    await Server.call_list.take_over(@in_browser.value.ids)
    @in_browser.set(ToCall {})
  }

  if @to_make is some(walk_ins) {
    if not walk_ins.is_empty() { <CallList walk_ins={walk_ins}/> }
  } else if @to_make.failure is some(error) {
    <p class="alert danger">{error.message}</p>
  }
}

view CallList(walk_ins: List<CallToMake>) {
  live shown = walk_ins.map(it => ShownCall { id: it.repair.id, last_move: it.last_move })

  <div class="card stack to-call">
    <div class="row">
      <h2>"Tell them their new day"</h2>
      <button class="small end" on.click={await Server.call_list.close(@shown)}>
        "Close this list"
      </button>
    </div>
    <ul class="list">
      for walk_in in walk_ins key walk_in.repair.id {
        <li>
          <div>
            <RepairLink repair={walk_in.repair}/>
            <PromisedDay repair={walk_in.repair}/>
            <WalkInPhone phone={walk_in.repair.request.phone}/>
          </div>
        </li>
      }
    </ul>
  </div>
}
