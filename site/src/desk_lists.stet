// The desk's lists, apart from the stands and the ranking.
import widgets/relative_time { RelativeTime }
import ../../src/desk { Prospect, Step, Stranded }
import ../../src/repairs { Repair }
import ./loan_panel { LendButton }
import ./repair_buttons { EstimateButton, HandBackButton }
import ./repair_parts { LoanerOutlook, PromisedDay, RepairLink, StatusBadge, WalkInPhone }
import ./wording { time_in_words }

pub view StrandedList(stranded: List<Stranded>) {
  <div class="stranded">
    <h2>"Who needs a loaner"</h2>
    if stranded.is_empty() { <p class="muted">"Nobody is stranded."</p> }
    <ul class="list">
      for person in stranded key person.repair.id { <StrandedRow person={person}/> }
    </ul>
  </div>
}

view StrandedRow(person: Stranded) {
  live repair = person.repair

  <li>
    <div>
      <a class="repair-link" href="/repairs/{@repair.id}">{@repair.customer_name}</a>
      <small>
        <span class="need">{@repair.request.need.in_words()}</span>
        " · asked "
        <RelativeTime at={@repair.requested_at} is_past={true}/>
      </small>
      if @repair.loan is :offered(loaner) {
        <small class="outlook success">"{loaner.bike.name} is held for them"</small>
        if @repair.held_until is some(until) {
          <small class="deadline">"Until {time_in_words(until)}"</small>
        }
        if @repair.is_walk_in { <WalkInPhone phone={@repair.request.phone}/> }
      } else if person.prospect is some(prospect) {
        <small class="outlook primary">{describe(prospect)}</small>
      } else if @repair.stand is some(stand) {
        <small class="outlook primary">
          "Waits for their own bike, which is on {stand.mechanic_name}'s stand"
        </small>
      } else if person.rank is some(rank) {
        <small class="outlook warning">"Waits for their own bike, which is repair {rank}"</small>
      } else {
        <small class="outlook warning">"No loaner in sight"</small>
      }
    </div>
    if @repair.loan is :offered(loaner) {
      <LendButton repair={@repair} loaner={loaner} class="small"/>
    }
  </li>
}

fn describe(prospect: Prospect) -> Text {
  match prospect.place {
    :ranked(rank) => "Gets {prospect.loaner} after repair {rank}"
    :started => "Gets {prospect.loaner} after {prospect.rider}'s repair, which is started"
    :ready => "Gets {prospect.loaner} when {prospect.rider} collects"
  }
}

pub view ReadyList(steps: List<Step>) {
  if steps.is_empty() { return }
  <div class="ready">
    <h2>"Ready to collect"</h2>
    <ul class="list">
      for step in steps key step.repair.id {
        <li>
          <div>
            <RepairLink repair={step.repair}/>
            <PromisedDay repair={step.repair}/>
            if not step.repair.request.phone.is_blank() {
              <small>{step.repair.request.phone}</small>
            }
            <LoanerOutlook step={step}/>
          </div>
          <HandBackButton repair={step.repair} class="small"/>
        </li>
      }
    </ul>
  </div>
}

pub view UnrankedList(unranked: List<Repair>) {
  if unranked.is_empty() { return }
  <div id="unranked">
    <h2>"Not ranked yet"</h2>
    <ul class="list">
      for repair in unranked {
        <li>
          <div>
            <RepairLink repair={repair}/>
            <small>
              "Asked "
              <RelativeTime at={repair.requested_at} is_past={true}/>
              if repair.loan is :lent(loaner) { " · riding {loaner.bike.name}" }
            </small>
            <PromisedDay repair={repair}/>
          </div>
          <StatusBadge status={repair.status}/>
          <EstimateButton repair={repair} class="small"/>
        </li>
      }
    </ul>
  </div>
}
