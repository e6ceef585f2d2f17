// The repairs that are on a stand. The reader's own comes first.
import ../../src/desk { Step }
import ./repair_buttons { FinishButton }
import ./repair_parts { LoanerOutlook, PromisedDay, RepairLink }
import ./stand_buttons { PutDownButton }
import ./wording { stand_in_words, work_time }

pub view StartedRepairs(steps: List<Step>, own_id: Text?) {
  if steps.is_empty() { return }
  <div class="started">
    <h2>"On the stands"</h2>
    <ul class="list">
      for step in steps.sorted_by(it => it.repair.id != own_id) key step.repair.id {
        <StartedRepair step={step} is_own={step.repair.id == own_id}/>
      }
    </ul>
  </div>
}

view StartedRepair(step: Step, is_own: Bool) {
  stand = step.repair.stand else return

  <li>
    <div class="about">
      <RepairLink repair={step.repair}/>
      <small>
        <span class="stand">{stand_in_words(stand)}</span>
        " · "
        <span class="work-time">{work_time(step.minutes)}</span>
      </small>
      <PromisedDay repair={step.repair}/>
      <LoanerOutlook step={step}/>
    </div>
    if is_own { <span class="badge primary">"Yours"</span> }
    <PutDownButton repair={step.repair} stand={stand} class="small"/>
    <FinishButton repair={step.repair} class="small"/>
  </li>
}
