// The repairs in the order to start them, each with the reason for its place.
import avatar { Avatar }
import widgets/relative_time { RelativeTime }
import ../../src/desk { Step }
import ./bike_picture { BikePicture }
import ./repair_buttons { FinishButton }
import ./repair_parts { LoanerOutlook, PromisedDay, RepairLink }
import ./stand_buttons { StartButton }
import ./wording { work_time }

pub view RankedRepairs(steps: List<Step>) {
  if steps.first() is some(first) {
    <FirstRepair key={first.repair.id} step={first}/>
    if steps.size == 1 { return }

    // A due repair may be first without having the best rate.
    best = steps.map(per_hour).max() else per_hour(first)
    <div>
      <div class="row">
        <h2>"Then"</h2><small class="muted end">"People back on the road per hour of work"</small>
      </div>
      <ol class="list later">
        for at, step in steps[1..] key step.repair.id {
          <LaterRepair step={step} rank={at + 2} best={best}/>
        }
      </ol>
    </div>
  } else {
    <p class="empty">
      "There's nothing to start. Repairs are ranked here once they have an estimate."
    </p>
  }
}

fn per_hour(step: Step) -> F64 { F64(step.people * 60) / F64(step.minutes) }

fn reckoning(step: Step) -> Text {
  "{step.people.with_noun("person", "people")} in {work_time(step.minutes)}"
}

view FirstRepair(step: Step) {
  live repair = step.repair

  <div class="card stack first">
    <div class="top">
      <div>
        <p class="eyebrow">"Start this next"</p>
        <h2><RepairLink repair={@repair}/></h2>
        <PromisedDay repair={@repair}/>
        <p class="muted written problem">{@repair.request.problem}</p>
      </div>
      <p class="score">
        <strong class="rate">{per_hour(step).to_fixed(2)}</strong>
        <small>"people per hour"</small>
      </p>
    </div>
    <Riders step={step}/>
    <div class="row">
      <StartButton repair={@repair} class="primary"/>
      <FinishButton repair={@repair}/>
      <span class="muted reckoning">{reckoning(step)}</span>
    </div>
  </div>
}

view Riders(step: Step) {
  <div class="riders">
    <Rider name={step.repair.customer_name} gets="gets their own bike back"/>
    if step.helps is some(helped) and step.frees is some(bike) {
      <div class="road"><BikePicture load={bike.capacity}/></div>
      <Rider
        name={helped.customer_name}
        gets="gets {bike.name}, for {helped.request.need.in_words()}"
      />
    }
  </div>
}

view Rider(name: Str, gets: Str) {
  <div class="rider">
    <Avatar name={name}/><p><strong>"{name} "</strong><small>{gets}</small></p>
  </div>
}

view LaterRepair(step: Step, rank: Int, best: F64) {
  <li>
    <span class="rank">"{rank}"</span>
    <div class="about">
      <RepairLink repair={step.repair}/>
      <small>
        <span class="reckoning">{reckoning(step)}</span>
        " · asked "
        <RelativeTime at={step.repair.requested_at} is_past={true}/>
      </small>
      <PromisedDay repair={step.repair}/>
      <LoanerOutlook step={step}/>
    </div>
    <span class="gauge">
      <span class="track">
        <span class="bar" style.width="{(100.0 * per_hour(step) / best).round()}%"></span>
      </span>
      <span class="rate">{per_hour(step).to_fixed(2)}</span>
    </span>
    <div class="row">
      <StartButton repair={step.repair} class="small"/>
      <FinishButton repair={step.repair} class="small"/>
    </div>
  </li>
}
