// Where a mechanic lends a loaner to a customer, or takes it back.
import widgets/dialog
import widgets/toasts
import ../../src/lending { Reason }
import ../../src/loaners { ListedLoaner, Rider }
import ../../src/loans { Assigned }
import ../../src/repairs { Repair }
import ../../src/requests
import ./loan_card { LoanCard }
import ./repair_parts { is_unfinished }
import ./wording { time_in_words }

pub view LoanPanel(repair: Repair, fleet: List<ListedLoaner>) {
  match repair.loan {
    :offered(loaner) => <LoanCard bike={loaner.bike} title="{loaner.bike.name} is held for them">
      if repair.held_until is some(until) {
        <p class="deadline">"Until {time_in_words(until)}"</p>
      }
      <div class="row">
        <LendButton repair={repair} loaner={loaner}/>
        <NotNeededButton id={repair.id}/>
      </div>
    </LoanCard>
    :lent(loaner) => <LoanCard bike={loaner.bike} title="They're riding {loaner.bike.name}">
      <TakeBackButton key={loaner.id} repair={repair} loaner={loaner}/>
    </LoanCard>
    :waiting => <div class="card stack loan">
      <h2>"They're waiting for a loaner"</h2>
      <p>"No free loaner carries {repair.request.need.in_words()}."</p>
      <div><NotNeededButton id={repair.id}/></div>
    </div>
    :not_needed if repair.hold_ran_out => <div class="card stack loan">
      <h2>"Their hold ran out"</h2>
      if is_unfinished(repair.status) {
        <div>
          <button on.click={await Server.requests.set_wants_loaner(repair.id, true)}>
            "They still need one"
          </button>
        </div>
      }
    </div>
    :not_needed => <p class="empty">"They don't need a loaner."</p>
  }
  if repair.loan is :offered(_) | :waiting { <OtherLoaners repair={repair} fleet={fleet}/> }
}

view NotNeededButton(id: Text) {
  <button on.click={await Server.requests.set_wants_loaner(id, false)}>
    "They don't need one"
  </button>
}

view OtherLoaners(repair: Repair, fleet: List<ListedLoaner>) {
  live others = fleet.filter(
    it => it.whereabouts is :free | :offered(_)
      and it.rider?.job_id != repair.id
      and it.bike.capacity.carries(repair.request.need)
  )

  if @others.is_empty() { return }
  <h2>"Other loaners that fit"</h2>
  <ul class="list others">
    for other in @others {
      <li>
        <div>{other.bike.name} <small>{other.bike.capacity.in_words()}</small></div>
        if other.rider is some(rider) { <span class="badge warning">"Held for {rider.name}"</span> }
        <LendButton
          repair={repair}
          loaner={Assigned { id: other.id, bike: other.bike }}
          held_for={other.rider}
          class="small"
        />
      </li>
    }
  </ul>
}

pub view LendButton(repair: Repair, loaner: Assigned, held_for: Rider? = none, ...button) {
  // The arguments are what the mechanic saw at the click, which may change while they're asked.
  fn lend(chosen: Assigned, displaced: Rider?) {
    if displaced is some(rider) {
      is_sure = await dialog.confirm(
        "{chosen.bike.name} is being held for {rider.name}",
        detail: "They go back in line, and may already be on their way here.",
        accept: "Lend it anyway",
      )
      if not is_sure { return }
    }

    await Server.lending.lend(chosen.id, repair.id, instead_of: displaced?.job_id)
    toasts.show("{chosen.bike.name} is out with {repair.customer_name}.", kind: :success)
  }

  <button
    class="lend"
    aria-label="Lend {loaner.bike.name} to {repair.customer_name}"
    on.click={await lend(loaner, held_for)}
    ...
  >
    "Lend {loaner.bike.name}"
  </button>
}

view TakeBackButton(repair: Repair, loaner: Assigned) {
  var is_asking = false
  live would_be_in_line = Server.lending.would_be_in_line(repair.id)

  fn take_back(reason: Reason) { await Server.lending.take_back(loaner.id, repair.id, reason) }

  <div><button on.click={@is_asking = true}>"Take it back"</button></div>
  if @is_asking {
    <dialog.Dialog aria-label="Taking it back" on.close={@is_asking = false}>
      <div class="stack">
        <h2>"Why is {loaner.bike.name} back early?"</h2>
        <p>
          "If it's broken, it goes out of service"
          if @would_be_in_line == true { ", and {repair.customer_name} can be offered another" }
          "."
        </p>
        <div class="row">
          <button on.click={await take_back(:not_needed)}>"It isn't needed"</button>
          <button on.click={await take_back(:broken)}>"It's broken"</button>
          <button class="ghost end" autofocus on.click={@is_asking = false}>"Cancel"</button>
        </div>
      </div>
    </dialog.Dialog>
  }
}
