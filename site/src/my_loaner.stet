// Where a customer stands with the loaners.
import widgets/dialog
import ../../src/requests { OwnJob }
import ./loan_card { LoanCard }
import ./wording { time_in_words }

pub view MyLoaner(job: OwnJob) {
  match job.loan {
    :offered(loaner) => <LoanCard
      bike={loaner.bike}
      title="We're holding {loaner.bike.name} for you"
    >
      if job.held_until is some(until) {
        <p class="deadline">"It's held until " <strong>{time_in_words(until)}</strong> "."</p>
      }
      <p>"Ask for it at the desk."</p>
      <TurnDownButton id={job.id}/>
    </LoanCard>
    :lent(loaner) => <LoanCard bike={loaner.bike} title="You're riding {loaner.bike.name}">
      <p>"Bring it back when you collect your own bike."</p>
    </LoanCard>
    :waiting => <div class="card stack loan">
      <h2>"You're in line for a loaner"</h2>
      <p>
        "We have none free that carries {job.request.need.in_words()}. When it's your turn, we'll hold one and email you."
      </p>
      <TurnDownButton id={job.id}/>
    </div>
    :not_needed => if job.status is not :finished {
      <div class="card stack loan">
        if job.hold_ran_out {
          <h2>"Your hold ran out"</h2>
          <p>"If you still need a loaner, ask again and you'll get your place in line back."</p>
        } else {
          <h2>"You're managing without a loaner"</h2>
        }
        <div>
          <button on.click={await Server.requests.set_wants_loaner(job.id, true)}>
            "I need a loaner"
          </button>
        </div>
      </div>
    }
  }
}

view TurnDownButton(id: Text) {
  fn turn_down() {
    is_sure = await dialog.confirm(
      "Do without a loaner?",
      detail: "Any bike that we're holding for you goes to the next person in line.",
      accept: "Do without",
    )
    if is_sure { await Server.requests.set_wants_loaner(id, false) }
  }

  <div><button on.click={await turn_down()}>"I don't need a loaner"</button></div>
}
