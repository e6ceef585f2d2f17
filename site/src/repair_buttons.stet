// The buttons that move a repair on, wherever it's shown.
import calls
import editing { Draft }
import icons { Icon }
import widgets/dialog { Dialog }
import widgets/toasts
import ../../src/job { Minutes }
import ../../src/repairs { Repair }
import ../../src/requests
import ./layout { Field }
import ./wording { work_time }

const usual_lengths: List<Minutes> = [15, 30, 60, 90, 120, 240]

pub view EstimateButton(repair: Repair, ...button) {
  var is_open = false
  live verb = if repair.estimate is none { "Estimate" } else { "Change estimate" }

  <button aria-label="{@verb}: {repair.customer_name}" on.click={@is_open = true} ...>
    {@verb}
  </button>
  if @is_open {
    <EstimateDialog repair={repair} on.close={@is_open = false}/>
  }
}

view EstimateDialog(repair: Repair, on.close) {
  var draft = Draft.of(repair.estimate)

  <Dialog aria-label="The estimate" on.close={on.close()}>
    <form
      edits={edit @draft}
      key={repair.id}
      on.submit={
        await Server.repairs.estimate(repair.id, form)
        on.close()
      }
    >
      <hgroup>
        <h2>"{repair.customer_name}'s {repair.request.bike}"</h2>
        <p class="written">{repair.request.problem}</p>
      </hgroup>
      <Field label="Minutes of work" type="number" value={edit @draft.minutes} required autofocus/>
      <div class="row">
        for length in usual_lengths {
          <button type="button" class="small" on.click={@draft.minutes.set(length)}>
            {work_time(length)}
          </button>
        }
      </div>
      <div>
        <label>"Note to the customer" <textarea value={edit @draft.note}></textarea></label>
      </div>
      <label>
        <input type="checkbox" checked={edit @draft.awaits_parts}/>
        "It can't be finished until parts arrive"
      </label>
      <footer>
        <button type="button" on.click={on.close()}>"Cancel"</button>
        <button class="primary">"Save"</button>
      </footer>
    </form>
  </Dialog>
}

pub view FinishButton(repair: Repair, ...button) {
  live decision = calls.deciding_on(repair.ticket)

  // The desk reorders itself as others work, so this checks that the click found the right row.
  fn finish() {
    question = "Is {repair.customer_name}'s {repair.request.bike} finished?"
    if await dialog.confirm(question, detail: repair.request.problem, accept: "It's finished") {
      await Server.repairs.finish(@decision.seen)
      toasts.show("{repair.customer_name}'s bike is ready to collect.", kind: :success)
    }
  }

  <button aria-label="Mark finished: {repair.customer_name}" on.click={await finish()} ...>
    <Icon name={icons.check}/>
    "Mark finished"
  </button>
}

pub view HandBackButton(repair: Repair, ...button) {
  live decision = calls.deciding_on(repair.ticket)

  fn hand_back() {
    question = "Hand {repair.customer_name} their bike?"
    detail = match repair.loan {
      :lent(loaner) =>
        "Check that they've brought {loaner.bike.name} back. It goes to the next in line."
      else => "This closes the repair."
    }

    if await dialog.confirm(question, detail: detail, accept: "Hand it back") {
      await Server.repairs.hand_back(@decision.seen)
    }
  }

  <button aria-label="Hand back: {repair.customer_name}" on.click={await hand_back()} ...>
    "Hand back"
  </button>
}

pub view CancelButton(id: Text) {
  fn cancel() {
    is_sure = await dialog.confirm(
      "Cancel this repair?",
      accept: "Cancel it",
      decline: "Keep it",
      is_destructive: true,
    )
    if is_sure { await Server.requests.cancel(id) }
  }

  <button class="ghost" on.click={await cancel()}>"Cancel the repair"</button>
}
