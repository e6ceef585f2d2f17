// Where a mechanic promises a day for a repair, and changes or withdraws it.
import calls
import time { Date }
import widgets/dialog { Dialog }
import ../../src/promises { Promise }
import ../../src/repairs { Repair }
import ./layout { Field }
import ./repair_parts { TimingBadge, WalkInPhone }
import ./wording { day_in_words, promise_in_words, work_time }

pub view PromiseCard(repair: Repair) {
  var is_choosing = false
  live may_promise = repair.status is :queued | :awaiting_parts
  live decision = calls.deciding_on(Promise { id: repair.id, day: repair.promised })

  fn promise(day: Date?) {
    await Server.promises.set(@decision.seen, day)
    @is_choosing = false
  }

  if not @may_promise and repair.promised is none { return }
  <div class="card stack promise-card">
    <div class="row">
      <h2>{promise_in_words(repair.promised)}</h2>
      <TimingBadge timing={repair.timing}/>
    </div>
    if @may_promise {
      if repair.is_walk_in { <WalkInPhone phone={repair.request.phone}/> }
      <div>
        <button on.click={@is_choosing = true}>
          if repair.promised is none { "Promise a day" } else { "Change or withdraw" }
        </button>
      </div>
      if @is_choosing {
        <PromiseDialog
          repair={repair}
          on.choose={await promise(value)}
          on.close={@is_choosing = false}
        />
      }
    }
  </div>
}

view PromiseDialog(repair: Repair, on.choose: Date?, on.close) {
  var day = repair.promised

  <Dialog aria-label="The promised day" on.close={on.close()}>
    <form on.submit={if @day is some(chosen) { await on.choose(chosen) }}>
      <hgroup>
        <h2>"{repair.customer_name}'s {repair.request.bike}"</h2>
        <p>{promise_in_words(repair.promised)}</p>
      </hgroup>
      <Field label="Ready on" name="day" type="date" value={edit @day} required autofocus/>
      <p class="muted work-by" role="status">
        if @day is some(chosen) { <WorkBy id={repair.id} day={chosen}/> }
      </p>
      if repair.is_walk_in { <WalkInPhone phone={repair.request.phone}/> }
      <footer>
        if repair.promised is not none {
          <button type="button" class="ghost" on.click={await on.choose(none)}>"Withdraw"</button>
        }
        <button type="button" on.click={on.close()}>"Cancel"</button>
        <button class="primary">"Promise it"</button>
      </footer>
    </form>
  </Dialog>
}

view WorkBy(id: Text, day: Date) {
  live minutes = Server.promises.work_by(id, day)

  if @minutes is some(total) {
    "{work_time(total)} of other work is already promised by {day_in_words(day)}."
  }
}
