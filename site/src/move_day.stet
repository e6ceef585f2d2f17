// Where a mechanic moves all of one day's promises to another day.
import calls { Seen }
import icons { Icon }
import time { Date }
import widgets/dialog { Dialog }
import widgets/toasts
import ../../src/rescheduling { Batch, Promised }
import ./layout { Field }
import ./wording { day_in_words, work_time }

data DayMove { seen: Seen<Batch>, new_day: Date }

pub view MoveDayButton() {
  var is_open = false

  fn save(move: DayMove) {
    await Server.rescheduling.move_day(move.seen, move.new_day)
    @is_open = false
    moved = move.seen.value.ids.size.with_noun("repair", "repairs")
    toasts.show("Moved {moved} to {day_in_words(move.new_day)}.", kind: :success)
  }

  <button on.click={@is_open = true}><Icon name={icons.calendar}/>"Move a day"</button>
  if @is_open {
    <MoveDayDialog on.move={await save(value)} on.close={@is_open = false}/>
  }
}

view MoveDayDialog(on.move: DayMove, on.close) {
  live promised = Server.rescheduling.list()

  <Dialog aria-label="Moving a day" on.close={on.close()}>
    <div class="stack">
      <h2>"Move a day's promises"</h2>
      if @promised is some(repairs) and repairs.map(it => it.day).min() is some(earliest) {
        <DayChooser
          promised={repairs}
          earliest={earliest}
          on.move={await on.move(value)}
          on.close={on.close()}
        />
      } else {
        if @promised.failure is some(error) {
          <p class="alert danger">{error.message}</p>
        } else if @promised is none {
          <p class="muted" aria-busy="true">"Looking up the promises…"</p>
        } else {
          <p class="muted">"No unfinished repair has a promised day."</p>
        }
        <footer><button on.click={on.close()}>"Cancel"</button></footer>
      }
    </div>
  </Dialog>
}

view DayChooser(promised: List<Promised>, earliest: Date, on.move: DayMove, on.close) {
  var day = earliest
  var new_day: Date? = none

  // If someone else empties the chosen day, it stays chosen, so that another isn't moved instead.
  live days = Set.of(promised.map(it => it.day) + [@day]).into_list().sorted()

  <label>
    "Old day"
    <select value={edit @day} autofocus>
      for choice in @days key choice { <option value="{choice}">{day_in_words(choice)}</option> }
    </select>
  </label>
  <MoveForm
    key={@day}
    promised={promised}
    day={@day}
    new_day={edit @new_day}
    on.move={await on.move(value)}
    on.close={on.close()}
  />
}

view MoveForm(
  promised: List<Promised>,
  day: Date,
  edit new_day: Date?,
  on.move: DayMove,
  on.close,
) {
  live moving = promised.filter(it => it.day == day)
  live decision = calls.deciding_on(Batch { day, ids: @moving.map(it => copy it.id) })

  <form
    on.submit={
      if @new_day is some(chosen) {
        await on.move(DayMove { seen: @decision.seen, new_day: chosen })
      }
    }
  >
    <MovingRepairs moving={@moving}/>
    <Field label="New day" name="day" type="date" value={edit @new_day} required/>
    <p class="muted work-by" role="status">
      if @new_day is some(chosen) { {other_work(promised, day, chosen)} }
    </p>
    <footer>
      <button type="button" on.click={on.close()}>"Cancel"</button>
      <button class="primary" disabled={@moving.is_empty()}>"Move them"</button>
    </footer>
  </form>
}

view MovingRepairs(moving: List<Promised>) {
  <div class="moving">
    if moving.is_empty() {
      <p class="muted">"No unfinished repair is promised for that day any more."</p>
    } else {
      <p>"{moving.size.with_noun("repair", "repairs")}, {work_time(minutes_of(moving))} in all"</p>
      <ul class="list">
        for repair in moving {
          <li>
            <div>
              <span>"{repair.customer_name}'s {repair.bike}"</span>
              <small>{work_time(repair.minutes)}</small>
            </div>
          </li>
        }
      </ul>
    }
  </div>
}

fn minutes_of(repairs: [Promised]) -> Int { repairs.sum(it => Int(it.minutes)) }

fn other_work(promised: [Promised], day: Date, new_day: Date) -> Text {
  minutes = minutes_of(promised.filter(it => it.day != day and it.day <= new_day))
  work = if minutes == 0 { "No other work" } else { "{work_time(minutes)} of other work" }
  "{work} is already promised by {day_in_words(new_day)}."
}
