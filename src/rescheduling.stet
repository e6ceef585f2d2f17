// A mechanic moves all of one day's promises to another day.
import calls { Seen }
import time { Date }
import server/backend { Staff, Tx, User }
import ./access
import ./job { Minutes }
import ./promises { check_day }
import ./state { State, walk_in }

// An unfinished repair that has a promised day.
pub data Promised { key id: Text, customer_name: Text, bike: Text, minutes: Minutes, day: Date }

// The oldest request comes first.
export query list(staff: Staff, db: State) -> List<Promised> {
  all_promised(db, User.of_staff(staff))
}

fn all_promised(db: State, user: User) -> List<Promised> {
  var found = List<Promised>()
  for id in db.open_job_ids() {
    day = db.promises.get(id) else continue
    job = access.job(db, user, id)
    if job.stage is not :unfinished { continue }
    minutes = job.estimate?.minutes else panic("a repair is estimated before it's promised")
    found.push(Promised {
      id,
      customer_name: job.customer_name,
      bike: job.request.bike,
      minutes,
      day,
    })
  }

  found
}

// A day, and the repairs that a mechanic's screen showed for it, in the order of `list`.
pub data Batch { day: Date, ids: List<Text> }

// Returns the ids of the walk-ins that it moved, since they get no mail.
export mutation move_day(
  staff: Staff,
  edit db: State,
  edit tx: Tx,
  seen: Seen<Batch>,
  new_day: Date,
) -> List<Text> {
  day = seen.value.day
  if new_day == day {
    fail calls.invalid("That's the day that they have now.", field: "day")
  }

  check_day(new_day, tx.now)
  ids = all_promised(db, User.of_staff(staff)).filter(it => it.day == day).map(it => it.id)
  seen.check_unchanged(Batch { day, ids })
  if ids.is_empty() {
    fail calls.invalid("No unfinished repair is promised for that day.")
  }

  for id in ids { db.put_promise(id, new_day) }
  ids.filter(id => db.jobs.get(id)?.owner == walk_in)
}
