// Mechanics promise the day on which a repair will be ready.
import calls { Seen }
import time { Date }
import server/backend { Staff, Tx, User }
import ./access
import ./promised_day { max_days_ahead }
import ./stage_checks { check_unfinished }
import ./state { State }
import ./terms

// A repair, and the day that a mechanic's screen showed for it.
pub data Promise { id: Text, day: Date? }

// Gives or changes the promise, or withdraws it if `day` is none.
export mutation set(staff: Staff, edit db: State, edit tx: Tx, seen: Seen<Promise>, day: Date?) {
  // Only the promise that their screen showed is changed, and to the day that they chose.
  spec job_id = seen.value.id
  claim if succeeds {
    (old db).promises.row(job_id) == seen.value.day and db.promises.row(job_id) == day
  }

  claim db.promises.differs_only_at(old db.promises, job_id) and terms.has_same_line(old db, db)

  id = seen.value.id
  job = access.job(db, User.of_staff(staff), id)
  check_unfinished(job)
  if job.estimate is none { fail calls.invalid("That repair needs an estimate first.") }
  seen.check_unchanged(Promise { id, day: db.promises.get(id) })
  if day is some(chosen) { check_day(chosen, tx.now) }
  db.put_promise(id, day)
}

pub fn check_day(day: Date, now: Moment) {
  if not promised_day.may_promise(day, now) {
    fail calls.invalid("Choose a weekday, from today to {max_days_ahead} days on.", field: "day")
  }
}

// Adds up the minutes of the unfinished repairs that are promised for `day` or earlier, apart from
// the one that the day is being chosen for.
export query work_by(staff: Staff, db: State, id: Text, day: Date) -> Int {
  db.open_job_ids().sum(other => {
    if other == id or not (db.promises.get(other) is some(promised) and promised <= day) {
      return 0
    }

    job = access.job(db, User.of_staff(staff), other)
    if job.stage is :unfinished and job.estimate is some(estimate) {
      Int(estimate.minutes)
    } else {
      0
    }
  })
}
