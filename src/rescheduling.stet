// A mechanic moves all of one day's promises to another day.
import calls { Seen }
import time { Date }
import server/backend { Staff, Tx, User }
import ./access
import ./job { Minutes }
import ./promised_day
import ./promises { check_day }
import ./state { State, walk_in }
import ./terms

// An unfinished repair that has a promised day.
pub data Promised { key id: Text, customer_name: Text, bike: Text, minutes: Minutes, day: Date }

// The oldest request comes first.
export query list(staff: Staff, db: State) -> List<Promised> {
  claim if succeeds { are_the_promised(db, result) }

  all_promised(db, User.of_staff(staff))
}

spec fn are_the_promised(db: State, listed: [Promised]) -> Bool {
  listed.all(it => is_as_saved(db, it)) and every id: Text {
    if is_to_be_listed(db, id) { listed.any(it => it.id == id) }
  }
}

spec fn is_to_be_listed(db: State, id: Text) -> Bool {
  db.promises.row(id) is some(day) and terms.is_planned_for(db, id, day)
}

spec fn is_as_saved(db: State, shown: Promised) -> Bool {
  job = terms.saved_job(db, shown.id) else return false
  terms.is_planned_for(db, shown.id, shown.day)
    and shown.customer_name == job.customer_name
    and shown.minutes == job.estimate?.minutes
}

fn all_promised(db: State, user: User) -> List<Promised> {
  claim if succeeds { are_the_promised(db, result) }

  var found = List<Promised>()
  for id in db.open_job_ids() {
    day = db.promises.get(id) else continue
    job = access.job(db, user, id)
    if job.stage is not :unfinished { continue }
    minutes = job.estimate?.minutes else panic("a repair is estimated before it's promised")
    found.push(Promised {
      id,
      customer_name: job.customer_name,
      bike: job.request.bike,
      minutes,
      day,
    })
  }

  found
}

// A day, and the repairs that a mechanic's screen showed for it, in the order of `list`.
pub data Batch { day: Date, ids: List<Text> }

// The walk-ins get no mail, so they go on the mechanic's list to call.
export mutation move_day(
  staff: Staff,
  edit db: State,
  edit tx: Tx,
  seen: Seen<Batch>,
  new_day: Date,
) {
  // All of that day's unfinished repairs get the new day and no others do, or else nothing moves.
  spec old_day = seen.value.day
  claim every id: Text {
    db.promises.row(id)
      == if succeeds and terms.is_planned_for(old db, id, old_day) {
        some(new_day)
      } else {
        (old db).promises.row(id)
      }
  }

  claim if succeeds {
    new_day != old_day and promised_day.may_promise(new_day, (old tx).now)
  }

  // Nobody's day changes unseen.
  claim if succeeds {
    every id: Text {
      seen.value.ids.has(id) == (db.promises.row(id) != (old db).promises.row(id))
    }
  }

  // Each walk-in whose day changes is on this mechanic's list, and the lists change in no other
  // way.
  claim every key: (Text, Text) {
    spec (mechanic_id, id) = key
    if mechanic_id == staff.id
        and db.jobs.row(id)?.owner == walk_in
        and db.promises.row(id) != (old db).promises.row(id) {
      db.to_call.row(key) is not none
    } else {
      db.to_call.row(key) == (old db).to_call.row(key)
    }
  }

  claim identical(db.jobs, old db.jobs) and identical(db.stands, old db.stands)
  claim terms.has_same_line(old db, db)

  day = seen.value.day
  if new_day == day {
    fail calls.invalid("That's the day that they have now.", field: "day")
  }

  check_day(new_day, tx.now)
  ids = all_promised(db, User.of_staff(staff)).filter(it => it.day == day).map(it => it.id)
  seen.check_unchanged(Batch { day, ids })
  if ids.is_empty() {
    fail calls.invalid("No unfinished repair is promised for that day.")
  }

  move_id = tx.new_id()
  for done, id in ids {
    invariant every other: Text {
      db.promises.row(other)
        == if ids[..done].has(other) { some(new_day) } else { (old db).promises.row(other) }
    }

    db.put_promise(id, new_day)
    if db.is_walk_in(id) { db.add_call(staff.id, id, move_id) }
  }
}
