// Gives each hold its deadline, and ends it then. The store runs both at the end of every change,
// around the offers, so holds that run out together are offered on together.
part proofs/holds

import time
import server/jobs
import server/private_rows { Private }
import server/saved_state { Tx }
import ./deadline
import ./fairness
import ./rules
import ./state { State, database, opened }
import ./terms

// It's as if they'd turned it down, so the offers then pass the bike on.
pub fn end_overdue(edit db: State, now: Moment) {
  claim only_ends_overdue(old db, db, now) and no_count_grows(old db, db)
  claim every id: Text {
    not terms.is_overdue(db, id, now) or terms.need(db, id) is none
  }

  timed = db.deadlines.all().keys()
  for done, job_id in timed {
    invariant only_ends_overdue(old db, db, now) and no_count_grows(old db, db)
    invariant every id in timed[..done] {
      not terms.is_overdue(db, id, now) or terms.need(db, id) is none
    }

    if db.has_run_out(job_id, now) and db.need_of(job_id) is not none { run_out(edit db, job_id) }
  }
}

fn run_out(edit db: State, job_id: Str) {
  claim identical(db.loaners, old db.loaners) and db.jobs.differs_only_at(old db.jobs, job_id)
  claim was_ended(old db, db, job_id) and no_count_grows(old db, db)

  stored = db.jobs.get(job_id) else panic("a job that has a need is saved")
  spec earlier = db
  db.jobs.put(job_id, Private(stored.owner, opened(stored).after_running_out()))
  prove db.jobs.row(job_id) is some(row)
    and row.owner == stored.owner
    and opened(row).requested_at == opened(stored).requested_at
  prove every day: (Text, time.Date) {
    if db.jobs.rows_with(it => it.asked_on, day).has(job_id) {
      earlier.jobs.rows_with(it => it.asked_on, day).has(job_id)
    }
  }
}

// Someone who had a hold when the change began keeps their deadline.
pub fn update_deadlines(edit db: State, now: Moment) {
  proved require every id: Text {
    not terms.is_overdue(db, id, now) or terms.need(db, id) is none
  }

  claim identical(db.jobs, old db.jobs) and identical(db.loaners, old db.loaners)
  claim if rules.all_fit(db) { fairness.holds_are_in_time(old db, db, now) }

  holders = db.holders()
  timed = db.deadlines.all().keys()
  for done, job_id in timed {
    invariant every id: Text {
      db.deadlines.row(id)
        == if timed[..done].has(id) and not holders.has(id) {
          none
        } else {
          (old db).deadlines.row(id)
        }
    }

    if not holders.has(job_id) { db.deadlines.remove(job_id) }
  }

  for done, job_id in holders {
    invariant every id in holders[..done] { db.deadlines.row(id) is not none }
    invariant every id: Text {
      db.deadlines.row(id)
        == if holders[..done].has(id) {
          (old db).deadlines.row(id) else deadline.for_hold(now)
        } else if holders.has(id) {
          (old db).deadlines.row(id)
        } else {
          none
        }
    }

    if db.deadlines.has(job_id) { continue }
    db.deadlines.put(job_id, deadline.for_hold(now) else panic("it's before the year 9999"))
  }

  prove every id: Text { holders.has(id) == terms.has_hold(db, id) }
  prove if rules.all_fit(db) {
    every id in holders { terms.need(db, id) is not none }
  }
}

// Makes a change at each deadline, until the server stops. It needs no edits of its own.
pub fn watch_deadlines() {
  jobs.when_due(database, db => db.deadlines.times(it => it.due), make_a_change)
}

fn make_a_change(edit _db: State, edit tx: Tx, _job_id: Str) { tx.allow_when_full() }
