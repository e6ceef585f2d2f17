// Gives each hold its deadline, and ends it then. The store runs both at the end of every change,
// around the offers, so holds that run out together are offered on together.
import server/jobs
import server/saved_state { Tx }
import ./deadline
import ./state { State, database, opened }

// It's as if they'd turned it down, so the offers then pass the bike on.
pub fn end_overdue(edit db: State, now: Moment) {
  for job_id in db.deadlines.all().keys() {
    if db.has_run_out(job_id, now) and db.need_of(job_id) is not none {
      job = opened(db.jobs.get(job_id) else panic("a job that has a need is saved"))
      db.put_job(job_id, job.after_running_out())
    }
  }
}

// Someone who had a hold when the change began keeps their deadline.
pub fn update_deadlines(edit db: State, now: Moment) {
  holders = db.loaners.all().values().filter_map(it => it.held_for())
  for job_id in db.deadlines.all().keys() {
    if not holders.has(job_id) { db.deadlines.remove(job_id) }
  }

  for job_id in holders {
    if not db.deadlines.has(job_id) { db.deadlines.put(job_id, deadline.for_hold(now)) }
  }
}

// Makes a change at each deadline, until the server stops. It needs no edits of its own.
pub fn watch_deadlines() {
  jobs.when_due(database, db => db.deadlines.times(it => it.due), make_a_change)
}

fn make_a_change(edit _db: State, edit tx: Tx, _job_id: Str) { tx.allow_when_full() }
