// The change that the server makes before it takes any calls. Like every change, it ends the holds
// that are overdue, and gives a deadline to any that an earlier release saved without one.
import server/rules { no_caller }
import ./state { State, database, opened }

pub fn catch_up() {
  disabled = database.members().list().items.filter(it => it.disabled).map(it => copy it.id)
  database.change(no_caller(), (db, tx) => {
    tx.allow_when_full()
    if not db.is_upgraded { upgrade(edit db, disabled) }
  }) catch e {
    // A server that can't save can still show the desk.
    Log.line("couldn't bring the holds up to date: {e}")
  }
}

// Earlier releases left a disabled account in line. This is only done once, since a mechanic may
// ask again for them.
fn upgrade(edit db: State, disabled: [Text]) {
  db.is_upgraded = true
  for user_id in disabled {
    (job_id, stored) = db.jobs.find(it => it.open_for, user_id) else continue
    var job = opened(stored)
    job.request.wants_loaner = false
    db.put_job(job_id, job)
  }
}
