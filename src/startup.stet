// The change that the server makes before it takes any calls. Like every change, it ends the holds
// that are overdue, and gives a deadline to any that an earlier release saved without one.
import server/rules { no_caller }
import ./state { State, database, opened }

pub fn catch_up() {
  disabled = database.members().list().items.filter(it => it.disabled).map(it => copy it.id)
  database.change(no_caller(), (db, tx) => {
    tx.allow_when_full()
    if not db.is_upgraded_to_deadlines { upgrade_to_deadlines(edit db, disabled) }
  }) catch e {
    // A server that can't save can still show the desk.
    Log.line("couldn't bring the holds up to date: {e}")
  }
}

// Earlier releases left a disabled account in line. This is only done once, since a mechanic may
// ask again for them.
fn upgrade_to_deadlines(edit db: State, disabled: [Text]) {
  claim db.is_upgraded_to_deadlines and only_leave_the_line(old db, db)

  db.is_upgraded_to_deadlines = true
  for user_id in disabled {
    invariant only_leave_the_line(old db, db)

    (job_id, stored) = db.jobs.find(it => it.open_for, user_id) else continue
    db.put_job(job_id, opened(stored).without_loaner())
  }
}

spec fn only_leave_the_line(before: State, after: State) -> Bool {
  identical(after.loaners, before.loaners)
    and identical(after.deadlines, before.deadlines)
    and every id: Text {
      after.jobs.row(id) == before.jobs.row(id)
        or (before.jobs.row(id) is some(was)
          and after.jobs.row(id) is some(stored)
          and stored.owner == was.owner
          and opened(stored) == opened(was).without_loaner())
    }
}
