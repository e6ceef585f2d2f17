// Who may see which job. Jobs are saved as private rows, and main.stet claims that the exports can
// only look inside one through this file.
import calls
import server/backend { User }
import server/private_rows { Private }
import ./job { Job }
import ./roles { Role }
import ./state { State }
import ./terms

pub fn is_mechanic(user: User) -> Bool { roles.is_mechanic(user.role) }

pub fn is_admin(user: User) -> Bool { roles.is_admin(user.role) }

// Returns none if the user may not see this job.
pub fn read_job(user: User, stored: Private<Job>) -> Job? {
  claim (result is not none) == (stored.owner == user.id or user.role > Role.customer.rank())

  stored.read(private_rows.read_as(if is_mechanic(user) { stored.owner } else { user.id }))
}

// Someone else's job gets the same refusal as one that doesn't exist.
pub fn job(db: State, user: User, id: Str) -> Job {
  claim succeeds
    == (db.jobs.row(id) is some(row) and (row.owner == user.id or user.role > Role.customer.rank()))
  claim if succeeds { terms.saved_job(db, id) == result }

  if db.jobs.get(id) is some(stored) and read_job(user, stored) is some(found) { return found }
  fail calls.not_found("There's no such repair.")
}

// Gives the user's own jobs and their ids, oldest first.
pub fn own_jobs(db: State, user: User) -> List<(Text, Job)> {
  claim succeeds and every (id, own) in result {
    db.jobs.row(id)?.owner == user.id and terms.saved_job(db, id) == own
  }

  claim succeeds and every id: Text {
    if db.jobs.row(id)?.owner == user.id { result.any(it => it.0 == id) }
  }

  db.jobs.all_with_key(it => it.customer, user.id).keys().map(id => (copy id, job(db, user, id)))
}

pub fn may_cancel(user: User, saved: Job) -> Bool { is_mechanic(user) or saved.estimate is none }
