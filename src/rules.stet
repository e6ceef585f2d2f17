// The tests behind the rules that state.stet names. Each looks at the rows that a change touched.
import server/private_rows { Private }
import ./job { Job }
import ./state { State }

// The rules hold for every customer, so they read everyone's jobs.
fn opened(stored: Private<Job>) -> Job {
  stored.read(private_rows.read_as(stored.owner)) else panic("a row's owner can read it")
}

// A customer may add a job of their own, change its request while it's unfinished, and cancel it
// until it has an estimate.
pub fn is_customers_change(before: State, after: State, user_id: Str) -> Bool {
  after.jobs.all_changes(before.jobs, (_, old_row, new_row) => {
    stored = new_row else return false
    job = opened(stored)
    may_have_stage = job.stage is :unfinished or (job.stage is :canceled and job.estimate is none)
    if stored.owner != user_id or not may_have_stage { return false }

    previous = old_row else return job.estimate is none
    was = opened(previous)
    previous.owner == user_id
      and was.stage is :unfinished
      and was.estimate == job.estimate
      and was.requested_at == job.requested_at
  })
}
