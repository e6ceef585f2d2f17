// The tests behind the rules that state.stet names. Each looks at the rows that a change touched.
import server/private_rows { Private }
import ./job { Job }
import ./state { State }

// The rules hold for every customer, so they read everyone's jobs.
fn opened(stored: Private<Job>) -> Job {
  stored.read(private_rows.read_as(stored.owner)) else panic("a row's owner can read it")
}

// A customer may add a job of their own, and change or cancel it while it's unfinished.
pub fn is_customers_change(before: State, after: State, user_id: Str) -> Bool {
  after.jobs.all_changes(before.jobs, (_, old_row, new_row) => {
    stored = new_row else return false
    if stored.owner != user_id or opened(stored).stage is :finished | :collected { return false }
    previous = old_row else return true
    previous.owner == user_id and opened(previous).stage is :unfinished
  })
}
