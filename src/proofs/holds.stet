// What the proofs of the rules need to know about ending the overdue holds.
part of holds

spec fn was_ended(before: State, after: State, job_id: Text) -> Bool {
  (some(was), some(stored)) = (before.jobs.row(job_id), after.jobs.row(job_id)) else return false
  stored.owner == was.owner and opened(stored) == opened(was).after_running_out()
}

// The limit on a day's requests goes by these counts.
spec fn no_count_grows(before: State, after: State) -> Bool {
  every day: (Text, time.Date) {
    after.jobs.rows_with(it => it.asked_on, day).size()
      <= before.jobs.rows_with(it => it.asked_on, day).size()
  }
}

spec fn only_ends_overdue(before: State, after: State, now: Moment) -> Bool {
  identical(after.loaners, before.loaners)
    and identical(after.deadlines, before.deadlines)
    and every id: Text {
      after.jobs.row(id) == before.jobs.row(id)
        or (terms.is_overdue(before, id, now)
          and terms.need(before, id) is not none
          and was_ended(before, after, id))
    }
}
