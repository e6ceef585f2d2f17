// The tests behind the rules that state.stet names.
import server/members { Members }
import ./deadline
import ./fairness
import ./loaner { Loaner }
import ./promised_day
import ./roles
import ./stand { Stand }
import ./state { State, max_requests_a_day, opened, walk_in }
import ./terms

// The fleet is small, so this looks at all of it. That way it also notices a change to a job.
pub fn every_loaner_fits(db: State) -> Bool {
  claim result == all_fit(db)

  db.loaners.all().keys().all(id => db.loaners.get(id) is some(loaner) and fits(db, loaner))
}

// This says the same, for the proofs.
pub spec fn all_fit(db: State) -> Bool {
  every id: Text {
    if db.loaners.row(id) is some(loaner) { fits(db, loaner) }
  }
}

pub fn fits(db: State, loaner: Loaner) -> Bool {
  (:offered(job_id) | :lent(job_id)) = loaner.whereabouts else return true
  job = opened(db.jobs.get(job_id) else return false)
  is_wanted = if loaner.whereabouts is :lent(_) { job.is_open() } else { job.needs_loaner() }
  is_wanted and loaner.bike.capacity.carries(job.request.need)
}

pub fn nobody_waits_needlessly(db: State) -> Bool {
  claim result == fairness.nobody_waits_for_a_free_bike(db)

  free = db.loaners.all().values().filter(it => it.whereabouts is :free)
  db.open_job_ids().all(id => {
    need = db.need_of(id) else return true
    db.loaner_of(id) is not none or not free.any(it => it.bike.capacity.carries(need))
  })
}

pub fn loans_end_before_others_begin(before: State, after: State) -> Bool {
  after.loaners.all_changes(before.loaners, (_, old_row, new_row) => {
    match (old_row?.whereabouts, new_row?.whereabouts) {
      (some(:lent(first)), some(:lent(second))) => first == second
      (some(:lent(_)), none) => false
      else => true
    }
  })
}

pub fn loans_end_by_returns(before: State, after: State) -> Bool {
  after.loaners.all_changes(before.loaners, (id, old_row, new_row) => {
    old_row?.whereabouts is not some(:lent(_))
      or new_row?.whereabouts == old_row?.whereabouts
      or after.returns.count(id) > before.returns.count(id)
  })
}

// An offer ends only if the need or the bike changes, or if a mechanic lends the bike, takes it out
// of service or lends its holder another, or if the hold moves.
pub fn offers_stand(before: State, after: State) -> Bool {
  after.loaners.all_changes(before.loaners, (_, old_row, new_row) => {
    some(Loaner { bike, whereabouts: :offered(job_id) }) = old_row else return true
    loaner = new_row else return false
    loaner.whereabouts == :offered(job_id)
      or loaner.whereabouts is :lent(_) | :out_of_service
      or loaner.bike.capacity != bike.capacity
      or after.need_of(job_id) is none
      or after.need_of(job_id) != before.need_of(job_id)
      or (after.loaner_of(job_id) is some((_, other))
        and (other.whereabouts is :lent(_) or made_room(after, loaner, other)))
  })
}

// The bike that was released is held for someone who couldn't have had the other.
fn made_room(db: State, released: Loaner, other: Loaner) -> Bool {
  :offered(job_id) = released.whereabouts else return false
  db.need_of(job_id) is some(need) and not other.bike.capacity.carries(need)
}

pub fn holds_keep_their_deadlines(before: State, after: State, now: Moment) -> Bool {
  claim result == fairness.holds_are_in_time(before, after, now)

  holders = after.holders()
  after.deadlines.all().keys().all(job_id => holders.has(job_id)) and holders.all(job_id => {
    until = after.deadlines.get(job_id) else return false
    now < until and until == (before.deadlines.get(job_id) else deadline.for_hold(now))
  })
}

// There are no more stands than mechanics, so this looks at them all. That way it also notices a
// change to a job or an account.
pub fn stands_are_usable(db: State, people: Members) -> Bool {
  claim result == every job_id: Text {
    if db.stands.row(job_id) is some(stand) { may_be_on_stand(db, people, job_id, stand) }
  }

  db.stands.all().to_list().all(((job_id, stand)) => may_be_on_stand(db, people, job_id, stand))
}

pub fn may_be_on_stand(db: State, people: Members, job_id: Str, stand: Stand) -> Bool {
  claim result
    == (terms.can_be_worked_on(db, job_id) and terms.is_active_mechanic(people, stand.mechanic_id))

  mechanic = people.get(stand.mechanic_id) else return false
  job = opened(db.jobs.get(job_id) else return false)
  job.status() is :queued and roles.is_mechanic(mechanic.role) and not mechanic.disabled
}

// A stand is never edited, so a repair can't pass from one mechanic to another without a new start.
pub fn stands_are_filled_by_starts(before: State, after: State, user_id: Str, now: Moment) -> Bool {
  after.stands.all_changes(before.stands, (_, old_row, new_row) => {
    stand = new_row else return true
    old_row is none and stand.mechanic_id == user_id and stand.since == now
  })
}

pub fn only_unusable_stands_are_emptied(before: State, after: State, people: Members) -> Bool {
  after.stands.all_changes(before.stands, (job_id, old_row, _) => {
    stand = old_row else return true
    not may_be_on_stand(after, people, job_id, stand)
  })
}

pub fn promises_are_allowed(before: State, after: State, is_mechanic: Bool, now: Moment) -> Bool {
  after.promises.all_changes(before.promises, (job_id, _, new_row) => {
    job = opened(before.jobs.get(job_id) else return false)
    is_allowed_day = if new_row is some(day) { promised_day.may_promise(day, now) } else { true }
    is_mechanic and job.stage is :unfinished and job.estimate is not none and is_allowed_day
  })
}

// A customer's change may set off new offers, but does nothing else to a loaner.
pub fn only_offers_changed(before: State, after: State) -> Bool {
  after.loaners.all_changes(before.loaners, (_, old_row, new_row) => {
    (some(was), some(loaner)) = (old_row, new_row) else return false
    was.bike == loaner.bike and was.is_available() and loaner.is_available()
  })
}

// A customer may add a job of their own, change its request while it's unfinished, and cancel it
// until it has an estimate. Anyone's change may be the one in which a hold runs out.
pub fn is_customers_change(before: State, after: State, user_id: Str, now: Moment) -> Bool {
  after.jobs.all_changes(before.jobs, (id, old_row, new_row) => {
    stored = new_row else return false
    job = opened(stored)
    if before.has_run_out(id, now) and job == old_row.map(it => opened(it).after_running_out()) {
      return true
    }

    may_have_stage = job.stage is :unfinished or (job.stage is :canceled and job.estimate is none)
    if stored.owner != user_id or not may_have_stage { return false }

    previous = old_row else return job.estimate is none
    was = opened(previous)
    previous.owner == user_id
      and was.stage is :unfinished
      and was.estimate == job.estimate
      and was.requested_at == job.requested_at
  })
}

// Privacy goes by the owner, and the line by the time, so not even a mechanic may change those.
pub fn jobs_keep_owner_and_time(before: State, after: State, now: Moment) -> Bool {
  after.jobs.all_changes(before.jobs, (_, old_row, new_row) => {
    stored = new_row else return true
    previous = old_row else return opened(stored).requested_at == now
    stored.owner == previous.owner and opened(stored).requested_at == opened(previous).requested_at
  })
}

pub fn jobs_are_kept_and_stay_closed(before: State, after: State) -> Bool {
  after.jobs.all_changes(before.jobs, (_, old_row, new_row) => {
    was = opened(old_row else return true).stage
    stored = new_row else return false
    was is :unfinished | :finished or opened(stored).stage == was
  })
}

// Only a mechanic can add a walk-in's job, and there's no limit on those.
pub fn new_jobs_are_within_limit(before: State, after: State) -> Bool {
  after.jobs.all_changes(before.jobs, (_, old_row, new_row) => {
    (none, some(stored)) = (old_row, new_row) else return true
    stored.owner == walk_in
      or after.requests_that_day(stored.owner, opened(stored).requested_at) <= max_requests_a_day
  })
}
