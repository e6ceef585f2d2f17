// The words that the claims use. They read the saved rows, and not the indexes or the helpers that
// the code goes by, so a slip in those can't change the claims too.
import time { Date }
import server/members { Members }
import ../share/load { Load }
import ./job { Job }
import ./loaner { Loaner, Whereabouts }
import ./loans { Loan }
import ./promised_day
import ./roles { Role }
import ./state { State, opened }

pub spec fn saved_job(db: State, job_id: Text) -> Job? { opened(try db.jobs.row(job_id)) }

pub spec fn is_open(db: State, job_id: Text) -> Bool {
  saved_job(db, job_id)?.stage is some(:unfinished | :finished)
}

// What a loaner for this job has to carry, or none if it doesn't need one.
pub spec fn need(db: State, job_id: Text) -> Load? {
  job = try saved_job(db, job_id)
  if job.stage is :unfinished and job.request.wants_loaner { job.request.need } else { none }
}

// Whether a rider should be in line once their loaner has come back broken. A mechanic may have
// asked for one whose account is disabled, and that stands.
pub spec fn is_owed_another(db: State, people: Members, job_id: Text) -> Bool {
  (some(row), some(job)) = (db.jobs.row(job_id), saved_job(db, job_id)) else return false
  has_load = job.request.need.seats > 0 or job.request.need.kilos > 0
  need(db, job_id) is not none
    or (job.stage is :unfinished and has_load and people.get(row.owner)?.disabled != true)
}

pub spec fn asked_before(db: State, first: Text, second: Text) -> Bool {
  (some(a), some(b)) = (saved_job(db, first), saved_job(db, second)) else return false
  a.requested_at < b.requested_at
}

// No job is listed twice, or ahead of an older one.
pub spec fn is_in_order(db: State, job_ids: [Text]) -> Bool {
  every i in 0..job_ids.size {
    every ahead in 0..i { may_be_ahead(db, job_ids[ahead], job_ids[i]) }
  }
}

pub spec fn may_be_ahead(db: State, first: Text, second: Text) -> Bool {
  first != second and not asked_before(db, second, first)
}

pub spec fn place_of(db: State, id: Text) -> Whereabouts? { db.loaners.row(id)?.whereabouts }

pub spec fn is_with(db: State, id: Text, job_id: Text) -> Bool {
  place_of(db, id) == :offered(job_id) or place_of(db, id) == :lent(job_id)
}

pub spec fn is_their_only_loaner(db: State, id: Text, job_id: Text) -> Bool {
  every other: Text { other == id or not is_with(db, other, job_id) }
}

pub spec fn has_hold(db: State, job_id: Text) -> Bool {
  any id: Text { place_of(db, id) == :offered(job_id) }
}

pub spec fn is_overdue(db: State, job_id: Text, now: Moment) -> Bool {
  db.deadlines.row(job_id) is some(until) and until <= now
}

// They need a loaner, and none is held for them or lent to them.
pub spec fn is_waiting(db: State, job_id: Text) -> Bool {
  need(db, job_id) is not none and every id: Text { not is_with(db, id, job_id) }
}

pub spec fn would_fit(db: State, id: Text, job_id: Text) -> Bool {
  db.loaners.row(id) is some(loaner)
    and need(db, job_id) is some(load)
    and loaner.bike.capacity.carries(load)
}

// A child seat counts as 25 kg.
pub spec fn size_of(db: State, id: Text) -> Int {
  loaner = db.loaners.row(id) else return 0
  25 * loaner.bike.capacity.seats + loaner.bike.capacity.kilos
}

// Whether `loan` says where this job really stands with the loaners.
pub spec fn has_loan(db: State, job_id: Text, loan: Loan) -> Bool {
  match loan {
    :offered(it) => db.loaners.row(it.id) == Loaner { bike: it.bike, whereabouts: :offered(job_id) }
      and is_their_only_loaner(db, it.id, job_id)
    :lent(it) => db.loaners.row(it.id) == Loaner { bike: it.bike, whereabouts: :lent(job_id) }
      and is_their_only_loaner(db, it.id, job_id)
    :waiting => is_waiting(db, job_id)
    :not_needed => need(db, job_id) is none and every id: Text { not is_with(db, id, job_id) }
  }
}

// A finished repair keeps its day, but isn't work for that day any more.
pub spec fn is_planned_for(db: State, job_id: Text, day: Date) -> Bool {
  saved_job(db, job_id)?.stage == :unfinished and db.promises.row(job_id) == day
}

pub spec fn is_late(db: State, job_id: Text, today: Date) -> Bool {
  saved_job(db, job_id)?.stage == :unfinished
    and db.promises.row(job_id) is some(day)
    and day.day_number() < today.day_number()
}

// A repair that's late is due too.
pub spec fn is_due(db: State, job_id: Text, today: Date) -> Bool {
  (some(job), some(day)) = (saved_job(db, job_id), db.promises.row(job_id)) else return false
  is_late(db, job_id, today)
    or (job.stage is :unfinished
      and job.estimate is some(estimate)
      and promised_day.is_due(day, estimate.minutes, today))
}

// The desk takes the finished repairs first, then the started ones by their turn, then the due ones
// by their day, and then the rest.
pub spec fn tier(db: State, job_id: Text, today: Date) -> (Int, Int) {
  if saved_job(db, job_id)?.stage == :finished { return (0, 0) }
  if db.stands.row(job_id) is some(stand) { return (1, stand.turn) }
  if db.promises.row(job_id) is some(day) and is_due(db, job_id, today) {
    return (2, day.day_number())
  }

  (3, 0)
}

// This is none for a repair that's closed, has no estimate or is waiting for parts.
pub spec fn minutes_left(db: State, job_id: Text) -> Int? {
  job = try saved_job(db, job_id)
  if job.stage is :finished { return 0 }
  estimate = try job.estimate
  if job.stage is :unfinished and not estimate.awaits_parts { Int(estimate.minutes) } else { none }
}

pub spec fn can_be_worked_on(db: State, job_id: Text) -> Bool {
  job = saved_job(db, job_id) else return false
  job.stage is :unfinished and job.estimate?.awaits_parts == false
}

pub spec fn is_active_mechanic(people: Members, user_id: Text) -> Bool {
  people.get(user_id) is some(member) and member.role > Role.customer.rank() and not member.disabled
}

// Nobody's need, place in line, hold or loan has changed.
pub spec fn has_same_line(before: State, after: State) -> Bool {
  identical(after.loaners, before.loaners)
    and identical(after.deadlines, before.deadlines)
    and every id: Text {
      need(after, id) == need(before, id)
        and saved_job(after, id)?.requested_at == saved_job(before, id)?.requested_at
    }
}
