// What a customer does with their own repair. A mechanic can also change or cancel it for them.
import calls { Edit }
import time
import server/backend { Now, Tx, User }
import ./access
import ./account
import ./job { Estimate, Job, Request, Status }
import ./loans { Assigned, Loan, loan_of }
import ./promised_day
import ./roles { Role }
import ./stage_checks { check_unfinished }
import ./state { State, max_requests_a_day }
import ./terms

pub data OwnJob {
  key id: Text,
  request: Request,
  requested_at: Moment,
  status: Status,
  estimate: Estimate?,
  loan: Loan,
  held_until: Moment?,
  hold_ran_out: Bool,
  may_cancel: Bool,
  is_started: Bool,
  promised: time.Date?,
  is_late: Bool,
}

// `earlier` has the newest first.
pub data OwnJobs { open: OwnJob? = none, earlier: List<OwnJob> = [] }

fn describe(db: State, user: User, id: Str, job: Job, today: time.Date) -> OwnJob {
  (loan, promised) = (loan_of(db, id, job), db.promises.get(id))
  OwnJob {
    id,
    request: job.request,
    requested_at: job.requested_at,
    status: job.status(),
    estimate: job.estimate,
    loan,
    held_until: db.deadlines.get(id),
    hold_ran_out: job.hold_ran_out,
    may_cancel: job.stage is :unfinished and loan is not :lent(_) and access.may_cancel(user, job),
    is_started: db.stands.has(id),
    promised,
    is_late: promised_day.timing(job, promised, today) is :late,
  }
}

export query mine(user: User, db: State, now: Now) -> OwnJobs {
  claim succeeds
    and result.earlier.all(it => is_their_own(db, user, now, it) and not terms.is_open(db, it.id))
  claim succeeds
    and if result.open is some(shown) {
      is_their_own(db, user, now, shown) and terms.is_open(db, shown.id)
    } else {
      every id: Text {
        db.jobs.row(id)?.owner != user.id or not terms.is_open(db, id)
      }
    }

  var own = OwnJobs {}
  jobs = access.own_jobs(db, user)
  for at, (id, job) in reverse jobs {
    invariant own.open is not none or jobs[at..].all(it => not it.1.is_open())

    shown = describe(db, user, id, job, promised_day.today(now))
    if job.is_open() { own.open = shown } else { own.earlier.push(shown) }
  }

  own
}

// Every field comes from the user's own job, or from the loaner that's with it. The pattern names
// them all, so a field that's added has to be accounted for here.
spec fn is_their_own(db: State, user: User, now: Moment, shown: OwnJob) -> Bool {
  OwnJob {
    id,
    request,
    requested_at,
    status,
    estimate,
    loan,
    held_until,
    hold_ran_out,
    may_cancel,
    is_started,
    promised,
    is_late,
  } = shown

  job = terms.saved_job(db, id) else return false
  is_theirs_to_cancel = estimate is none or user.role > Role.customer.rank()
  db.jobs.row(id)?.owner == user.id
    and request == job.request
    and requested_at == job.requested_at
    and status == job.status()
    and estimate == job.estimate
    and terms.has_loan(db, id, loan)
    and held_until == db.deadlines.row(id)
    and hold_ran_out == job.hold_ran_out
    and may_cancel == (job.stage is :unfinished and loan is not :lent(_) and is_theirs_to_cancel)
    and is_started == (db.stands.row(id) is not none)
    and promised == db.promises.row(id)
    and is_late == terms.is_late(db, id, promised_day.today(now))
}

export mutation add(user: User, edit db: State, edit tx: Tx, request: Request) -> Text {
  if db.jobs.count_by(it => it.open_for, user.id) > 0 {
    fail calls.invalid("You already have a repair with us. For a second bike, ask at the desk.")
  }

  if db.requests_that_day(tx.user_id, tx.now) >= max_requests_a_day {
    fail calls.invalid("That's too many requests for one day. Please ask at the desk.")
  }

  check_need(request)
  id = tx.new_id()
  customer_name = account.name_of(db, user.id)
  db.add_job(id, tx.user_id, Job { customer_name, request, requested_at: tx.now })
  id
}

export mutation change(user: User, edit db: State, id: Text, request: Edit<Request>) -> Request {
  var job = access.job(db, user, id)
  check_unfinished(job)
  job = job.with_request(request.over(job.request))
  check_need(job.request)
  if loan_of(db, id, job) is :lent(Assigned { bike, .. })
      and not bike.capacity.carries(job.request.need) {
    fail calls.invalid(
      "{bike.name} only carries {bike.capacity.in_words()}, so it has to come back first."
    )
  }

  db.put_job(id, job)
  job.request
}

// This turns an offer down, or joins the line again.
export mutation set_wants_loaner(user: User, edit db: State, id: Text, wants_loaner: Bool) {
  var job = access.job(db, user, id)
  check_unfinished(job)
  job = job.with_request(Request { ..job.request, wants_loaner })
  check_need(job.request)
  db.put_job(id, job)
}

export mutation cancel(user: User, edit db: State, id: Text) {
  job = access.job(db, user, id)
  check_unfinished(job)
  if not access.may_cancel(user, job) {
    fail calls.forbidden("We may have started on your bike. To cancel, ask at the desk.")
  }

  if loan_of(db, id, job) is :lent(loaner) {
    fail calls.invalid("{loaner.bike.name} has to come back first.")
  }

  db.put_job(id, Job { ..job, stage: :canceled })
}

// Every loaner carries an empty load, so someone who skipped the question could be offered a bike
// that's too small.
pub fn check_need(request: Request) {
  if request.wants_loaner and request.need.is_empty() {
    fail calls.invalid("To be offered a loaner, say how many children or kilos it has to carry.")
  }
}
