// What mechanics do with a repair, from booking it to handing the bike back.
import calls { Edit, Seen }
import time
import server/backend { Now, Staff, Tx, User }
import ./access
import ./account
import ./job { Estimate, Job, Request, Status }
import ./loaner { Loaner }
import ./loans { Loan, loan_of }
import ./promised_day { Timing }
import ./requests { check_need }
import ./stage_checks { check_finished, check_unfinished }
import ./state { State, UserName, walk_in }
import ./terms

// What a mechanic goes by when they finish a repair or hand it back. Their screen may be out of
// date, so the page sends this in place of an id, and is refused if any of it has changed.
pub data Ticket { id: Text, problem: Text, loaner_id: Text? }

pub data OnStand { mechanic_id: Text, mechanic_name: Text, since: Moment, turn: Int }

pub data Repair {
  key id: Text,
  customer_name: Text,
  request: Request,
  requested_at: Moment,
  status: Status,
  estimate: Estimate?,
  loan: Loan,
  held_until: Moment?,
  hold_ran_out: Bool,
  is_walk_in: Bool,
  stand: OnStand?,
  promised: time.Date?,
  timing: Timing,
  ticket: Ticket,
}

pub fn describe(db: State, id: Str, job: Job, today: time.Date) -> Repair {
  (loan, promised) = (loan_of(db, id, job), db.promises.get(id))
  Repair {
    id,
    customer_name: job.customer_name,
    request: job.request,
    requested_at: job.requested_at,
    status: job.status(),
    estimate: job.estimate,
    loan,
    held_until: db.deadlines.get(id),
    hold_ran_out: job.hold_ran_out,
    is_walk_in: db.is_walk_in(id),
    stand: db.stands.get(id).map(it => OnStand {
      mechanic_id: it.mechanic_id,
      mechanic_name: account.name_of(db, it.mechanic_id),
      since: it.since,
      turn: it.turn,
    }),
    promised,
    timing: promised_day.timing(job, promised, today),
    ticket: ticket_for(id, job, loan),
  }
}

fn ticket_for(id: Str, job: Job, loan: Loan) -> Ticket {
  Ticket { id, problem: job.request.problem, loaner_id: loan.on_loan()?.id }
}

export query one(staff: Staff, db: State, now: Now, id: Text) -> Repair {
  describe(db, id, access.job(db, User.of_staff(staff), id), promised_day.today(now))
}

// This is for someone at the desk, who needs no account.
export mutation book(
  _: Staff,
  edit db: State,
  edit tx: Tx,
  customer_name: UserName,
  request: Request,
) -> Text {
  check_need(request)
  id = tx.new_id()
  db.add_job(id, walk_in, Job { customer_name, request, requested_at: tx.now })
  id
}

export mutation estimate(
  staff: Staff,
  edit db: State,
  id: Text,
  change: Edit<Estimate?>,
) -> Estimate? {
  var job = access.job(db, User.of_staff(staff), id)
  check_unfinished(job)
  job.estimate = change.over(job.estimate) else fail calls.invalid("Say how long it will take.")
  db.put_job(id, job)
  job.estimate
}

export mutation finish(staff: Staff, edit db: State, seen: Seen<Ticket>) {
  id = seen.value.id
  job = access.job(db, User.of_staff(staff), id)
  check_unfinished(job)
  seen.check_unchanged(ticket_for(id, job, loan_of(db, id, job)))
  db.put_job(id, Job { ..job, stage: :finished })
}

export mutation reopen(staff: Staff, edit db: State, id: Text) {
  job = access.job(db, User.of_staff(staff), id)
  check_finished(job)
  db.put_job(id, Job { ..job, stage: :unfinished })
}

// The customer swaps their loaner, if they have one, for their own bike.
export mutation hand_back(staff: Staff, edit db: State, seen: Seen<Ticket>) {
  // The only loan that this ends is theirs, and only if the mechanic's screen showed it.
  claim every key: Text {
    if (old db).loaners.row(key)?.whereabouts is some(:lent(rider))
        and db.loaners.row(key) != (old db).loaners.row(key) {
      rider == seen.value.id and seen.value.loaner_id == key
    }
  }

  // And the only offer that it ends is one that's of no more use.
  claim every key: Text {
    if terms.place_of(old db, key) is some(:offered(holder)) {
      db.loaners.row(key) == (old db).loaners.row(key)
        or (terms.place_of(db, key) == :free and terms.need(db, holder) is none)
    }
  }

  id = seen.value.id
  job = access.job(db, User.of_staff(staff), id)
  check_finished(job)
  seen.check_unchanged(ticket_for(id, job, loan_of(db, id, job)))
  db.put_job(id, Job { ..job, stage: :collected })
  if db.loaner_of(id) is some((loaner_id, loaner)) {
    if loaner.whereabouts is :lent(_) { db.returns.record(loaner_id) }
    db.loaners.put(loaner_id, Loaner { ..loaner, whereabouts: :free })
  }
}
