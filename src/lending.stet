// Mechanics lend the loaners, and take them back.
import calls
import server/backend { Staff, Tx, User }
import server/members { Members }
import ./access
import ./job { Job, Request }
import ./loaner { Loaner }
import ./loaners { find_loaner }
import ./loans { loan_of }
import ./roles { Role }
import ./stage_checks { check_unfinished }
import ./state { State, database }
import ./terms

// The loaner needn't be the one that was offered. To lend one that's held for someone else, pass
// their job as `instead_of`, which shows that the mechanic knew of them.
export mutation lend(
  staff: Staff,
  edit db: State,
  edit tx: Tx,
  id: Text,
  job_id: Text,
  instead_of: Text? = none,
) {
  // Of two mechanics who lend one bike, the second is refused, even if it's to the same customer.
  // So is one who didn't know whom it's held for. A loan that's in order always goes through.
  spec is_in = match terms.place_of(old db, id) {
    some(:free) => true
    some(:offered(holder)) =>
      (holder == job_id or holder == instead_of) and (old db).jobs.row(holder) is not none
    else => false
  }

  spec is_on_foot = every other: Text { terms.place_of(old db, other) != :lent(job_id) }
  spec is_in_time = not terms.is_overdue(old db, job_id, (old tx).now)
  claim if succeeds { is_in and terms.place_of(db, id) == :lent(job_id) }
  claim if User.of_staff(staff).role > Role.customer.rank() {
    succeeds == (is_in and is_on_foot and is_in_time and terms.would_fit(old db, id, job_id))
  }

  user = User.of_staff(staff)
  (loaner, job) = (find_loaner(db, id), access.job(db, user, job_id))
  if loaner.whereabouts is :out_of_service {
    fail calls.invalid("{loaner.bike.name} is out of service.")
  }

  if loaner.job_id() is some(holder) {
    name = access.job(db, user, holder).customer_name
    if loaner.whereabouts is :lent(_) {
      fail calls.invalid("{loaner.bike.name} has already been lent to {name}.")
    }

    if holder != job_id and holder != instead_of {
      fail calls.invalid("{loaner.bike.name} is now being held for {name}.")
    }
  }

  check_can_borrow(db, job_id, job, loaner, tx.now)
  if db.loaner_of(job_id) is some((offered_id, offered)) {
    db.loaners.put(offered_id, Loaner { ..offered, whereabouts: :free })
  }

  db.loaners.put(id, Loaner { ..loaner, whereabouts: :lent(job_id) })
}

fn check_can_borrow(db: State, job_id: Str, job: Job, loaner: Loaner, now: Moment) {
  check_unfinished(job)
  if loan_of(db, job_id, job) is :lent(other) {
    fail calls.invalid("{job.customer_name} already has {other.bike.name}.")
  }

  if job.hold_ran_out or db.has_run_out(job_id, now) {
    fail calls.invalid("{job.customer_name}'s hold has run out, so they have to ask again.")
  }

  if not job.request.wants_loaner {
    fail calls.invalid("{job.customer_name} doesn't want a loaner.")
  }

  if not loaner.bike.capacity.carries(job.request.need) {
    fail calls.invalid("{loaner.bike.name} can't carry {job.request.need.in_words()}.")
  }
}

pub type Reason = not_needed | broken

// This is for a loaner that comes back before its rider's own bike is handed over. `job_id` keeps a
// screen that's out of date from taking it back from its next rider.
export mutation take_back(
  staff: Staff,
  edit db: State,
  edit tx: Tx,
  id: Text,
  job_id: Text,
  reason: Reason,
) {
  claim db.loaners.differs_only_at(old db.loaners, id)
  claim if succeeds { (old db).loaners.row(id)?.whereabouts == :lent(job_id) }

  // Its rider is then in line, for the same load, just when it broke and they're owed another.
  spec is_owed = reason is :broken and terms.is_owed_another(old db, (old tx).members, job_id)
  claim if succeeds {
    terms.need(db, job_id)
      == if is_owed { terms.saved_job(old db, job_id)?.request.need } else { none }
  }

  loaner = find_loaner(db, id)
  job = access.job(db, User.of_staff(staff), job_id)
  if loaner.whereabouts != :lent(job_id) {
    fail calls.invalid("{job.customer_name} no longer has {loaner.bike.name}.")
  }

  db.returns.record(id)
  match reason {
    :broken => {
      db.loaners.put(id, Loaner { ..loaner, whereabouts: :out_of_service })
      if needs_another(db, tx.members, job_id, job) {
        db.put_job(job_id, job.with_request(Request { ..job.request, wants_loaner: true }))
      }
    }
    :not_needed => {
      db.loaners.put(id, Loaner { ..loaner, whereabouts: :free })
      db.put_job(job_id, job.without_loaner())
    }
  }
}

// Whether this job's rider would be in line if their loaner came back broken.
export query would_be_in_line(staff: Staff, job_id: Text) -> Bool {
  db = database.state()
  needs_another(db, database.members(), job_id, access.job(db, User.of_staff(staff), job_id))
}

// A rider may have unticked their need just because they had a loaner, so bringing it back broken
// counts as asking again.
fn needs_another(db: State, people: Members, job_id: Str, job: Job) -> Bool {
  claim if terms.saved_job(db, job_id) == job {
    result == terms.is_owed_another(db, people, job_id)
  }

  is_disabled = db.jobs.get(job_id) is some(row) and people.get(row.owner)?.disabled == true
  may_ask = job.stage is :unfinished and not is_disabled and not job.request.need.is_empty()
  job.needs_loaner() or may_ask
}
