// Where a job stands with the loaners, as its customer and the mechanics see it.
import ./job { Job }
import ./loaner { Bike }
import ./state { State }
import ./terms

pub data Assigned { id: Text, bike: Bike }

pub type Loan = not_needed | waiting | offered(Assigned) | lent(Assigned)

pub fn Loan.on_loan(self) -> Assigned? {
  if self is :lent(assigned) { assigned } else { none }
}

// The loaner, whether it's only held or has been lent.
pub fn Loan.bike(self) -> Bike? {
  match self {
    :offered(assigned) | :lent(assigned) => assigned.bike
    :not_needed | :waiting => none
  }
}

pub fn loan_of(db: State, job_id: Str, job: Job) -> Loan {
  claim if terms.saved_job(db, job_id) == job { terms.has_loan(db, job_id, result) }

  if db.loaner_of(job_id) is some((id, loaner)) {
    assigned = Assigned { id, bike: loaner.bike }
    return if loaner.whereabouts is :lent(_) { :lent(assigned) } else { :offered(assigned) }
  }

  if job.needs_loaner() { :waiting } else { :not_needed }
}
