// One of the workshop's spare bikes, as it's saved.
import ../share/load { Load }

pub type LoanerName = Text
  where not it.is_blank() and it.char_count() <= 30, "Enter a name of up to 30 characters."

pub type Model = Text where it.char_count() <= 60, "Keep the model to 60 characters."

// What a mechanic types in about a loaner.
pub data Bike { name: LoanerName, model: Model, capacity: Load }

// A loaner has room for only one job's id, so it can't be with two customers.
pub type Whereabouts = free | offered(job_id: Text) | lent(job_id: Text) | out_of_service

pub data Loaner { bike: Bike, whereabouts: Whereabouts = :free }

// The job that it's held for or lent to.
pub fn Loaner.job_id(self) -> Text? {
  match @whereabouts {
    :offered(id) | :lent(id) => id
    :free | :out_of_service => none
  }
}

pub fn Loaner.held_for(self) -> Text? {
  if @whereabouts is :offered(job_id) { job_id } else { none }
}

// Whether it's at the workshop and fit to ride.
pub fn Loaner.is_available(self) -> Bool { @whereabouts is :free | :offered(_) }
