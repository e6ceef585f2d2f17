// One of the workshop's spare bikes, as it's saved.
import ../share/load { Load }

pub type LoanerName = Text
  where not it.is_blank() and it.char_count() <= 30, "Enter a name of up to 30 characters."

pub type Model = Text where it.char_count() <= 60, "Keep the model to 60 characters."

// What a mechanic types in about a loaner.
pub data Bike { name: LoanerName, model: Model, capacity: Load }

pub data Loaner { bike: Bike }
