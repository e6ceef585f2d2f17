// A repair, as it's saved.
import ../share/load { Load }

pub type BikeName = Text
  where not it.is_blank() and it.char_count() <= 60, "Say which bike it is, in up to 60 characters."

pub type Problem = Text
  where not it.is_blank() and it.char_count() <= 1_000,
    "Say what's wrong, in up to 1,000 characters."

pub type Phone = Text where it.char_count() <= 30, "Keep the number to 30 characters."

// What the customer tells the workshop.
pub data Request {
  bike: BikeName,
  problem: Problem,
  need: Load,
  wants_loaner: Bool = true,
  phone: Phone = "",
}

// A bike that's finished is still at the workshop, until its owner collects it.
pub type Stage = unfinished | finished | collected | canceled

pub data Job {
  customer_name: Text,
  request: Request,
  requested_at: Moment,
  stage: Stage = :unfinished,
}

pub fn Job.is_open(self) -> Bool { @stage is :unfinished | :finished }
