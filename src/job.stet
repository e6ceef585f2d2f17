// A repair, as it's saved.
import ../share/load { Load }

pub type BikeName = Text
  where not it.is_blank() and it.char_count() <= 60, "Say which bike it is, in up to 60 characters."

pub type Problem = Text
  where not it.is_blank() and it.char_count() <= 1_000,
    "Say what's wrong, in up to 1,000 characters."

pub type Phone = Text where it.char_count() <= 30, "Keep the number to 30 characters."

// What the customer tells the workshop.
pub data Request {
  bike: BikeName,
  problem: Problem,
  need: Load,
  wants_loaner: Bool = true,
  phone: Phone = "",
}

// The lower limit catches someone who types hours.
pub type Minutes = Int where 5 <= it <= 6_000, "Enter from 5 to 6,000 minutes."
pub type Note = Text where it.char_count() <= 500, "Keep the note to 500 characters."

// What a mechanic makes of a request. The customer sees all of it.
pub data Estimate { minutes: Minutes, note: Note = "", awaits_parts: Bool = false }

// A bike that's finished is still at the workshop, until its owner collects it.
pub type Stage = unfinished | finished | collected | canceled

pub data Job {
  customer_name: Text,
  request: Request,
  requested_at: Moment,
  stage: Stage = :unfinished,
  estimate: Estimate? = none,
  hold_ran_out: Bool = false,  // and they haven't asked again
} where not (hold_ran_out and request.wants_loaner)

pub fn Job.with_request(self, request: Request) -> Job {
  Job { ..self, request, hold_ran_out: @hold_ran_out and not request.wants_loaner }
}

pub fn Job.without_loaner(self) -> Job {
  Job { ..self, request: Request { ..@request, wants_loaner: false } }
}

pub fn Job.after_running_out(self) -> Job { Job { ..@without_loaner(), hold_ran_out: true } }

pub fn Job.is_open(self) -> Bool { @stage is :unfinished | :finished }

pub fn Job.needs_loaner(self) -> Bool { @stage is :unfinished and @request.wants_loaner }

// The stage and the estimate together, as the screens show them.
pub type Status = requested | queued | awaiting_parts | finished | collected | canceled

pub fn Job.status(self) -> Status {
  match (@stage, @estimate?.awaits_parts) {
    (:unfinished, none) => :requested
    (:unfinished, some(false)) => :queued
    (:unfinished, some(true)) => :awaiting_parts
    (:finished, _) => :finished
    (:collected, _) => :collected
    (:canceled, _) => :canceled
  }
}
