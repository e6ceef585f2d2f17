// How figures and statuses are put into words.
import locale
import time { Date }
import ../../share/workshop
import ../../src/job { Status }
import ../../src/repairs { OnStand }

pub fn work_time(minutes: Int) -> Text {
  (hours, rest) = (minutes / 60, minutes % 60)
  if hours == 0 { return "{rest} min" }
  if rest == 0 { "{hours} h" } else { "{hours} h {rest} min" }
}

expect [work_time(45), work_time(120), work_time(95)] == ["45 min", "2 h", "1 h 35 min"]

// As in "Tuesday 12 January at 18:00", which is how the mail has it.
pub fn time_in_words(when: Moment) -> Text {
  day = locale.local_date(when, zone: workshop.time_zone) else panic("the zone is known")
  clock = locale.moment_time(when, zone: workshop.time_zone)
  "{day_in_words(day)} at {clock}"
}

pub fn day_in_words(day: Date) -> Text {
  "{locale.weekday_name(day.weekday())} {day.day} {locale.month_name(day.month)}"
}

pub fn promise_in_words(promised: Date?) -> Text {
  if promised is some(day) { "Promised for {day_in_words(day)}" } else { "No day is promised" }
}

pub fn stand_in_words(stand: OnStand) -> Text {
  "On {stand.mechanic_name}'s stand since {time_in_words(stand.since)}"
}

pub table status_label(status: Status) -> Literal {
  :requested      => "Needs an estimate"
  :queued         => "In the queue"
  :awaiting_parts => "Waiting for parts"
  :finished       => "Ready to collect"
  :collected      => "Collected"
  :canceled       => "Canceled"
}
