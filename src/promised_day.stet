// Which days a repair may be promised for, and when it's then due or late. Days go by the
// workshop's calendar, and holidays aren't known.
import time { Date }
import zone
import ./job { Job, Minutes }
import ./local_time { copenhagen }

pub const max_days_ahead = 90
const minutes_a_day = 8 * 60

pub fn today(now: Moment) -> Date { copenhagen.to_local(now).date }

pub fn in_words(day: Date) -> Text { zone.format("%A %-d %B", day.start_of_day()) }

pub fn may_promise(day: Date, now: Moment) -> Bool {
  claim result == (day.weekday() is 1..=5 and 0 <= day.day_number() - today(now).day_number() <= 90)

  days_ahead = day.day_number() - today(now).day_number()
  day.weekday() <= 5 and 0 <= days_ahead <= max_days_ahead
}

// A repair that's finished, or has no promise, is on time.
pub type Timing = on_time | due | late

pub fn timing(job: Job, promised: Date?, current_day: Date) -> Timing {
  day = promised else return :on_time
  if job.stage is not :unfinished { return :on_time }
  if day.day_number() < current_day.day_number() { return :late }
  if job.estimate is some(estimate) and is_due(day, estimate.minutes, current_day) {
    :due
  } else {
    :on_time
  }
}

// It's due from the weekday before its day, and one sooner for each full day of work.
pub fn is_due(day: Date, minutes: Minutes, current_day: Date) -> Bool {
  // Nothing turns late without a day's warning, and nothing jumps the ranking weeks ahead.
  spec days_ahead = day.day_number() - current_day.day_number()
  claim if days_ahead <= 1 { result }
  claim if days_ahead > 21 { not result }

  weekday_number(day) - weekday_number(current_day) <= 1 + minutes / minutes_a_day
}

// Numbers the weekdays in a row. A weekend has its Friday's number.
fn weekday_number(day: Date) -> Int {
  since_a_monday = day.day_number() + 3  // Day 0 was a Thursday.
  5 * since_a_monday.floor_div(7) + min(since_a_monday.floor_mod(7), 4)
}
