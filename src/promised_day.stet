// Which days a repair may be promised for, by the workshop's calendar. Holidays aren't known.
import time { Date }
import ./deadline { copenhagen }

pub const max_days_ahead = 90

pub fn today(now: Moment) -> Date { copenhagen.to_local(now).date }

pub fn may_promise(day: Date, now: Moment) -> Bool {
  days_ahead = day.day_number() - today(now).day_number()
  day.weekday() <= 5 and 0 <= days_ahead <= max_days_ahead
}
