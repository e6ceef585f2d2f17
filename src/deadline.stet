// When a hold runs out, by the workshop's clocks.
import time
import zone
import ./local_time { copenhagen }

const closing_time = time.TimeOfDay { hour: 18, minute: 0, second: 0, ms: 0 }

// That's 18:00 on the first weekday after the day when the hold began. Holidays aren't known. It's
// only none where the calendar ends, in the year 9999.
pub fn for_hold(began: Moment) -> Moment? {
  claim if result is some(until) { began < until }

  first_day = copenhagen.to_local(began).date
  days = match first_day.weekday() {
    5 => 3  // Friday
    6 => 2  // Saturday
    else => 1
  }

  wall = zone.LocalTime { date: try first_day.plus_days(days), time: closing_time }

  // The clocks only change at night, and not by a day, but a proof doesn't know that.
  if copenhagen.to_moment(wall) is :unique(until) and began < until { until } else { none }
}

pub fn in_words(until: Moment) -> Text { copenhagen.format("%A %-d %B at %H:%M", until) }
