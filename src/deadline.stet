// When a hold runs out, by the workshop's clocks.
import time
import tzdata
import zone
import ../share/workshop

const copenhagen = tzdata.load(workshop.time_zone) else panic("it's in the database")
const closing_time = time.TimeOfDay { hour: 18, minute: 0, second: 0, ms: 0 }

// That's 18:00 on the first weekday after the day when the hold began. Holidays aren't known.
pub fn for_hold(began: Moment) -> Moment {
  claim result > began

  first_day = copenhagen.to_local(began).date
  days = match first_day.weekday() {
    5 => 3  // Friday
    6 => 2  // Saturday
    else => 1
  }

  date = first_day.plus_days(days) else panic("the year is before 10000")
  :unique(closing) = copenhagen.to_moment(zone.LocalTime { date, time: closing_time })
    else panic("the clocks only change at night")

  // A proof doesn't know how far a zone's clocks can jump.
  if closing <= began { panic("a later day comes later") }
  closing
}

pub fn in_words(until: Moment) -> Text { copenhagen.format("%A %-d %B at %H:%M", until) }
