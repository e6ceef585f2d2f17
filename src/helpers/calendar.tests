// Days and times, and the server's clock. A scene starts on Monday 1 March 2027.
import time { Date }
import server/scenarios { checkpoint, move_clock, wait }

// Reads a day in 2027, such as "01-11".
pub fn on(month_and_day: Str) -> Date {
  Date.parse("2027-{month_and_day}") else panic("no such day")
}

// The week that `monday_morning` begins.
pub const monday = on("01-11")
pub const tuesday = on("01-12")
pub const wednesday = on("01-13")
pub const thursday = on("01-14")
pub const friday = on("01-15")

// Reads a time in January 2027, such as "11T10:00", by Copenhagen's clocks.
pub fn january(day_and_time: Str) -> Moment { moment("2027-01-{day_and_time}:00+01:00") }

pub fn moment(written: Str) -> Moment { time.parse(written) else panic("that isn't a time") }

pub fn server_time() -> Moment { Moment.from_ms(checkpoint().at) }

// Call this before anyone signs in.
pub fn begin_at(when: Moment) { move_clock(when - server_time()) }

pub fn wait_until(when: Moment) { wait(when - server_time()) }
