import ./helpers/calendar { on }

fn first_due(day: Str, minutes: Minutes) -> Text {
  "{on("01-01").through(on(day)).first_where(it => is_due(on(day), minutes, it)) else panic("never")}"
}

// The 18th is a Monday.
test first_due {
  "01-18", 5     => "2027-01-15"
  "01-18", 479   => "2027-01-15"
  "01-18", 480   => "2027-01-14"
  "01-19", 479   => "2027-01-18"
  "01-19", 959   => "2027-01-15"
  "01-19", 960   => "2027-01-14"
  "01-25", 6_000 => "2027-01-06"
}

type DaysAhead = Int where -10 <= it <= 25

test "a repair is due from the day that's found by counting back weekdays" (
  day_number: u16,
  ahead: DaysAhead,
  minutes: Minutes,
) {
  day = Date.from_day_number(day_number)
  if day.weekday() > 5 { return }
  var first = day, weekdays_left = 1 + minutes / 480
  while weekdays_left > 0 {
    first = first.plus_days(-1) else panic("it's near 1970")
    if first.weekday() <= 5 { weekdays_left -= 1 }
  }

  for current_day in [first.plus_days(-1), first.plus_days(0), day.plus_days(-ahead)].filter_map(
    it => it
  ) {
    expect is_due(day, minutes, current_day) == (first <= current_day)
  }
}

fn today_at(written: Str) -> Text {
  "{today(time.parse(written) else panic("that isn't a time"))}"
}

test today_at {
  "2027-01-11T22:59:59Z" => "2027-01-11"
  "2027-01-11T23:00:00Z" => "2027-01-12"
  "2027-07-05T21:59:59Z" => "2027-07-05"
  "2027-07-05T22:00:00Z" => "2027-07-06"
}
