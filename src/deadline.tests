fn for_hold_in_utc(began: Str) -> Text {
  time.format(for_hold(time.parse(began) else panic("that isn't a time")) else panic("no deadline"))
}

test for_hold_in_utc {
  "2027-01-11T10:00:00+01:00" => "2027-01-12T17:00:00.000Z"
  "2027-01-14T23:59:59+01:00" => "2027-01-15T17:00:00.000Z"

  // From Friday to Sunday. The first is still Thursday in UTC, and the last is Monday here.
  "2027-01-15T00:30:00+01:00" => "2027-01-18T17:00:00.000Z"
  "2027-01-15T23:00:00+01:00" => "2027-01-18T17:00:00.000Z"
  "2027-01-16T12:00:00+01:00" => "2027-01-18T17:00:00.000Z"
  "2027-01-17T23:59:59+01:00" => "2027-01-18T17:00:00.000Z"
  "2027-01-18T00:00:00+01:00" => "2027-01-19T17:00:00.000Z"

  // The clocks change on these weekends.
  "2027-03-26T10:00:00+01:00" => "2027-03-29T16:00:00.000Z"
  "2027-10-29T10:00:00+02:00" => "2027-11-01T17:00:00.000Z"

  // New Year's Day counts as a weekday.
  "2029-12-31T10:00:00+01:00" => "2030-01-01T17:00:00.000Z"
}

test "in any year, a hold lasts until closing time on the next weekday" (hours: u16, years: u8) {
  began = Moment.epoch() + 8_766h * Int(years) + 1h * Int(hours)
  until = for_hold(began) else panic("no deadline")
  (first, last) = (copenhagen.to_local(began), copenhagen.to_local(until))
  expect last.time == time.TimeOfDay.of(18, 0, 0)
  expect first.date.through(last.date)[1..].filter(it => it.weekday() <= 5) == [last.date]
}
