fn london() -> Zone {
  zone.parse_posix("GMT0BST,M3.5.0/1,M10.5.0") else panic("it's a rule")
}

fn in_london(closes: Str, now: Str) -> Text {
  time_of_day = TimeOfDay.parse(closes) else panic("it's a time of day")
  time.format(next_time(time_of_day, london(), time.parse(now) else panic("it's a time")))
}

test "the hall closes later today, or else tomorrow" {
  expect in_london("22:00", "2027-07-01T18:00:00Z") == "2027-07-01T21:00:00.000Z"
  expect in_london("00:30", "2027-01-07T19:00:00Z") == "2027-01-08T00:30:00.000Z"
  expect in_london("22:00", "2027-01-07T22:00:00Z") == "2027-01-08T22:00:00.000Z"
}

test "the clocks may change during the night" {
  expect in_london("01:30", "2027-03-27T20:00:00Z") == "2027-03-28T00:30:00.000Z"
  expect in_london("01:30", "2027-10-30T20:00:00Z") == "2027-10-31T00:30:00.000Z"
  expect in_london("01:30", "2027-10-31T01:00:00Z") == "2027-10-31T01:30:00.000Z"
}

test "a night that starts just before the clocks skip its closing time ends as they do" {
  expect in_london("01:55", "2027-03-28T00:56:00Z") == "2027-03-28T01:00:00.000Z"
  expect in_london("01:10", "2027-03-28T00:15:00Z") == "2027-03-28T01:00:00.000Z"
}

// Tries each start and closing time, ten minutes apart, around both of the year's changes.
test "closing is never after the clock has reached its time" {
  local = london()
  evening = time.parse(each("2027-03-27T23:00:00Z", "2027-10-30T23:00:00Z")) else panic("a time")
  now = evening + 10m * each(0..24)
  closes = TimeOfDay.from_ms_since_midnight((10m * each(0..18)).ms())
  closing = next_time(closes, local, now)
  expect closing > now

  var at = now + 10m
  while at < closing {
    (before, shown) = (local.to_local(at - 10m), local.to_local(at))
    expect not ((before.date != shown.date or before.time < closes) and closes <= shown.time)
    at += 10m
  }
}

fn is_refused_in_london(closes: Str, now: Str) -> Bool {
  closing = time.parse(in_london(closes, now)) else panic("it's a time")
  is_too_far(closing, london(), time.parse(now) else panic("it's a time"))
}

test "exactly 12 hours is allowed, and so is any time later today" {
  expect not is_refused_in_london("10:00", "2027-01-07T22:00:00Z")
  expect is_refused_in_london("10:00", "2027-01-07T21:59:59.999Z")
  expect not is_refused_in_london("23:59", "2027-01-07T00:00:00Z")
  expect is_refused_in_london("00:00", "2027-01-07T11:59:00Z")
}

test "the 12 hours are real ones, when the clocks change" {
  expect not is_refused_in_london("10:00", "2027-03-27T21:00:00Z")
  expect is_refused_in_london("10:00", "2027-03-27T20:59:00Z")
  expect not is_refused_in_london("10:00", "2027-10-30T22:00:00Z")
  expect is_refused_in_london("10:00", "2027-10-30T21:59:00Z")
}
