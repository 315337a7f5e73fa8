import ./fixtures { utc }

test "a moment reads by the zone's own calendar" {
  expect moment(utc(2, 30), -6 * hour) == "Wed 13 Jan, 20:30"
  expect short_moment(utc(16), 9 * hour, utc(14)) == "Fri 15 Jan, 01:00"
  expect short_moment(utc(16), 0, utc(14)) == "16:00"
  expect machine_moment(utc(2, 5)) == "2027-01-14T02:05Z"
}

test "in any zone, the words for a moment agree with the library's calendar" (
  instant: clock.SavedInstant,
  zone: Offset,
) {
  on_the_wall = Moment.checked_from_ms((instant + zone) * 60_000) else panic("it's in range")
  today = time.date(on_the_wall)
  expect moment(instant, zone).starts_with("{weekdays[today.weekday() - 1]} {today.day} ")
  expect "{on_the_wall}".starts_with("{today}T{time_in(instant, zone)}:00")
  expect time.parse(machine_moment(instant).replace("Z", ":00Z"))?.ms() == instant * 60_000
}

test "offsets, spans and lists" {
  expect [offset(0), offset(345), offset(-30), offset(-720)]
    == ["UTC", "UTC+5:45", "UTC−0:30", "UTC−12"]
  expect [span(59), span(60), span(170), span(3000)] == ["59 min", "1 h", "2 h 50 min", "2 days"]
  expect [countdown(5, 0), countdown(5, 5), countdown(5, 9)]
    == ["in 5 min", "due now", "4 min late"]
  expect [list([]), list(["A"]), list(["A", "B", "C"])] == ["", "A", "A, B and C"]
}
