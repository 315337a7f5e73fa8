test "one moment falls on different days around the world" {
  moment = instant_at(100, 23 * hour, 0)
  expect wall_time(moment, 330) == WallTime { day: 101, time: 4 * hour + 30 }
  expect wall_time(moment, -12 * hour) == WallTime { day: 100, time: 11 * hour }
  expect wall_time(0, -1) == WallTime { day: -1, time: day_length - 1 }
}

test "14 January 2027 is a Thursday, and the 18th is a Monday" {
  expect weekday(20_832) == 3
  expect weekday(20_836) == 0
}
