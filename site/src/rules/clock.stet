// Moments, and how they read on clocks around the world. The launch is worked out in instants,
// which belong to no time zone. An offset only comes in when a time is entered or shown.

pub const hour = 60
pub const day_length = 24 * hour

// Minutes since 1970 began in UTC.
pub type Instant = Int

// Days since 1 January 1970, on somebody's own calendar.
pub type Day = Int

// What's saved stays between the years 1970 and 8800, so that even a file that was edited by hand
// has only dates that can be shown.
pub type SavedDay = Int where 0 <= it <= 2_500_000
pub type SavedInstant = Int where 0 <= it <= 2_500_000 * day_length

// A day that's worked out from a saved moment may be a little later than any saved day.
pub type DerivedDay = Int where 0 <= it <= 2_600_000

// Minutes ahead of UTC. The world's clocks run from UTC−12 to UTC+14.
pub type Offset = Int where -12 * hour <= it <= 14 * hour

// Minutes since midnight.
pub type ClockTime = Int where 0 <= it < day_length

// Monday is 0.
pub type Weekday = Int where 0 <= it < 7

// What a calendar and a clock on the wall say.
pub data WallTime { day: Day, time: ClockTime }

pub fn wall_time(instant: Instant, offset: Offset) -> WallTime {
  local = instant + offset
  WallTime { day: local.floor_div(day_length), time: local.floor_mod(day_length) }
}

pub fn instant_at(day: Day, time: ClockTime, offset: Offset) -> Instant {
  // A clock that's ahead of UTC gets to any time sooner.
  claim result + offset == day * 24 * 60 + time

  day * day_length + time - offset
}

// Day 0 was a Thursday.
pub fn weekday(day: Day) -> Weekday { (day + 3).floor_mod(7) }

// Day 20,836 is Monday 18 January 2027, and the weekdays take turns before and after it.
pub proof fn weekdays_follow_the_calendar(day: SavedDay) {
  claim weekday(20_836) == 0 and weekday(day + 1) == (weekday(day) + 1) % 7
}

// A time that's shown in any zone stands for the very moment that it was made from.
pub proof fn a_zone_keeps_the_moment(instant: Instant, zone: Offset) {
  spec shown = wall_time(instant, zone)
  claim instant_at(shown.day, shown.time, zone) == instant
}

// A time that's entered in a zone reads the same when it's shown there.
pub proof fn an_entered_time_reads_back(day: Day, time: ClockTime, zone: Offset) {
  claim wall_time(instant_at(day, time, zone), zone) == WallTime { day, time }
}

// In every zone, one moment reads as earlier than another exactly when it is.
pub proof fn a_zone_keeps_the_order(first: Instant, second: Instant, zone: Offset) {
  spec a = wall_time(first, zone)
  spec b = wall_time(second, zone)
  claim (first < second) == (a.day < b.day or (a.day == b.day and a.time < b.time))
}
