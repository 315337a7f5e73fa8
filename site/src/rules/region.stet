// A region where the game opens, and the mornings that suit it.
import json { Json }
import ./clock { ClockTime, Day, DerivedDay, Instant, Offset, Weekday }

// A morning is over this many minutes after its breakfast.
pub const morning_length = 4 * clock.hour

pub type Mornings = List<Weekday> where not it.is_empty()

pub data Region {
  name: Text,
  offset: Offset,
  breakfast: ClockTime,
  mornings: Mornings,
  // What a studio needs in order to open the game here.
  skill: Text,
}

pub Region is Json

pub fn Region.suits(self, day: Day) -> Bool {
  claim result == any morning in @mornings { morning == clock.weekday(day) }

  @mornings.has(clock.weekday(day))
}

pub fn Region.breakfast_on(self, day: Day) -> Instant { clock.instant_at(day, @breakfast, @offset) }

// The first day, suitable or not, whose morning isn't over at a moment.
pub fn Region.first_morning_left(self, moment: Instant) -> Day {
  clock.wall_time(moment - @breakfast - morning_length, @offset).day + 1
}

pub fn Region.first_suitable_day(self, earliest: DerivedDay) -> Day {
  claim never panics
  claim earliest <= result < earliest + 7 and @suits(result)
  claim every skipped in earliest..result { not @suits(skipped) }

  for day in earliest..earliest + 6 {
    if @suits(day) { return day }
  }

  // Some weekday suits, and this is the only one that's left.
  prove @suits(earliest + (@mornings[0] - clock.weekday(earliest)).floor_mod(7))
  earliest + 6
}

test "a region that opens on weekdays skips the weekend" {
  region = Region { name: "Japan", offset: 540, breakfast: 480, mornings: [4, 0], skill: "Servers" }
  (friday, saturday, monday) = (1, 2, 4)
  expect region.first_suitable_day(friday) == friday
  expect region.first_suitable_day(saturday) == monday
  expect region.breakfast_on(friday) == 23 * clock.hour
}
