// The three studios, their shifts, and the choice of who owns a piece of work.
import json { Json }
import ./clock { ClockTime, Instant, Offset, SavedInstant, day_length }

pub const studio_count = 3

pub type StudioId = Int where 0 <= it < studio_count
pub type Studios = List<Studio> where it.size == studio_count

pub const ids: List<StudioId> = [0, 1, 2]

// A studio works the same hours every day, by its own clock. A shift may run past midnight.
pub data Studio {
  name: Text,
  offset: Offset,
  starts: ClockTime,
  ends: ClockTime,
  skills: List<Text>,
} where starts != ends

pub Studio is Json

// One day's shift. It includes its first minute, and is over at `end`.
pub data Shift { start: Instant, end: Instant }

pub fn Shift.includes(self, moment: Instant) -> Bool { @start <= moment < @end }

pub fn Studio.shift_length(self) -> Int { (@ends - @starts).floor_mod(day_length) }

// The shift that began most recently, which may be over.
pub fn Studio.latest_shift(self, moment: Instant) -> Shift {
  claim result.start <= moment < result.start + day_length
  claim result.start < result.end < result.start + day_length
  claim clock.wall_time(result.start, @offset).time == @starts
  claim clock.wall_time(result.end, @offset).time == @ends

  start = moment - (moment + @offset - @starts).floor_mod(day_length)
  Shift { start, end: start + @shift_length() }
}

pub fn Studio.next_start(self, moment: Instant) -> Instant {
  @latest_shift(moment).start + day_length
}

// When the studio last went home.
pub fn Studio.last_end(self, moment: Instant) -> Instant {
  claim result <= moment < result + day_length and clock.wall_time(result, @offset).time == @ends

  moment - (moment + @offset - @ends).floor_mod(day_length)
}

pub fn Studio.next_end(self, moment: Instant) -> Instant { @last_end(moment) + day_length }

pub fn Studio.is_on_shift(self, moment: Instant) -> Bool {
  spec time = clock.wall_time(moment, @offset).time
  claim if @starts < @ends { result == (@starts <= time < @ends) }
  claim if @starts > @ends { result == (time >= @starts or time < @ends) }

  @latest_shift(moment).includes(moment)
}

// A late handover is for the latest shift, and the marks go by the last end, so those have to
// agree.
pub proof fn a_closed_studio_last_ended_its_latest_shift(team: Studio, moment: SavedInstant) {
  claim if not team.is_on_shift(moment) {
    team.next_end(team.latest_shift(moment).start) == team.last_end(moment)
  }
}

pub fn Studio.can_take(self, skill: Str, moment: Instant) -> Bool {
  @is_on_shift(moment) and @skills.has(skill)
}

// Picks the one studio that owns some work at a moment. That's the preferred one if it can take
// the work. Otherwise it's the one that came on shift first, so that a studio that has just arrived
// never takes work out of another's hands.
pub fn choose_owner(
  studios: Studios,
  skill: Str,
  moment: Instant,
  preferred: StudioId?,
) -> StudioId? {
  claim if result is some(id) {
    studios[id].is_on_shift(moment) and studios[id].skills.has(skill)
  }

  claim (result is none) == every studio in studios { not studio.can_take(skill, moment) }
  claim if preferred is some(id) and studios[id].can_take(skill, moment) { result == id }
  claim if result is some(id) and result != preferred {
    every other in studios {
      if other.can_take(skill, moment) {
        studios[id].latest_shift(moment).start <= other.latest_shift(moment).start
      }
    }
  }

  if preferred is some(id) and studios[id].can_take(skill, moment) { return id }
  able_studios(studios, skill, moment).min_by(id => studios[id].latest_shift(moment).start)
}

pub fn able_studios(studios: Studios, skill: Str, moment: Instant) -> List<StudioId> {
  claim every id: StudioId { result.has(id) == studios[id].can_take(skill, moment) }

  ids.filter(id => studios[id].can_take(skill, moment))
}

// The next studio with a skill to come on shift, or none if no studio has that skill.
pub fn next_to_arrive(studios: Studios, skill: Str, moment: Instant) -> Studio? {
  studios.filter(studio => studio.skills.has(skill)).min_by(studio => studio.next_start(moment))
}
