// The stretch of time that the timeline draws, and where things fall along it.
import ./clock { Day, Instant, Offset, day_length, hour }
import ./schedule { Job }
import ./studio { Shift, Studio }

const margin = 90
const longest = 7 * day_length

pub data Scale { start: Instant, end: Instant } where start < end

// Fits every job, and the present if it's near. Of a longer launch, it takes the week nearest now.
pub fn fit(jobs: [Job], now: Instant) -> Scale {
  var first = jobs.first()?.due else now
  var last = jobs.last()?.due else now
  if first - day_length <= now <= last + day_length {
    (first, last) = (min(first, now), max(last, now))
  }

  (start, end) = (first - margin, max(last + margin, first + 12 * hour))
  if end - start <= longest { return Scale { start, end } }
  week_start = (now - day_length).clamp(start, end - longest)
  Scale { start: week_start, end: week_start + longest }
}

pub fn Scale.includes(self, moment: Instant) -> Bool { @start <= moment <= @end }

pub fn Scale.width(self, minutes: Int) -> F64 { F64(minutes) * 100.0 / F64(@end - @start) }

pub fn Scale.percent(self, moment: Instant) -> F64 { @width(moment - @start) }

// The days of a zone's calendar that are at least partly in view.
pub fn Scale.days(self, zone: Offset) -> List<Day> {
  first = clock.wall_time(@start, zone).day
  List.filled_by(clock.wall_time(@end, zone).day - first + 1, n => first + n)
}

pub fn Scale.shifts(self, team: Studio) -> List<Shift> {
  count = (@end - @start) / day_length + 2
  List
    .filled_by(count, n => team.latest_shift(@start + n * day_length))
    .filter(shift => shift.end > @start and shift.start < @end)
}

// Up to ten round hours in a zone, leaving room at the edges for their labels.
pub fn Scale.ticks(self, zone: Offset) -> List<Instant> {
  hours = [3, 6, 12].first_where(gap => @end - @start <= 10 * gap * hour) else 24
  @days(zone)
    .flat_map(day => List.filled_by(24 / hours, n => clock.instant_at(day, n * hours * hour, zone)))
    .filter(tick => 3.0 <= @percent(tick) <= 97.0)
}

// The pixels that a pin has to itself, both across and down.
const pin_room = 26

// The row that a marker is in, for each width of track. timeline.css chooses by the same widths.
pub data Rows { narrow: Int, medium: Int, wide: Int }
pub data Marker { job: Job, percent: F64, rows: Rows }

pub fn Scale.markers(self, jobs: [Job]) -> List<Marker> {
  claim result.map(marker => marker.job) == jobs.filter(job => @start <= job.due <= @end)
  claim every later, second in result {
    every first in result[..later] {
      (first.rows.narrow != second.rows.narrow or are_apart(self, first.job, second.job, 260))
        and (first.rows.medium != second.rows.medium or are_apart(self, first.job, second.job, 440))
        and (first.rows.wide != second.rows.wide or are_apart(self, first.job, second.job, 660))
    }
  }

  shown = jobs.filter(job => @includes(job.due))
  (narrow, medium, wide) = (@rows(shown, 260), @rows(shown, 440), @rows(shown, 660))
  List.filled_by(shown.size, i => Marker {
    job: shown[i],
    percent: @percent(shown[i].due),
    rows: Rows { narrow: narrow[i], medium: medium[i], wide: wide[i] },
  })
}

// On a track of that many pixels, the second job's pin is clear of the first's, and after it.
spec fn are_apart(axis: Scale, first: Job, second: Job, pixels: Int) -> Bool {
  second.due * pixels - first.due * pixels >= pin_room * (axis.end - axis.start)
}

// Puts each job in the first row that has room for its pin, on a track of that many pixels.
fn Scale.rows(self, jobs: [Job], pixels: Int) -> List<Int> {
  claim result.size == jobs.size
  claim every later in 0..jobs.size {
    every earlier in 0..later {
      result[earlier] != result[later] or are_apart(self, jobs[earlier], jobs[later], pixels)
    }
  }

  // Distances are in pixels times the scale's minutes, so that they're whole numbers.
  room = pin_room * (@end - @start)
  var rows = List<Int>(), free_from = List<Int>()
  for at, job in jobs {
    invariant rows.size == at
    invariant every earlier, its_row in rows {
      0 <= its_row < free_from.size and jobs[earlier].due * pixels + room <= free_from[its_row]
    }

    invariant every later in 0..at {
      every earlier in 0..later {
        rows[earlier] != rows[later] or are_apart(self, jobs[earlier], jobs[later], pixels)
      }
    }

    place = job.due * pixels
    row = free_from.find_where(free => free <= place) else free_from.size
    if row == free_from.size { free_from.push(place + room) } else { free_from[row] = place + room }
    rows.push(row)
  }

  rows
}
