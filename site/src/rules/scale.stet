// The stretch of time that the timeline draws, and where things fall along it.
import ./clock { Day, Instant, Offset, day_length, hour }
import ./schedule { Job }
import ./studio { Shift, Studio }

const margin = 90
const longest = 7 * day_length

pub data Scale { start: Instant, end: Instant }

// Fits every job, and the present if it's near. Of a longer launch, it takes the week nearest now.
pub fn fit(jobs: [Job], now: Instant) -> Scale {
  var first = jobs.first()?.due else now
  var last = jobs.last()?.due else now
  if first - day_length <= now <= last + day_length {
    (first, last) = (min(first, now), max(last, now))
  }

  (start, end) = (first - margin, max(last + margin, first + 12 * hour))
  if end - start <= longest { return Scale { start, end } }
  week_start = (now - day_length).clamp(start, end - longest)
  Scale { start: week_start, end: week_start + longest }
}

pub fn Scale.includes(self, moment: Instant) -> Bool { @start <= moment <= @end }

pub fn Scale.width(self, minutes: Int) -> F64 { F64(minutes) * 100.0 / F64(@end - @start) }

pub fn Scale.percent(self, moment: Instant) -> F64 { @width(moment - @start) }

// The days of a zone's calendar that are at least partly in view.
pub fn Scale.days(self, zone: Offset) -> List<Day> {
  first = clock.wall_time(@start, zone).day
  List.filled_by(clock.wall_time(@end, zone).day - first + 1, n => first + n)
}

pub fn Scale.shifts(self, team: Studio) -> List<Shift> {
  count = (@end - @start) / day_length + 2
  List
    .filled_by(count, n => team.latest_shift(@start + n * day_length))
    .filter(shift => shift.end > @start and shift.start < @end)
}

// Up to ten round hours in a zone, leaving room at the edges for their labels.
pub fn Scale.ticks(self, zone: Offset) -> List<Instant> {
  hours = [3, 6, 12].first_where(gap => @end - @start <= 10 * gap * hour) else 24
  @days(zone)
    .flat_map(day => List.filled_by(24 / hours, n => clock.instant_at(day, n * hours * hour, zone)))
    .filter(tick => 3.0 <= @percent(tick) <= 97.0)
}

// `lift` raises or lowers a marker, so that it doesn't hide a close neighbor.
pub data Marker { job: Job, percent: F64, lift: Int }

pub fn Scale.markers(self, jobs: [Job]) -> List<Marker> {
  var markers = jobs
    .filter(job => @includes(job.due))
    .map(job => Marker { job, percent: @percent(job.due), lift: 0 })
  for i in 1..markers.size {
    if markers[i].percent - markers[i - 1].percent >= 1.8 { continue }
    if markers[i - 1].lift == 0 { markers[i - 1].lift = 1 }
    markers[i].lift = -markers[i - 1].lift
  }

  markers
}
