// The record that a studio leaves as its shift ends.
import json { Json }
import ./clock { Instant, SavedInstant }
import ./plan { JobId }
import ./studio { StudioId, Studios }

// A studio is called to its handover this many minutes before its shift ends.
pub const notice = 60

// `to` is none if no studio could take the job. The note still reaches whoever gets it next.
pub data Pass { to: StudioId?, note: Text }

pub data Handover {
  from: StudioId,
  at: SavedInstant,
  shift_end: SavedInstant,
  message: Text,
  passes: Map<JobId, Pass>,
  read_by: List<StudioId> = [],
}

pub Handover is Json

// Whether two records are of one handover, whoever has read each.
pub fn Handover.is_same_as(self, other: Handover) -> Bool {
  (@from, @at, @shift_end) == (other.from, other.at, other.shift_end)
    and @message == other.message
    and @passes == other.passes
}

// Who this handover puts in charge of a job at a moment. The sender keeps it until the receiver is
// in, and the handover has no more say once the receiver's shift is over.
pub fn Handover.keeper(self, studios: Studios, job: JobId, moment: Instant) -> StudioId? {
  pass = try @passes.get(job)
  if pass.to is some(to) and studios[to].latest_shift(@shift_end).includes(moment) { return to }
  if moment < @shift_end { @from } else { none }
}

// The studios that work on after this one's shift ends, or else the next to arrive.
pub fn successors(studios: Studios, from: StudioId, shift_end: Instant) -> List<StudioId> {
  others = studio.ids.filter(id => id != from)
  present = others.filter(id => studios[id].is_on_shift(shift_end))
  if not present.is_empty() { return present }
  first_arrival = others.map(id => studios[id].next_start(shift_end)).min()
  others.filter(id => studios[id].next_start(shift_end) == first_arrival)
}

pub fn Handover.readers(self, studios: Studios) -> List<StudioId> {
  successors(studios, @from, @shift_end)
}
