// The story of the launch so far, worked out from its progress.
import ./briefing
import ./clock { Instant }
import ./handover { Handover }
import ./launch { Hold, Launch }
import ./older_saves
import ./plan { JobId, Plan, RegionId }
import ./studio { StudioId }
import ./words

pub data Entry { at: Instant, by: StudioId?, headline: Text, details: List<Text> = [] }

// The newest comes first. Within a minute, holds count as the oldest and handovers as the newest.
pub fn entries(run: Launch) -> List<Entry> {
  var all = hold_entries(run)
  for job, tick in run.done {
    if not run.plan.has_job(job) { continue }
    all.push(Entry { at: tick.at, by: tick.by, headline: headline(run.plan, job) })
  }

  for record in run.handovers { all.push(handover_entry(run, record)) }
  all.sorted_by(entry => entry.at).reversed()
}

// Two devices may have made the same hold, or lifted the same one. It's told once.
fn hold_entries(run: Launch) -> List<Entry> {
  var all = List<Entry>(), told = Set<(RegionId, Hold)>(), lifts = Set<(RegionId, Hold, Instant)>()
  for past in run.every_hold() {
    region = run.plan.regions.get(past.region) else continue
    alike = Hold { ..past.hold, stamp: "" }
    has_no_repeats = older_saves.is_unstamped(past.hold)
    if has_no_repeats or told.add((past.region, alike)) {
      all.push(Entry {
        at: alike.at,
        by: none,
        headline: "Held {region.name}",
        details: [alike.reason],
      })
    }

    if past.lifted_at is some(at) and (has_no_repeats or lifts.add((past.region, alike, at))) {
      all.push(Entry { at, by: none, headline: "Lifted the hold on {region.name}" })
    }
  }

  all
}

pub fn headline(of: Plan, job: JobId) -> Text {
  if job is :opening(_) { return "{words.place(of, job)} went live" }
  verb = if of.named_by(job).is_empty() { "Finished" } else { "Released" }
  "{verb} “{words.full_title(of, job)}”"
}

fn handover_entry(run: Launch, record: Handover) -> Entry {
  var details: List<Text> = [record.message]
  for job, pass in record.passes {
    if run.plan.has_job(job) { details.push(briefing.pass_line(run, job, pass)) }
  }

  Entry { at: record.at, by: record.from, headline: "Handed over", details }
}
