// The story of the launch so far, worked out from its progress.
import ./briefing
import ./clock { Instant }
import ./handover { Handover }
import ./launch { Hold, Launch }
import ./plan { JobId, Plan }
import ./studio { StudioId }
import ./words

pub data Entry { at: Instant, by: StudioId?, headline: Text, details: List<Text> = [] }

// The newest comes first. Within a minute, holds count as the oldest and handovers as the newest.
pub fn entries(run: Launch) -> List<Entry> {
  var all =
    run.past_holds.flat_map(past => hold_entries(run.plan, past.region, past.hold, past.lifted_at))
  for id, hold in run.holds { all += hold_entries(run.plan, id, hold, none) }
  for job, completion in run.done {
    if not run.plan.has_job(job) { continue }
    all.push(Entry { at: completion.at, by: completion.by, headline: headline(run.plan, job) })
  }

  for record in run.handovers { all.push(handover_entry(run, record)) }
  all.sorted_by(entry => entry.at).reversed()
}

fn hold_entries(of: Plan, id: Str, hold: Hold, lifted_at: Instant?) -> List<Entry> {
  region = of.regions.get(id) else return []
  made = Entry { at: hold.at, by: none, headline: "Held {region.name}", details: [hold.reason] }
  at = lifted_at else return [made]
  [made, Entry { at, by: none, headline: "Lifted the hold on {region.name}" }]
}

fn headline(of: Plan, job: JobId) -> Text {
  if job is :opening(_) { return "{words.place(of, job)} went live" }
  verb = if of.named_by(job).is_empty() { "Finished" } else { "Released" }
  "{verb} “{words.full_title(of, job)}”"
}

fn handover_entry(run: Launch, record: Handover) -> Entry {
  var details: List<Text> = [record.message]
  for job, pass in record.passes {
    if run.plan.has_job(job) { details.push(briefing.pass_line(run, job, pass)) }
  }

  Entry { at: record.at, by: record.from, headline: "Handed over", details }
}
