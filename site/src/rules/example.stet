// The launch that a first visit shows.
import ./clock { ClockTime, Offset, SavedDay, hour, instant_at }
import ./launch { Launch }
import ./plan { JobId, LocalStep, Plan, WorldStep }
import ./region { Region }
import ./schedule
import ./session { Rehearsal, Session }
import ./studio { Studio, Studios }

// In UTC they work from 22:00 to 08:00, from 07:00 to 16:00 and from 13:00 to 21:30.
const studios: Studios = [
  Studio {
    name: "Seoul",
    offset: 9 * hour,
    starts: 7 * hour,
    ends: 17 * hour,
    skills: ["Servers", "QA", "Community"],
  },
  Studio {
    name: "Helsinki",
    offset: 2 * hour,
    starts: 9 * hour,
    ends: 18 * hour,
    skills: ["Servers", "QA", "Community", "Press"],
  },
  Studio {
    name: "Montréal",
    offset: -5 * hour,
    starts: 8 * hour,
    ends: 16 * hour + 30,
    skills: ["Servers", "QA", "Community"],
  },
]

// A rehearsal for a coming Thursday, stopped shortly before Seoul hands over to Helsinki.
pub fn rehearsal(today: SavedDay) -> Session {
  thursday = (today + 2).ceil_div(7) * 7
  real = Launch(plan(thursday))
  now = instant_at(thursday, 7 * hour + 20, 0)
  unfinished: List<JobId> = [
    :local("crashes", "india"), :local("push", "india"), :opening("europe"), :world("embargo"),
  ]

  var run = real
  for job in schedule.checklist(real, now) {
    if job.due <= now and not unfinished.has(job.id) {
      run.finish(job.id, job.due) catch _ { panic("the example breaks a rule") }
    }
  }

  Session { real, rehearsal: Rehearsal { run, now } }
}

// Only the studios are filled in, since a launch always has three.
pub fn blank(today: SavedDay) -> Session {
  Session { real: Launch(Plan { game: "Untitled game", launch_day: today + 7, studios }) }
}

pub fn plan(launch_day: SavedDay) -> Plan {
  var draft = Plan { game: "Moonberry Farm", launch_day, studios }
  add_regions(edit draft)
  add_local_steps(edit draft)
  add_world_steps(edit draft)
  add_announcements(edit draft)
  draft
}

fn add_regions(edit draft: Plan) {
  draft.regions["japan"] = weekday_region("Japan", 9 * hour)
  draft.regions["india"] = weekday_region("India", 5 * hour + 30)
  draft.regions["europe"] = weekday_region("Europe", hour)
  draft.regions["brazil"] = weekday_region("Brazil", -3 * hour)
  draft.regions["america"] = weekday_region("North America", -6 * hour)
}

fn weekday_region(name: Str, offset: Offset) -> Region {
  Region { name, offset, breakfast: 8 * hour, mornings: [0, 1, 2, 3, 4], skill: "Servers" }
}

fn add_local_steps(edit draft: Plan) {
  draft.local_steps["smoke"] = on_opening_day("Smoke-test the store build", "QA", 7 * hour)
  draft.local_steps["crashes"] = on_opening_day("Check crashes and purchases", "QA", 10 * hour)
  draft.local_steps["push"] = on_opening_day("Send the lunchtime push", "Community", 12 * hour + 30)
}

fn on_opening_day(title: Str, skill: Str, time: ClockTime) -> LocalStep {
  LocalStep { title, skill, days: 0, time }
}

fn add_world_steps(edit draft: Plan) {
  add(edit draft, "scale", "Scale up the servers", "Servers", -2 * hour)
  add(edit draft, "embargo", "Lift the review embargo", "Press", 7 * hour + 15)
  add(edit draft, "festival", "Start the harvest festival", "Servers", 17 * hour)

  // Only Helsinki does press, and it has gone home by then. This shows what uncovered looks like.
  add(edit draft, "numbers", "Send day-one numbers to the press", "Press", 20 * hour)
}

fn add_announcements(edit draft: Plan) {
  add(edit draft, "asia", "Now live in Japan and India", "Community", 3 * hour)
  add(edit draft, "atlantic", "Europe and Brazil, come and play", "Community", 12 * hour)
  add(edit draft, "trailer", "Out now worldwide", "Community", 15 * hour)
  draft.world_steps["asia"].names = ["japan", "india"]
  draft.world_steps["atlantic"].names = ["europe", "brazil"]
  draft.world_steps["trailer"].names = draft.regions.keys()
}

// `minutes` counts from the start of launch day in UTC.
fn add(edit draft: Plan, id: Str, title: Str, skill: Str, minutes: Int) {
  at = instant_at(draft.launch_day, 0, 0) + minutes
  draft.world_steps[id] = WorldStep { title, skill, at }
}
