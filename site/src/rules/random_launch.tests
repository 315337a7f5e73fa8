// Plays generated moves on generated plans, and compares the rules with the model after each one.
// There are few keys and skills, and times are whole hours, so that things often meet and tie.
import json
import ./briefing
import ./clock { Weekday, hour }
import ./fixtures { thursday, utc }
import ./handover { Handover, Pass }
import ./journal
import ./launch { Launch, Refusal }
import ./model { Model }
import ./plan { JobId, LocalStep, Plan, Revision, WorldStep }
import ./region { Region }
import ./schedule
import ./studio { Studio, StudioId }

type Key = a | b | c
type Skill = servers | qa | press
type Hour = Int where 0 <= it < 24
type HoursOff = Int where 1 <= it < 24
type HalfHoursAhead = Int where -24 <= it <= 28
type Days = Int where -2 <= it <= 2

data AnyStudio { ahead: HalfHoursAhead, starts: Hour, hours_off: HoursOff, lacks: Skill? }
data AnyRegion { ahead: HalfHoursAhead, breakfast: Hour, mornings: [Weekday; 4], skill: Skill }
data AnyLocalStep { title: Key, days: plan.DaysFromOpening, time: Hour, skill: Skill }
data AnyWorldStep { title: Key, days: Days, time: Hour, skill: Skill, names: [Key?; 2] }

data AnyPlan {
  studios: [AnyStudio; 3],
  regions: [AnyRegion; 3],
  local_steps: [AnyLocalStep; 2],
  world_steps: [AnyWorldStep; 3],
}

fn AnyStudio.entered(self) -> Studio {
  Studio {
    name: "Studio",
    offset: @ahead * 30,
    starts: @starts * hour,
    ends: (@starts + 24 - @hours_off) % 24 * hour,
    skills: Skill.all.filter(skill => skill != @lacks).map(skill => "{skill.name}"),
  }
}

fn AnyRegion.entered(self) -> Region {
  Region {
    name: "Region",
    offset: @ahead * 30,
    breakfast: @breakfast * hour,
    mornings: Set.of(@mornings).keys(),
    skill: @skill.name,
  }
}

fn AnyLocalStep.entered(self) -> LocalStep {
  LocalStep { title: @title.name, skill: @skill.name, days: @days, time: @time * hour }
}

fn AnyWorldStep.entered(self) -> WorldStep {
  names = Key.all.filter(key => @names.has(key)).map(key => "{key.name}")
  WorldStep { title: @title.name, skill: @skill.name, at: utc(@days * 24 + @time), names }
}

fn AnyPlan.entered(self) -> Plan {
  var made = Plan {
    game: "Game",
    launch_day: thursday,
    studios: @studios.map(team => team.entered()),
  }

  for i, place in @regions { made.regions[Key.all[i].name] = place.entered() }
  for i, step in @local_steps { made.local_steps[Key.all[i].name] = step.entered() }
  for i, step in @world_steps { made.world_steps[Key.all[i].name] = step.entered() }
  made
}

type AnyJob = opening(Key) | local(Key, Key) | world(Key)

fn AnyJob.id(self) -> JobId {
  match self {
    :opening(place) => :opening(place.name)
    :local(step, place) => :local(step.name, place.name)
    :world(step) => :world(step.name)
  }
}

type AnyEdit =
  | studio(StudioId, AnyStudio)
  | region(Key, AnyRegion)
  | local_step(Key, AnyLocalStep)
  | world_step(Key, AnyWorldStep)
  | remove(AnyJob)
  | launch_day(Days)

fn AnyEdit.entered(self) -> Revision {
  match self {
    :studio(id, team) => :set_studio(id, team.entered())
    :region(key, place) => :set_region(key.name, place.entered())
    :local_step(key, step) => :set_local_step(key.name, step.entered())
    :world_step(key, step) => :set_world_step(key.name, step.entered())
    :remove(:opening(key)) => :remove_region(key.name)
    :remove(:local(key, _)) => :remove_local_step(key.name)
    :remove(:world(key)) => :remove_world_step(key.name)
    :launch_day(days) => :set_game("Renamed", thursday + days)
  }
}

// A corrected time is within a minute of one of these, where the limits lie.
type Landmark = clock | due | tick(u8)
type Nudge = Int where -1 <= it <= 1

type Move =
  | wait(Hour)
  | wait_for(AnyJob, is_a_minute_short: Bool)
  | finish(AnyJob, in_handover_of: StudioId?)
  | finish_what_is_due
  | untick(AnyJob)
  | correct_all(Landmark, Nudge)
  | hold(Key)
  | lift(Key)
  | move(Key)
  | put_back(Key)
  | hand_over(from: StudioId, to: StudioId)
  | revise(AnyEdit)

fn is_allowed(change: fn() fails Refusal) -> Bool {
  change() catch _ { return false }
  true
}

fn play(edit run: Launch, edit plain: Model, move: Move) {
  now = plain.now
  match move {
    :wait(hours) => plain.now += hours * hour
    :wait_for(job, is_a_minute_short) => if plain.jobs().has(job.id()) {
      plain.now = max(now, plain.due(job.id()) - Int(is_a_minute_short))
    }
    :finish(job, team) => {
      was_allowed = is_allowed(() => run.finish(job.id(), now, in_handover_of: team))
      expect was_allowed == plain.finish(job.id(), in_handover_of: team)
    }
    :finish_what_is_due => for job in plain.jobs().filter(job => plain.due(job) <= now + 1) {
      expect is_allowed(() => run.finish(job, now)) == plain.finish(job)
    }
    :untick(job) => expect is_allowed(() => run.untick(job.id())) == plain.untick(job.id())
    :correct_all(landmark, nudge) => for job in plain.ticks.keys() {
      at = nudge + match landmark {
        :clock => now
        :due => plain.due(job)
        :tick(position) => plain.ticks.values()[Int(position) % plain.ticks.size].at
      }

      seen = copy run.done[job]
      expect is_allowed(() => run.correct(job, seen, at, now, "")) == plain.correct(job, at)
      expect run.done[job].by == seen.by
    }
    :hold(key) => expect is_allowed(() => run.hold(key.name, "", now)) == plain.hold(key.name)
    :lift(key) => expect is_allowed(() => run.lift_hold(key.name, now)) == plain.lift_hold(key.name)
    :move(key) => {
      run.move(key.name, now)
      plain.move(key.name)
    }
    :put_back(key) => {
      run.put_back(key.name)
      _ = plain.moved_to.swap_remove(key.name)
    }
    :hand_over(from, to) => hand_over(edit run, edit plain, from, to)
    :revise(change) => {
      (revised, logged) = (run.plan.revised(change.entered()), finished_work_in_log(run))
      expect is_allowed(() => run.revise(revised)) == plain.revise(change.entered())
      expect finished_work_in_log(run) == logged
    }
  }
}

// An ordinary step may be retitled, so this leaves out its words.
fn finished_work_in_log(run: Launch) -> List<(Int, Text)> {
  journal.entries(run)
    .filter(entry => not ["Held", "Lifted", "Handed"].any(word => entry.headline.starts_with(word)))
    .map(
      entry => (entry.at, if entry.headline.starts_with("Finished") { "" } else { entry.headline })
    )
}

// If the studio has gone home, this is a late handover.
fn hand_over(edit run: Launch, edit plain: Model, from: StudioId, to: StudioId) {
  shift_end = run.plan.studios[from].latest_shift(plain.now).end
  entered = Map.of(plain.jobs(), job => (job, Pass { to, note: "" }))
  passes = briefing.passes(run, from, shift_end, plain.now, entered)
  expect passes.map((job, pass) => (job, pass.to)) == plain.hand_over(from, shift_end, to)
  run.hand_over(Handover { from, at: plain.now, shift_end, message: "", passes })
  if plain.now < shift_end { return }

  // Its marks go, apart from those on jobs that it mustn't take back.
  for job in schedule.checklist(run, plain.now) {
    if schedule.dropped_by(run, job, plain.now) == from {
      expect plain.was_passed_since(job.id, shift_end) and not passes.has(job.id)
    }
  }
}

fn expect_agreement(run: Launch, plain: Model) {
  expect run.plan == plain.plan
  jobs = schedule.checklist(run, plain.now)
  expect jobs.map(job => (job.id, job.due)) == plain.jobs().map(job => (job, plain.due(job)))
  for job in jobs {
    expect job.is_open() == not plain.ticks.has(job.id)
    expect run.untrue_of(job.id) == plain.untrue_of(job.id)
    owner = plain.owner(job.id, max(job.due, plain.now))
    match job.standing {
      :owned(id) => expect owner == id
      :uncovered => expect owner is none
      :done(tick) => expect (plain.ticks[job.id].at, plain.ticks[job.id].by) == (tick.at, tick.by)
    }
  }
}

test "any launch goes as the plain model says, and is saved whole" (
  start: AnyPlan,
  moves: [Move; 40],
) {
  set_time_limit(120s)
  var run = Launch(start.entered()), plain = Model { plan: start.entered(), now: utc(0) }
  for move in moves {
    play(edit run, edit plain, move)
    expect_agreement(run, plain)
  }

  expect json.try_decode<Launch>(json.encode(run)) == run
}
