// Three devices work on a small launch, and merge each other's files, new and old. There are few
// steps, and the clock mostly stands still, so that they often do the same thing in the same
// minute.
import json
import ./briefing
import ./changes
import ./choosing { Side }
import ./example
import ./fixtures { thursday, utc }
import ./handover { Handover, Pass }
import ./journal
import ./launch { Launch, Refusal }
import ./merge_model { Delay, Heard, Tick }
import ./plan { JobId, Plan, Revision, WorldStep }
import ./schedule
import ./studio { StudioId }
import ./words

type Device = Int where 0 <= it < 3
type Place = europe | brazil
type Hours = Int where 1 <= it <= 12
type Minutes = Int where 0 <= it <= 2

table Step | job: JobId {
  europe   | :opening("europe")
  brazil   | :opening("brazil")
  atlantic | :world("atlantic")
  festival | :world("festival")
  push     | :local("push", "brazil")
}

type Edit =
  | announcement(is_retitled: Bool, is_later: Bool, names_brazil: Bool)
  | festival(is_kept: Bool)
  | brazil(is_kept: Bool)
  | shift(StudioId, Hours)

// `sides` has a bit for each entry that differs, and `age` counts back through the other's files.
data Merge { from: Device, age: Device, sides: u8 }

type Deed =
  | wait(Hours)
  | toggle(Step)
  | toggle_again(Step)
  | correct(Step, ago: Minutes)
  | correct_all(ago: Minutes)
  | announce
  | withdraw
  | hold(Place)
  | lift(Place)
  | move
  | put_back
  | hand_over(StudioId)
  | read(StudioId)
  | revise(Edit)

data Turn { device: Device, deed: Deed, merge: Merge? }
data Replica { run: Launch, heard: Heard }

fn small_plan() -> Plan {
  var made = example.plan(thursday)
  made.regions.retain((id, _) => Place.from_name(id) is not none)
  made.local_steps.retain((id, _) => id == "push")
  made.world_steps.retain((id, _) => id == "atlantic" or id == "festival")
  made
}

fn Edit.entered(self) -> Revision {
  first = small_plan()
  match self {
    :announcement(is_retitled, is_later, names_brazil) => :set_world_step("atlantic", WorldStep {
      title: if is_retitled { "Retitled" } else { first.world_steps["atlantic"].title },
      skill: "Community",
      at: utc(12, Int(is_later)),
      names: if names_brazil { ["europe", "brazil"] } else { ["europe"] },
    })
    :festival(true) => :set_world_step("festival", first.world_steps["festival"])
    :festival(false) => :remove_world_step("festival")
    :brazil(true) => :set_region("brazil", first.regions["brazil"])
    :brazil(false) => :remove_region("brazil")
    :shift(id, hours) => :set_studio(id, studio.Studio {
      ..first.studios[id],
      ends: (first.studios[id].starts + hours * 60) % 1440,
    })
  }
}

// Stamps sort as the model's numbers do.
fn stamp_of(number: Int) -> Text { number.zero_pad(4) }

fn Replica.tick(edit self, job: JobId, now: Int, number: Int) {
  @run.finish(job, now, stamp: stamp_of(number)) catch _ { return }
  @heard.ticks[number] = Tick { job, at: now }
}

fn Replica.untick(edit self, job: JobId, number: Int) {
  @run.untick(job, stamp: stamp_of(number)) catch _ { return }
  @heard.untick(job, number)
}

fn Replica.correct(edit self, job: JobId, at: Int, now: Int, number: Int) {
  seen = copy @run.done.get(job) else return
  @run.correct(job, seen, at, now, stamp_of(number)) catch _ { return }
  @heard.correct(job, at, number)
}

fn Replica.play(edit self, deed: Deed, edit now: Int, number: Int) fails Refusal {
  match deed {
    :wait(hours) => now += hours * 60
    :toggle(step) => if @run.done.has(step.job) {
      @untick(step.job, number)
    } else {
      @tick(step.job, now, number)
    }
    :toggle_again(step) => {
      @untick(step.job, number)
      @tick(step.job, now, number + 1)
    }
    :correct(step, ago) => @correct(step.job, now - ago, now, number)
    :correct_all(ago) => for i, step in [Step.atlantic, :europe, :brazil] {
      @correct(step.job, now - ago, now, number + i)
    }
    :announce => for i, step in [Step.europe, :brazil, :atlantic] {
      @tick(step.job, now, number + i)
    }
    :withdraw => for i, step in [Step.atlantic, :brazil] { @untick(step.job, number + i) }
    :hold(place) => {
      @run.hold(place.name, "{number}", now, stamp: stamp_of(number))
      @heard.hold(place.name, @run.holds[place.name].until, number)
    }
    :lift(place) => {
      @run.lift_hold(place.name, now)
      @heard.lift(place.name, now)
    }
    :move => if @run.true_from(:world("atlantic"), now) is some(to) {
      @run.move("atlantic", now, stamp: stamp_of(number))
      @heard.moves[number] = Delay { of: "atlantic", to }
    }
    :put_back => {
      @run.put_back("atlantic")
      @heard.put_back("atlantic")
    }
    :hand_over(from) => {
      shift_end = @run.plan.studios[from].latest_shift(now).end
      passes = briefing.passes(@run, from, shift_end, now, Map<JobId, Pass>())
      @run.hand_over(Handover { from, at: now, shift_end, message: "{number}", passes })
    }
    :read(reader) => for position in @run.unread_by(reader) { @run.mark_read(position, reader) }
    :revise(change) => {
      entered = copy @run.plan
      @run.revise(entered.revised(change.entered()))
      @heard.change_plan(entered, @run.plan)
    }
  }
}

// Each handover by its message, once for itself and once for each studio that has read it.
fn handovers_in(run: Launch) -> List<Text> {
  run.handovers.flat_map(
    record => [record.message] + record.read_by.map(id => "{record.message} {id}")
  )
}

fn Replica.merge(edit self, file: Replica, sides: u8) {
  var choices = choosing.Choices(), mirrored = choosing.Choices()
  for i, entry in choosing.differences(@run.plan, file.run.plan) {
    is_mine = (sides >> i) & 1 == 0
    choices[entry] = if is_mine { Side.mine } else { :theirs }
    mirrored[choosing.Difference { mine: entry.theirs, theirs: entry.mine }] = if is_mine {
      Side.theirs
    } else {
      :mine
    }
  }

  chosen = choosing.chosen(@run.plan, file.run.plan, choices)
  heard = merge_model.pooled([(@heard, @run.plan), (file.heard, file.run.plan)], chosen) else {
    expect launch.merged(@run, file.run, chosen) fails _
    return
  }

  run = launch.merged(@run, file.run, chosen)
  expect handovers_in(run).sorted()
    == Set.of(handovers_in(@run) + handovers_in(file.run)).keys().sorted()

  // The other device ends with the very same launch, and merging the file again changes nothing.
  there = launch.merged(file.run, @run, choosing.chosen(file.run.plan, @run.plan, mirrored))
  again = launch.merged(run, file.run, choosing.chosen(run.plan, file.run.plan, choices))
  expect identical_as_saved(there, run) and identical_as_saved(again, run)
  expect changes.between(run, file.run, again, 0).is_empty()
  if chosen == @run.plan and changes.between(@run, file.run, run, 0).is_empty() {
    expect shown_of(run) == shown_of(@run)
  }

  self = Replica { run, heard }
}

// What the page shows of a launch, in no particular order.
fn shown_of(run: Launch) -> List<Text> {
  jobs = schedule.checklist(run, utc(12)).map(job => {
    "{json.encode(job.id)} {job.due} {words.standing(run.plan, job)} {run.last_handover(job.id)?.message else ""}"
  })

  log = journal.entries(run).map(entry => "{entry.at} {entry.by else -1} {entry.headline}")
  held = run.plan.regions.keys().filter(id => run.is_held(id))
  (jobs + log + held + handovers_in(run)).sorted()
}

fn identical_as_saved(one: Launch, other: Launch) -> Bool { json.encode(one) == json.encode(other) }

fn Replica.expect_agreement(self) {
  for step in Step.all {
    expect @run.done.get(step.job)?.at == @heard.finished_at(step.job)
  }

  expect @run.postponed.get("atlantic") == @heard.moved_to("atlantic")
  for place in Place.all {
    expect @run.holds.get(place.name)?.until == @heard.held_to(place.name)
    expect @run.hold_reasons(place.name).sorted()
      == @heard.standing_holds(place.name).map(number => "{number}").sorted()
    lifts =
      @run.past_holds.filter(past => past.region == place.name).filter_map(past => past.lifted_at)
    expect lifts.last() == @heard.last_lift.get(place.name)
  }

  logged = journal.entries(@run).filter(entry => entry.headline.starts_with("Held"))
  made =
    @heard.holds.filter((_, hold) => @run.plan.regions.has(hold.of)).map((number, _) => "{number}")
  expect logged.map(entry => entry.details[0]).sorted() == made.sorted()
}

test "any merges go as the plain model says, the same from either side and only once" (
  turns: [Turn; 40],
) {
  set_time_limit(120s)
  start = Replica { run: Launch(small_plan()), heard: Heard {} }
  var histories = List.filled(3, [start].list()), now = utc(12, 1)
  for count, turn in turns {
    var here = copy histories[turn.device][histories[turn.device].size - 1]
    here.play(turn.deed, edit now, count * 3) catch _ {}
    if turn.merge is some(merge) {
      files = histories[merge.from]
      here.merge(files[max(0, files.size - 1 - merge.age * merge.age)], merge.sides)
    }

    here.expect_agreement()
    expect json.try_decode<Launch>(json.encode(here.run)) == here.run
    histories[turn.device].push(here)
  }
}
