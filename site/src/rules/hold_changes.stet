// What a merge would do to one launch's holds, in words. `before` is this copy, and `after` is the
// merge of that with `file`.
import ./clock { Offset }
import ./launch { Hold, Launch }
import ./merge
import ./plan { RegionId }
import ./words

// Each hold that one copy knows of, with its region, whether it stands or has ended.
fn known_holds(run: Launch) -> Set<(RegionId, Hold)> {
  var known = Set.of(merge.ended_in(run).map(past => (past.region, past.hold)))
  for id, _ in run.holds {
    for hold in merge.standing_in(run, id) { known.add((id, hold)) }
  }

  known
}

// A warning for each region whose hold would stand for nothing.
pub fn warnings(before: Launch, file: Launch, after: Launch) -> List<Text> {
  after.holds.filter_map((id, longest) => {
    if after.plan.regions.has(id) {
      opened_while_held(before, file, after, id)
    } else {
      left_out_while_held(before, file, id, longest)
    }
  })
}

fn opened_while_held(before: Launch, file: Launch, after: Launch, id: Str) -> Text? {
  if not after.is_live(id) { return none }

  // It's no surprise if a region opened on the day of a hold that its opener knew of.
  is_surprise = after.holds_on(id).any(hold => {
    if before.is_live(id) { return not known_holds(before).has((id, hold)) }
    not known_holds(file).has((id, hold)) or hold.until > after.opening_day(id)
  })

  if not is_surprise { return none }
  "{after.plan.regions[id].name} was opened in one copy while the other held it. It would be live, and not held."
}

fn left_out_while_held(before: Launch, file: Launch, id: Str, longest: Hold) -> Text? {
  if before.plan.regions.get(id) is some(region) and before.is_held(id) {
    return "The hold on {region.name} would go from the launch with that region."
  }

  region = try file.plan.regions.get(id)
  if not file.is_held(id) or known_holds(before).has((id, longest)) { return none }
  "The file's hold on {region.name} would be left out with that region."
}

// Each region's news, and then what comes of it, since it may not be plain which hold counts.
pub fn lines(before: Launch, after: Launch, zone: Offset) -> List<Text> {
  by_region = new_holds_and_lifts(before, after, zone)
  var all = List<Text>()
  for id, _ in after.plan.regions {
    if by_region.get(id) is some(news) {
      all += news
    } else {
      all.push(ended_by_known_lift(before, after, id) else continue)
    }

    if not after.is_live(id) { all.push(outcome(after, id, zone)) }
  }

  all
}

// A line for each hold and lift that this copy lacks. A region that has none is left out.
fn new_holds_and_lifts(before: Launch, after: Launch, zone: Offset) -> Map<RegionId, List<Text>> {
  ended = merge.ended_in(before)
  var known = known_holds(before), by_region = Map<RegionId, List<Text>>()
  for past in after.every_hold() {
    region = after.plan.regions.get(past.region) else continue
    var news = List<Text>()

    // A hold that was lifted twice is on record twice, but is new only once.
    if known.add((past.region, past.hold)) {
      reason = if past.hold.reason.is_empty() { "." } else { ": {past.hold.reason}" }
      news.push("Held {region.name} until {words.date(past.hold.until)}{reason}")
    }

    if past.lifted_at is some(at) and not ended.has(past) {
      news.push("Lifted the hold on {region.name} on {words.moment(at, zone)}.")
    }

    if not news.is_empty() { by_region.get_or_insert(past.region, []).append(news) }
  }

  by_region
}

// The file may have the same lift as this copy, but have known of more holds when it was made. Then
// this copy's hold ends, though no hold or lift is new.
fn ended_by_known_lift(before: Launch, after: Launch, id: Str) -> Text? {
  if not before.is_held(id) or merge.standing_in(before, id).first() == after.holds.get(id) {
    return none
  }

  "Lifted the hold on {after.plan.regions[id].name} until {words.date(before.holds[id].until)}."
}

fn outcome(after: Launch, id: Str, zone: Offset) -> Text {
  fate = if after.is_held(id) { "be held to" } else { "open on" }
  "{after.plan.regions[id].name} would then {fate} {words.moment(after.due(:opening(id)), zone)}."
}
