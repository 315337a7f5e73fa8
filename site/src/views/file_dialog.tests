import test_tabs { BrowserTab, css, open_tab, role }
import ../driving {
  choose_file, download, end_rehearsal, go_to, log, logged, merge_file, press, store, stored,
  untick,
}

with test_tabs

const unchanged = "Nothing would change."
const embargo = "Done: Lift the review embargo"

// The second has opened the first's file by Replace.
fn two_browsers() -> (BrowserTab, BrowserTab) {
  (a, b) = (open_tab("/"), open_tab("/", browser: "b"))
  choose_file(b, download(a))
  b.click("Replace")
  (a, b)
}

fn rehearsed(tab: BrowserTab) -> List<Text> { tab.texts(css("dialog .rehearsed li")) }

test "a merge brings in a tick and a handover, keeps this copy's work, and is one step of Undo" {
  set_time_limit(120s)
  (a, b) = two_browsers()
  press(a, ["Done: Check crashes and purchases (India)", "Start handover from Seoul"])
  a.type("Note on Send the lunchtime push (India)", "Check the link")
  press(a, ["Continue", "Hand over"])
  press(b, ["Go live: Open the game in Europe", "Hold Brazil", "Hold until Fri 5 Mar"])
  (from_a, from_b) = (download(a), download(b))

  choose_file(b, from_a)
  expect rehearsed(b) == [
    "Finished “Check crashes and purchases (India)” on Thu 4 Mar, 07:20.",
    "Seoul handed over 2 steps on Thu 4 Mar, 07:20.",
  ]
  expect b.count(css("dialog .real li")) == 0 and not b.is_visible(unchanged)
  b.click("Cancel")
  expect download(b) == from_b

  choose_file(b, from_a)
  b.click("Merge")
  expect b.is_visible("Check crashes and purchases (India) · Thu 4 Mar, 04:30 · Finished")
  expect b.texts(css(".region small"))[2] == "Live since 07:20"
  expect b.texts(css(".on-hold strong")) == ["Brazil"]
  expect b.texts(css(".desk.studio-1 .trail")) == ["From Seoul: Check the link"]
  expect b.count(css(".studio-1 .received")) == 1

  choose_file(b, from_a)
  expect b.is_visible(unchanged) and rehearsed(b).is_empty()
  press(b, ["Merge", "Undo"])
  expect download(b) == from_b

  choose_file(a, from_b)
  expect a.texts(css("dialog .caution")) == [
    "“Europe and Brazil, come and play” would become untrue of Brazil.",
    "“Out now worldwide” would become untrue of Brazil.",
  ]
}

fn choose(tab: BrowserTab, position: Int, side: Str) {
  tab.click(css("dialog fieldset:nth-of-type({position}) .{side} input"))
}

test "each entry that differs has to be chosen, and a finished step can't be left out" {
  set_time_limit(120s)
  (a, b) = two_browsers()
  press(a, ["Plan", "Edit Start the harvest festival"])
  a.type("What has to be done or announced", "Start the spring festival")
  press(a, ["Save", "Add simultaneous step"])
  a.type("What has to be done or announced", "Thank the players")
  a.type("Time in UTC", "18:00")
  a.type("Skill", "Community")
  press(a, ["Save", "Checklist", "Done: Thank the players"])
  press(b, ["Plan", "Edit Helsinki"])
  b.type("Shift ends", "23:00")
  press(b, ["Save", "Control room"])

  choose_file(b, download(a))
  expect b.texts(css("dialog legend")) == [
    "Studio: Helsinki",
    "Simultaneous step: Start the harvest festival",
    "Simultaneous step: Thank the players",
  ]
  expect b.texts(css(".mine strong"))
    == ["Helsinki", "Start the harvest festival", "Not in the plan"]
  expect b.texts(css(".theirs strong"))
    == ["Helsinki", "Start the spring festival", "Thank the players"]
  expect b.has_text(css("fieldset:first-of-type .mine"), "09:00–23:00")
  expect b.has_text(css("fieldset:first-of-type .theirs"), "09:00–18:00")
  expect rehearsed(b) == ["Finished “Thank the players” on Thu 4 Mar, 07:20."]
  expect b.count(css("dialog input:checked")) == 0 and b.is_disabled("Merge")
  for position in [2, 3] { choose(b, position, "theirs") }
  expect b.is_disabled("Merge")

  b.click("All from here")
  expect b.count(css(".mine input:checked")) == 3 and b.is_disabled("Merge")
  expect b.texts(css("dialog .alert"))
    == ["“Thank the players” is finished in the rehearsal, so the plan has to keep it."]
  b.click("All from the file")
  choose(b, 1, "mine")
  b.click("Merge")
  for pin in [
    "Start the spring festival · Thu 4 Mar, 17:00 · Helsinki",
    "Thank the players · Thu 4 Mar, 18:00 · Finished",
    "Send day-one numbers to the press · Thu 4 Mar, 20:00 · Helsinki",
  ] {
    expect b.is_visible(pin)
  }
}

fn swap(a: BrowserTab, b: BrowserTab) -> ignorable List<List<Text>> {
  (from_a, from_b) = (download(a), download(b))
  [merge_file(a, from_b), merge_file(b, from_a)]
}

test "a tick, its taking back and a new tick each travel, and an older file undoes none of it" {
  set_time_limit(120s)
  finished = "Finished “Lift the review embargo”"
  (a, b) = two_browsers()
  a.click(embargo)
  press(b, ["+15 min", embargo])
  first_from_b = download(b)
  swap(a, b)
  for tab in [a, b] {
    expect tab.texts(css(".clock-bar time")) == ["Thu 4 Mar, 07:35"]
    expect logged(tab, finished) == ["Thu 4 Mar, 07:20 {finished} · Helsinki"]
  }

  untick(a, "Lift the review embargo · Thu 4 Mar, 07:15")
  swap(a, b)
  for tab in [a, b] {
    merge_file(tab, first_from_b)
    expect tab.is_visible(embargo)
  }

  b.click(embargo)
  swap(a, b)
  for tab in [a, b] {
    expect logged(tab, finished) == ["Thu 4 Mar, 07:35 {finished} · Helsinki"]
  }
}

test "an untick leaves a tick that it never knew of, though it's of the same step and minute" {
  set_time_limit(120s)
  (a, b) = two_browsers()
  for tab in [a, b] { tab.click(embargo) }
  untick(a, "Lift the review embargo · Thu 4 Mar, 07:15")
  swap(a, b)
  expect not a.is_visible(embargo) and not b.is_visible(embargo)
}

test "a region stays live for the sake of its released announcement, and both previews say so" {
  set_time_limit(120s)
  (a, b) = two_browsers()
  go_to(a, 12, 20)
  press(a, ["Go live: Open the game in Europe", "Go live anyway"])
  press(a, ["Go live: Open the game in Brazil", "Go live anyway"])
  merge_file(b, download(a))
  untick(a, "Open the game in Brazil · Thu 4 Mar, 11:00")
  b.click("Release: Europe and Brazil, come and play")
  reason = "Brazil stays live because of the release of “Europe and Brazil, come and play”, though its opening was marked as not done."
  expect swap(a, b) == [[reason], [reason]]
  for tab in [a, b] {
    expect tab.texts(css(".region small"))[3] == "Live since 12:20"
    expect logged(tab, "come and play")
      == ["Thu 4 Mar, 12:20 Released “Europe and Brazil, come and play” · Helsinki"]
  }
}

test "a lift and a putting back travel, and leave a hold that they never knew of" {
  set_time_limit(120s)
  is_held_again = each(false, true)
  (a, b) = two_browsers()
  press(a, ["Hold Brazil", "Hold until Fri 5 Mar", "Move to Fri 5 Mar, 11:00: Out now worldwide"])
  merge_file(b, download(a))
  expect b.is_visible("Out now worldwide · Fri 5 Mar, 11:00 · Helsinki")
  press(a, ["Lift hold on Brazil", "Put back: Out now worldwide"])
  if is_held_again { press(b, ["Hold Brazil", "Hold until Mon 8 Mar"]) }
  swap(a, b)
  for tab in [a, b] {
    expect tab.is_visible("Out now worldwide · Thu 4 Mar, 15:00 · Helsinki")
    expect tab.texts(css(".untrue strong")).has("Out now worldwide") == is_held_again
    expect tab.count(css(".on-hold")) == Int(is_held_again)
    expect tab.texts(css(".region small"))[3]
      == if is_held_again { "Held to Mon 8 Mar, 11:00" } else { "Opens 11:00" }
    expect logged(tab, "Held")
      == List.filled(1 + Int(is_held_again), "Thu 4 Mar, 07:20 Held Brazil")
    expect logged(tab, "Lifted") == ["Thu 4 Mar, 07:20 Lifted the hold on Brazil"]
  }
}

test "a lift and a putting back leave the same hold and move, made on another device" {
  set_time_limit(120s)
  delay = ["Hold Brazil", "Hold until Fri 5 Mar", "Move to Fri 5 Mar, 11:00: Out now worldwide"]
  (a, b) = two_browsers()
  for tab in [a, b] { press(tab, delay) }
  press(a, ["Lift hold on Brazil", "Put back: Out now worldwide"])
  merge_file(a, download(b))
  expect a.texts(css(".on-hold strong")) == ["Brazil"]
  expect a.is_visible("Out now worldwide · Fri 5 Mar, 11:00 · Helsinki")
}

test "a region that one copy opened while the other held it is live, and both previews warn" {
  set_time_limit(120s)
  (a, b) = two_browsers()
  press(a, ["Hold Europe", "Hold until Fri 5 Mar"])
  b.click("Go live: Open the game in Europe")
  warning = "Europe was opened in one copy while the other held it. It would be live, and not held."
  expect swap(a, b) == [[warning], [warning]]
  for tab in [a, b] {
    expect tab.texts(css(".region small"))[2] == "Live since 07:20"
    expect tab.count(css(".on-hold")) == 0
    expect tab.is_visible("Check crashes and purchases (Europe) · Thu 4 Mar, 09:00 · Helsinki")
    expect logged(tab, "Held") == ["Thu 4 Mar, 07:20 Held Europe"]
    expect logged(tab, "Europe went live") == ["Thu 4 Mar, 07:20 Europe went live · Seoul"]
  }
}

test "rehearsed work stays out of the real launch, and real work out of a rehearsal" {
  set_time_limit(120s)
  (a, b) = two_browsers()
  end_rehearsal(b)
  choose_file(b, download(a))
  expect b.is_visible(unchanged)
  b.click("Merge")
  expect b.is_visible("Real time") and b.texts(css(".dial .count")) == ["0 of 5"]

  press(b, ["Checklist", "Done: Scale up the servers"])
  (_, rehearsal) = download(a).cut_text(`"rehearsal"`)
  choose_file(a, download(b))
  expect a.texts(css("dialog .real li")) == ["Finished “Scale up the servers” on Mon 1 Mar, 09:00."]
  expect rehearsed(a).is_empty()
  a.click("Merge")
  expect download(a).ends_with(rehearsal else panic("it's rehearsing"))
  end_rehearsal(a)
  a.click("Log")
  expect a.texts(css(".log strong")) == ["Finished “Scale up the servers”"]
}

test "what another tab does while the preview is open is kept" {
  set_time_limit(120s)
  (a, b) = two_browsers()
  a.click(embargo)
  choose_file(b, download(a))
  open_tab("/", browser: "b").click("Go live: Open the game in Europe")
  b.click("Merge")
  expect not b.is_visible(embargo) and b.texts(css(".dial .count")) == ["3 of 5"]
  b.click("Undo")
  expect b.is_visible(embargo) and b.texts(css(".dial .count")) == ["3 of 5"]
}

test "a tab that missed another's work catches up, and merges at the second try" {
  set_time_limit(120s)
  (a, b) = two_browsers()
  a.click(embargo)
  choose_file(b, download(a))
  other = open_tab("/", browser: "other")
  other.click("Go live: Open the game in Europe")
  store(b, stored(other), is_heard: false)
  b.click("Merge")
  expect b.screen().contains("Another tab has just changed the launch")
  b.click("Merge")
  expect not b.is_visible(embargo) and b.texts(css(".dial .count")) == ["3 of 5"]
}

fn rename(tab: BrowserTab, entry: Str, name: Str) {
  press(tab, ["Plan", "Edit {entry}"])
  tab.type("Name", name)
  tab.click("Save")
}

test "a choice has to be made again if another tab edits that entry" {
  set_time_limit(120s)
  (a, b) = two_browsers()
  rename(a, "Moonberry Farm", "Sunberry Farm")
  choose_file(b, download(a))
  b.click("All from the file")
  expect b.is_enabled("Merge")
  rename(open_tab("/", browser: "b"), "Moonberry Farm", "Starberry Farm")
  expect b.texts(css(".version strong")) == ["Starberry Farm", "Sunberry Farm"]
  expect b.count(css("dialog input:checked")) == 0 and b.is_disabled("Merge")
}

// The version before merging wrote this, with Brazil held and "Out now worldwide" moved.
const before_merging: Str = embed "before_merging.json"

test "an older save merges with an older file, and its ticks, holds and moves can be taken back" {
  set_time_limit(120s)
  (a, b) = (open_tab("/"), open_tab("/", browser: "b"))
  store(a, before_merging)
  choose_file(a, before_merging)
  expect a.is_visible(unchanged)
  a.click("Cancel")
  merge_file(b, before_merging)
  expect b.is_visible("Out now worldwide · Fri 5 Mar, 11:00 · Helsinki")
    and not b.is_visible(embargo)

  press(a, ["Lift hold on Brazil", "Put back: Out now worldwide"])
  untick(a, "Lift the review embargo · Thu 4 Mar, 07:15")
  swap(a, b)
  for tab in [a, b] {
    merge_file(tab, before_merging)
    expect tab.is_visible("Out now worldwide · Thu 4 Mar, 15:00 · Helsinki")
    expect tab.is_visible(embargo) and tab.count(css(".on-hold")) == 0
    expect logged(tab, "Held") == List.filled(2, "Thu 4 Mar, 07:20 Held Brazil")
    expect logged(tab, "Handed over").size == 1
  }
}

test "the preview fits a phone" {
  set_time_limit(120s)
  tab = open_tab("/")
  tab.resize(360, 760)
  choose_file(tab, download(tab).replace("harvest", "spring"))
  expect tab.count(css("fieldset")) == 1 and not tab.overflows_horizontally(css("dialog"))
}

const no_rating = "No age rating yet"
const payments = "Payments are failing"

fn hold_brazil(tab: BrowserTab, reason: Str, day: Str = "Fri 5 Mar") {
  tab.click("Hold Brazil")
  tab.type("Reason", reason)
  tab.click("Hold until {day}")
}

test "Needs attention gives the reasons of both copies' holds, and one lift ends them" {
  set_time_limit(120s)
  (reason, shown) =
    each((payments, "{no_rating} · {payments}"), (no_rating, "{no_rating}"), ("", "{no_rating}"))
  (a, b) = two_browsers()
  hold_brazil(b, no_rating)
  a.click("+15 min")
  hold_brazil(a, reason)
  merge_file(a, download(b))
  merge_file(b, download(a))
  for tab in [a, b] {
    expect tab.texts(css(".on-hold p > *"))
      == ["Brazil", "Until Fri 5 Mar, 08:00, local time. {shown}"]
    tab.click("Lift hold on Brazil")
    expect tab.texts(css(".region small"))[3] == "Opens 11:00" and tab.count(css(".on-hold")) == 0
  }
}

test "a new hold starts from the reasons of all that it replaces, and of no other" {
  set_time_limit(120s)
  (a, b) = two_browsers()
  hold_brazil(b, no_rating)
  a.click("+15 min")
  hold_brazil(a, "Store is down")
  hold_brazil(a, payments, day: "Mon 8 Mar")
  merge_file(a, download(b))
  both = "{no_rating} · {payments}"
  expect a.texts(css(".on-hold .why")) == ["Until Mon 8 Mar, 08:00, local time. {both}"]
  a.click("Hold Brazil")
  expect a.value("Reason") == both
  a.click("Hold until Tue 9 Mar")
  expect a.texts(css(".on-hold .why")) == ["Until Tue 9 Mar, 08:00, local time. {both}"]
}

const ends_yours = "Replace would end your rehearsal, since the file has none."

test "in real time, Replace takes only the file's real launch, and later work is real" {
  set_time_limit(120s)
  (a, b) = two_browsers()
  rename(a, "Moonberry Farm", "Sunberry Farm")
  end_rehearsal(b)
  choose_file(b, download(a))
  expect b.is_visible("The file's rehearsal is ignored, since you aren't rehearsing.")
  expect not b.is_visible(ends_yours)
  press(b, ["Replace", "Log"])
  expect b.is_visible("Real time") and b.texts(css("h1")) == ["Sunberry Farm"]
  expect b.count(css(".log li")) == 0
  press(b, ["Control room", "Done: Scale up the servers", "Rehearse"])
  end_rehearsal(b)
  expect log(b) == ["Mon 1 Mar, 09:00 Finished “Scale up the servers”"]
}

test "in a rehearsal, Replace takes the file's, or says that it ends this one" {
  set_time_limit(120s)
  (a, b) = (open_tab("/"), open_tab("/", browser: "b"))
  a.click(embargo)
  rehearsing = download(a)
  choose_file(b, rehearsing)
  expect not b.is_visible(ends_yours)
  b.click("Replace")
  expect b.is_visible("Rehearsal") and download(b) == rehearsing

  end_rehearsal(a)
  choose_file(b, download(a))
  expect b.is_visible(ends_yours)
  b.click("Replace")
  expect b.is_visible("Real time")
  b.click("Undo")
  expect b.is_visible("Rehearsal") and download(b) == rehearsing
}

test "a later clock is all that one preview lists, and the other says that nothing would change" {
  set_time_limit(120s)
  (a, b) = two_browsers()
  a.click("+1 hour")
  choose_file(b, download(a))
  expect rehearsed(b) == ["The clock would go on to Thu 4 Mar, 08:20."]
  b.click("Merge")
  expect b.texts(css(".clock-bar time")) == ["Thu 4 Mar, 08:20"]
  choose_file(a, download(b))
  expect a.is_visible(unchanged)
}

test "a merge waits for each choice, and is refused if two studios would share a name" {
  set_time_limit(120s)
  (a, b) = two_browsers()
  rename(a, "Seoul", "Hub")
  rename(b, "Helsinki", "hub")
  choose_file(a, download(b))
  expect a.is_visible(
    "Merge waits for your choice on 2 entries, which may alter what would change."
  )
  choose(a, 1, "mine")
  choose(a, 2, "theirs")
  expect a.texts(css("dialog .alert")) == ["Two studios would be called Hub."]
  expect a.is_disabled("Merge")
}

test "a merge is refused if an announcement names a region that the chosen plan leaves out" {
  set_time_limit(120s)
  (a, b) = two_browsers()
  press(a, ["Plan", "Edit Out now worldwide", role(:checkbox, "North America"), "Save"])
  press(a, ["Edit North America", "Remove"])
  choose_file(a, download(b))
  choose(a, 1, "mine")
  choose(a, 2, "theirs")
  expect a.texts(css("dialog .alert"))
    == ["“Out now worldwide” names a region that the chosen plan leaves out."]
  expect a.is_disabled("Merge")
}

test "a hold with no reason adds none to the other copy's, and is in the Log all the same" {
  set_time_limit(120s)
  (a, b) = two_browsers()
  hold_brazil(b, no_rating)
  a.click("+15 min")
  hold_brazil(a, "")
  merge_file(a, download(b))
  expect a.texts(css(".on-hold .why")) == ["Until Fri 5 Mar, 08:00, local time. {no_rating}"]
  expect logged(a, "Held")
    == ["Thu 4 Mar, 07:35 Held Brazil", "Thu 4 Mar, 07:20 Held Brazil {no_rating}"]
  a.click("Hold Brazil")
  expect a.value("Reason") == no_rating
}

test "Put back cancels both copies' moves, and the same file doesn't bring one back" {
  set_time_limit(120s)
  (a, b) = two_browsers()
  press(b, ["Hold Brazil", "Hold until Fri 5 Mar", "Move to Fri 5 Mar, 11:00: Out now worldwide"])
  press(a, ["Hold Brazil", "Hold until Fri 5 Mar", "Hold Brazil", "Hold until Mon 8 Mar"])
  a.click("Move to Mon 8 Mar, 11:00: Out now worldwide")
  from_b = download(b)
  merge_file(a, from_b)
  a.click("Lift hold on Brazil")
  expect a.texts(css(".postponed p > *"))
    == ["Out now worldwide", "It would now be true at its first time, Thu 4 Mar, 15:00."]
  a.click("Put back: Out now worldwide")
  merge_file(a, from_b)
  expect a.is_visible("Out now worldwide · Thu 4 Mar, 15:00 · Helsinki")
  a.click("Plan")
  expect a.texts(css(".entry[aria-label='Edit Out now worldwide'] small"))
    == ["Thu 4 Mar, 15:00 · Community · Announces Japan, India, Europe, Brazil and North America"]
}
