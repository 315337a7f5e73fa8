import test_tabs { BrowserTab, css, open_tab, role }
import ../driving { end_rehearsal, log, logged, on_launch_day, opened_on, press, today, untick }
import ../rules/example
import ../rules/plan { JobId }
import ../rules/session { Session }

with test_tabs

fn editing(button: Str) -> BrowserTab {
  tab = open_tab("/")
  tab.click("Plan")
  tab.click(button)
  tab
}

fn complaint_after(tab: BrowserTab, button: Str) -> List<Text> {
  tab.click(button)
  tab.texts(css("form .alert"))
}

test "giving a studio a skill, however it's spelled, covers a step" {
  tab = editing("Edit Montréal")
  tab.type("Skills", "press,")
  tab.click("Save")
  expect tab.is_visible("08:00–16:30, UTC−5 · Servers, QA, Community, Press")
  tab.click("Control room")
  expect tab.count(css(".uncovered")) == 0 and tab.count(css(".pin.studio-2")) == 4
}

test "a shift may run past midnight, but can't be empty" {
  tab = editing("Edit Helsinki")
  tab.type("Shift ends", "09:00")
  expect complaint_after(tab, "Save") == ["A shift can't start and end at the same time."]
  tab.type("Shift ends", "01:00")
  tab.click("Save")
  tab.click("Control room")
  expect tab.is_visible("On shift until 01:00") and tab.count(css(".uncovered")) == 0
}

test "a new region gets every local step, on its first suitable morning" {
  tab = editing("Add region")
  tab.type("Name", "Nepal")
  tab.type("Clock offset", "UTC+5:45")
  tab.click("Thu")
  tab.click("Save")
  tab.click("Control room")
  expect tab.is_visible("Open the game in Nepal · Fri 5 Mar, 02:15 · Seoul")
  expect tab.count(css(".pin")) == 31
}

test "a region's own hour and skill decide who opens it, and last through a second save" {
  tab = editing("Edit Brazil")
  tab.type("Opens at, local time", "13:00")
  tab.click("Thu")
  tab.type("Skill to open it", "press")
  press(tab, ["Save", "Edit Brazil", "Save", "Control room"])
  expect tab.is_visible("Open the game in Brazil · Fri 5 Mar, 16:00 · Uncovered")
  expect tab.texts(css(".uncovered strong"))
    == ["Send day-one numbers to the press", "Open the game in Brazil"]
}

test "a half-filled region isn't saved, and isn't there the next time" {
  tab = editing("Add region")
  expect complaint_after(tab, "Save") == ["Enter a name."]
  tab.type("Name", " japan")
  expect complaint_after(tab, "Save") == ["That name is taken."]
  tab.type("Name", "Nepal")
  for day in ["Mon", "Tue", "Wed", "Thu", "Fri"] { tab.click(day) }
  expect complaint_after(tab, "Save") == ["Choose at least one morning."]
  tab.click("Cancel")
  expect tab.is_disabled("Undo")
  tab.click("Add region")
  expect tab.value("Name") == ""
}

test "a region can't be removed while it's live, has a finished step or is named" {
  tab = open_tab("/")
  tab.click("Plan")
  for region in ["Japan", "Europe"] {
    tab.click("Edit {region}")
    expect complaint_after(tab, "Remove") == [
      "This region has a step that's finished only in this rehearsal. Mark it as not done first.",
    ]
    tab.click("Cancel")
  }

  tab.click("Edit Brazil")
  expect complaint_after(tab, "Remove")
    == ["An announcement still names this region. Reword or remove it first."]
}

test "a local step happens at the same local time in every region" {
  tab = editing("Add local step")
  tab.type("What has to be done", "Warm the cache")
  tab.type("Day", "1 day before")
  tab.type("Local time", "23:00")
  expect complaint_after(tab, "Save") == ["Enter a skill."]
  tab.type("Skill", "Network")
  tab.click("Save")
  tab.click("Control room")
  expect tab.is_visible("Warm the cache (India) · Wed 3 Mar, 17:30 · Uncovered")
  expect tab.is_visible("Warm the cache (Brazil) · Thu 4 Mar, 02:00 · Uncovered")
  expect tab.texts(css(".uncovered .why"))[..5] == List.filled(5, "No studio does Network.")
}

test "an announcement is entered in the zone that's shown, and flagged if it's too soon" {
  tab = open_tab("/")
  tab.type("Show times in", "Seoul (UTC+9)")
  tab.click("Plan")
  tab.click("Add simultaneous step")
  tab.type("What has to be done or announced", "Olá, Brasil")
  tab.type("Time in UTC+9", "19:59")
  tab.click(role(:checkbox, "Brazil"))
  tab.type("Skill", "community")
  open_tab("/").type("Show times in", "Universal time (UTC)")
  tab.click("Save")
  tab.click("Control room")
  expect tab.is_visible("Olá, Brasil · Thu 4 Mar, 10:59 · Helsinki")
  expect tab.texts(css(".untrue strong")) == ["Olá, Brasil"]
}

test "saving a step from another zone doesn't move it" {
  tab = open_tab("/")
  tab.type("Show times in", "Seoul (UTC+9)")
  tab.click("Plan")
  expect tab.is_visible("Fri 5 Mar, 02:00 · Servers")
  tab.click("Edit Start the harvest festival")
  expect tab.value("Date") == "2027-03-05" and tab.value("Time in UTC+9") == "02:00"
  tab.click("Save")
  expect not tab.is_visible("Save") and tab.is_disabled("Undo")
}

test "an untrue announcement can be reworded, but a released one can't name more" {
  tab = open_tab("/")
  tab.click("Hold Brazil")
  tab.click("Hold until Fri 5 Mar")
  tab.click("Reword: Europe and Brazil, come and play")
  tab.type("What has to be done or announced", "Europe, come and play")
  tab.click(role(:checkbox, "Brazil"))
  tab.click("Save")
  expect tab.texts(css(".untrue strong")) == ["Out now worldwide"]

  tab.click("Plan")
  tab.click("Edit Now live in Japan and India")
  tab.click(role(:checkbox, "Brazil"))
  expect complaint_after(tab, "Save")
    == ["This step is done, so the regions that it names can't change."]

  // Ticking the same regions in another order is no change.
  for name in ["Brazil", "Japan", "Japan"] { tab.click(role(:checkbox, name)) }
  expect complaint_after(tab, "Save").is_empty()
}

test "a new launch day takes the simultaneous steps with it" {
  tab = editing("Edit Moonberry Farm")
  tab.type("Launch day", "0027-03-09")
  tab.click("Save")
  expect tab.count(css("input:invalid")) == 1 and tab.is_disabled("Undo")
  tab.type("Launch day", "1927-03-09")
  expect complaint_after(tab, "Save") == ["Enter a date in the years 2000 to 2999."]
  tab.type("Launch day", "2027-03-09")
  tab.click("Save")
  tab.click("Control room")
  expect tab.is_visible("Out now worldwide · Tue 9 Mar, 15:00 · Helsinki")
  expect tab.is_visible("Opens Tue 9 Mar, 14:00")
}

test "a removed local step goes from every region" {
  tab = open_tab("/")
  untick(tab, japan_push)
  press(tab, ["Plan", "Edit Send the lunchtime push", "Remove", "Checklist"])
  expect tab.is_visible("8 of 22 steps done")
}

test "a form that was left open doesn't take back a region that another tab has announced" {
  (tab, other) = (editing("Edit Out now worldwide"), editing("Add region"))
  other.type("Name", "Nepal")
  press(other, ["Save", "Edit Out now worldwide", role(:checkbox, "Nepal"), "Save"])
  tab.type("What has to be done or announced", "Out now")
  tab.click("Save")
  expect other.has_text(css(".plan"), "Brazil, North America and Nepal")
}

// An entry of each kind, one of its fields, and a new value for that.
const edits: List<(Text, Text, Text)> = [
  ("Edit Moonberry Farm", "Launch day", "2027-03-09"),
  ("Edit Helsinki", "Shift ends", "19:00"),
  ("Edit Brazil", "Opens at, local time", "09:00"),
  ("Edit Send the lunchtime push", "Local time", "13:00"),
  ("Edit Start the harvest festival", "Time in UTC", "18:00"),
]

test "a form is saved unless another tab has changed its own entry, and never erases that change" {
  set_time_limit(120s)
  n = each(0..edits.size)
  is_same_entry = each(true, false)
  (entry, field, value) = edits[n]
  tab = editing(if is_same_entry { entry } else { edits[(n + 2) % edits.size].0 })
  other = editing(entry)
  other.type(field, value)
  other.click("Save")
  theirs = other.texts(css(".entry"))
  expect complaint_after(tab, "Save").size == Int(is_same_entry)
  expect other.texts(css(".entry")) == theirs
}

test "a form doesn't bring back an entry that another tab removed, or remove one that it changed" {
  set_time_limit(120s)
  (entry, field, value) = edits[each(3, 4)]
  (first, second) = each(("Remove", "Save"), ("Save", "Remove"))
  untick(open_tab("/"), japan_push)
  (tab, other) = (editing(entry), editing(entry))
  other.type(field, value)
  other.click(first)
  theirs = other.texts(css(".entry"))
  expect complaint_after(tab, second)
    == ["Another tab has changed this since you opened it. Cancel, and see how it stands now."]
  expect other.texts(css(".entry")) == theirs
}

test "every form says that it changes the real launch, for as long as there's a rehearsal" {
  set_time_limit(120s)
  (tab, other) = (editing(edits[each(0..edits.size)].0), open_tab("/"))
  notice = "This changes the real launch too, and stays when the rehearsal ends."
  expect tab.is_visible(notice)
  end_rehearsal(other)
  expect tab.is_visible("Save") and not tab.is_visible(notice)
}

const asia = "Now live in Japan and India"
const japan_push = "Send the lunchtime push (Japan) · Thu 4 Mar, 03:30"

test "a released announcement can't be removed or retitled until it's marked as not done" {
  tab = open_tab("/")
  before = log(tab)
  press(tab, ["Plan", "Edit {asia}"])
  refusal = "This announcement has been released only in this rehearsal. Mark it as not done first."
  expect complaint_after(tab, "Remove")
    == ["This step is finished only in this rehearsal. Mark it as not done first."]
  tab.type("What has to be done or announced", "Now live in Brazil")
  expect complaint_after(tab, "Save") == [refusal]
  tab.click("Cancel")
  expect log(tab) == before

  untick(tab, "Open the game in Japan · Wed 3 Mar, 23:00")
  expect tab.has_text(css(".toast"), "A released announcement says that this region is live.")
  expect log(tab) == before

  untick(tab, "{asia} · Thu 4 Mar, 03:00")
  press(tab, ["Plan", "Edit {asia}"])
  expect complaint_after(tab, "Remove").is_empty() and not tab.is_visible(asia)
}

test "a step that's finished anywhere can be retitled but not removed, and an open one can go" {
  tab = editing("Edit Smoke-test the store build")
  expect complaint_after(tab, "Remove")
    == ["This step is finished only in this rehearsal. Mark it as not done first."]
  tab.type("What has to be done", "Try the build")
  press(tab, ["Save", "Edit Scale up the servers"])
  tab.type("What has to be done or announced", "Add servers")
  press(tab, ["Save", "Edit Start the harvest festival", "Remove"])
  expect not tab.is_visible("Start the harvest festival")
  expect logged(tab, "Try the build").size == 3 and logged(tab, "Add servers").size == 1
}

test "a real tick blocks a removal, even once a rehearsal has taken it back" {
  tab = open_tab("/")
  end_rehearsal(tab)
  press(tab, ["Done: Scale up the servers", "Plan", "Edit Scale up the servers"])
  expect complaint_after(tab, "Remove") == ["This step is finished. Mark it as not done first."]
  press(tab, ["Cancel", "Rehearse", "Edit Scale up the servers"])
  refusal = "This step is finished in the real launch. Mark it as not done first, in real time."
  expect complaint_after(tab, "Remove") == [refusal]
  tab.click("Cancel")
  untick(tab, "Scale up the servers · Wed 3 Mar, 22:00")
  press(tab, ["Plan", "Edit Scale up the servers"])
  expect complaint_after(tab, "Remove") == [refusal]
}

fn listed_as(tab: BrowserTab, title: Str) -> Text {
  tab.texts(css(".entry[aria-label='Edit {title}'] small"))[0]
}

test "a new launch day doesn't give a finished step a new time" {
  tab = editing("Edit Moonberry Farm")
  tab.type("Launch day", "2027-03-09")
  tab.click("Save")
  expect listed_as(tab, asia)
    == "Finished · Thu 4 Mar, 03:00 · Community · Announces Japan and India"
  expect listed_as(tab, "Out now worldwide").starts_with("Tue 9 Mar, 15:00 · Community")
}

// An entry, one of its fields, and a new value that would move a step if it were still open.
const retimings: List<(Text, Text, Text)> = [
  ("Edit Moonberry Farm", "Launch day", "2027-03-09"),
  ("Edit Moonberry Farm", "Launch day", "2027-03-01"),
  ("Edit {asia}", "Time in UTC+9", "23:45"),
  ("Edit Scale up the servers", "Date", "2027-03-20"),
  ("Edit Start the harvest festival", "Date", "2027-03-02"),
]

// The example, once a step has been finished early, and an announcement moved and then released.
fn finished_out_of_turn() -> Session {
  var saved = example.rehearsal(today)
  (thursday, friday) = (on_launch_day(7, 20), on_launch_day(24 + 11, 30))
  edit run = saved.current()
  for job in [JobId.world("festival"), :opening("europe")] { run.finish(job, thursday) }
  run.hold("brazil", "", thursday)
  run.move("atlantic", thursday)
  for job in [JobId.opening("brazil"), :world("atlantic")] { run.finish(job, friday) }
  saved
}

test "Plan and Checklist agree on every simultaneous step, whichever time is edited" {
  set_time_limit(120s)
  (entry, field, value) = retimings[each(0..retimings.size)]
  tab = opened_on(finished_out_of_turn())
  tab.resize(1300, 2000)
  tab.type("Show times in", "Seoul (UTC+9)")
  press(tab, ["Plan", entry])
  tab.type(field, value)
  tab.click("Save")
  part = "[aria-label='Simultaneous steps']"
  titles = tab.texts(css("{part} .entry strong"))
  lines = tab.texts(css("{part} .entry small"))

  tab.click("Checklist")
  steps = tab.texts(css(".checklist .step"))
  (moments, standings) = (tab.texts(css("tbody time")), tab.texts(css(".checklist .standing")))
  expect titles.size == 7 and titles == steps.filter(title => titles.has(title))
  for n, title in titles {
    row = steps.find(title) else panic("it's listed")
    state = if standings[row] == "Finished" { "Finished · " } else { "" }
    expect lines[n].starts_with("{state}{moments[row]} · ")
  }
}
