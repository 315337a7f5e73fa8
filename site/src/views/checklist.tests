import test_tabs { BrowserTab, becomes_true, css, open_tab }
import ../driving { launch_day, opened_on, press, stored }
import ../rules/example
import ../rules/launch { Launch }
import ../rules/region { Region }
import ../rules/session { Session }

with test_tabs

fn moments(tab: BrowserTab) -> List<Text?> {
  List.filled_by(
    27,
    n => tab.attribute(css("tbody > :nth-child({n + 1} of :has(time)) time"), "datetime"),
  )
}

test "a new time zone changes how the checklist reads, and not its moments or its order" {
  tab = open_tab("/")
  tab.resize(1300, 2000)
  tab.click("Done: Lift the review embargo")
  tab.click("Checklist")
  expect tab.texts(css(".checklist h2")) == ["10 of 27 steps done"]
  rows = css(".checklist .step, .checklist .where, .checklist .standing")
  (order, instants, saved) = (tab.texts(rows), moments(tab), stored(tab))
  expect order.size == 3 * 27 and instants[2] == "2027-03-03T23:00Z" and saved is not none

  for (zone, japan_opens) in [
    ("India (UTC+5:30)", "Thu 4 Mar, 04:30"), ("Montréal (UTC−5)", "Wed 3 Mar, 18:00"),
  ] {
    tab.type("Show times in", zone)
    expect tab.texts(css("tbody time"))[2] == japan_opens
    expect tab.texts(rows) == order and moments(tab) == instants
    expect stored(tab) == saved
  }
}

test "a step's details give its moment on each studio's clock" {
  tab = open_tab("/")
  tab.click("Start the harvest festival · Thu 4 Mar, 17:00 · Montréal")
  expect tab.texts(css(".clocks dd"))
    == ["Fri 5 Mar, 02:00", "Thu 4 Mar, 19:00", "Thu 4 Mar, 12:00"]
  expect tab.texts(css(".verdict")) == ["Montréal owns this. It needs Servers."]
}

test "a tick can be taken back, unless a released announcement depends on it" {
  tab = open_tab("/")
  tab.click("Checklist")
  tab.click("Open the game in Japan")
  tab.click("Mark as not done")
  expect tab.has_text(css(".toast"), "A released announcement says that this region is live.")
  expect tab.texts(css(".verdict")) == ["Done by Seoul on Wed 3 Mar, 23:00 (UTC)."]
  tab.click("Close")
  tab.click("Scale up the servers")
  tab.click("Mark as not done")
  expect tab.texts(css(".verdict")) == ["Seoul owns this. It needs Servers."]
}

test "a button in a searched list finishes its own row's step" {
  tab = open_tab("/")
  tab.click("Checklist")
  tab.type(css(".checklist input[type=search]"), "lunchtime brazil")
  expect becomes_true(2s, () => tab.texts(css(".checklist .where")) == ["12:30 in Brazil"])
  tab.click("Done: Send the lunchtime push (Brazil)")
  expect tab.texts(css(".checklist .standing")) == ["Finished"]
}

test "a launch of 30 regions and 20 local steps works" {
  var large = example.plan(launch_day)
  for n in 0..25 {
    large.regions["{n}"] = Region {
      ..large.regions["japan"],
      name: "Region {n}",
      offset: 60 * (n - 12),
    }
  }

  for n in 0..17 { large.local_steps["{n}"] = large.local_steps["smoke"] }
  tab = opened_on(Session { real: Launch(large) })
  tab.click("Done: Send day-one numbers to the press")
  tab.click("Checklist")
  expect tab.texts(css(".checklist h2")) == ["1 of 637 steps done"]
}

test "Enter finishes the step that has the focus, after another tab's hold reorders the list" {
  set_time_limit(120s)
  (tab, other) = (open_tab("/"), open_tab("/"))
  tab.resize(1300, 2000)
  tab.click("Checklist")
  tab.focus("Done: Send the lunchtime push (India)")
  press(other, ["Hold Europe", "Hold until Fri 5 Mar", "+15 min", "Log"])
  tab.press("enter")
  expect other.texts(css(".log strong"))[0] == "Finished “Send the lunchtime push (India)”"
}

test "the focus stays with its step on every screen, as steps move later and back again" {
  set_time_limit(120s)
  (tab, other) = (open_tab("/"), open_tab("/"))
  tab.resize(1300, 2000)
  tab.click(each("Show 7 more", "Checklist"))
  for button in ["Done: Lift the review embargo", "Done: Send the lunchtime push (Brazil)"] {
    tab.focus(button)
    for change in ["Hold Europe", "Hold until Fri 5 Mar", "Lift hold on Europe"] {
      other.click(change)
      expect tab.is_focused(button)
    }
  }
}
