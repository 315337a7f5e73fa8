import test_tabs { BrowserTab, css, open_tab }

with test_tabs

fn moments(tab: BrowserTab) -> List<Text?> {
  List.filled_by(
    27,
    n => tab.attribute(css("tbody > :nth-child({n + 1} of :has(time)) time"), "datetime"),
  )
}

test "a new time zone changes how the checklist reads, and not its moments or its order" {
  tab = open_tab("/")
  tab.resize(1300, 2000)
  tab.click("Done: Lift the review embargo")
  tab.click("Checklist")
  expect tab.texts(css(".checklist h2")) == ["10 of 27 steps done"]
  rows = css(".checklist .step, .checklist .where, .checklist .standing")
  (order, instants, saved) = (tab.texts(rows), moments(tab), tab.stored(:unsent, "launch"))
  expect order.size == 3 * 27 and instants[2] == "2027-03-03T23:00Z" and saved is not none

  for (zone, japan_opens) in [
    ("India (UTC+5:30)", "Thu 4 Mar, 04:30"), ("Montréal (UTC−5)", "Wed 3 Mar, 18:00"),
  ] {
    tab.type("Show times in", zone)
    expect tab.texts(css("tbody time"))[2] == japan_opens
    expect tab.texts(rows) == order and moments(tab) == instants
    expect tab.stored(:unsent, "launch") == saved
  }
}

test "a step's details give its moment on each studio's clock" {
  tab = open_tab("/")
  tab.click("Start the harvest festival · Thu 4 Mar, 17:00 · Montréal")
  expect tab.texts(css(".clocks dd"))
    == ["Fri 5 Mar, 02:00", "Thu 4 Mar, 19:00", "Thu 4 Mar, 12:00"]
  expect tab.texts(css(".verdict")) == ["Montréal owns this. It needs Servers."]
}

test "a tick can be taken back, unless a released announcement depends on it" {
  tab = open_tab("/")
  tab.click("Checklist")
  tab.click("Open the game in Japan")
  tab.click("Mark as not done")
  expect tab.has_text(css(".toast"), "A released announcement says that this region is live.")
  expect tab.texts(css(".verdict")) == ["Done by Seoul on Wed 3 Mar, 23:00 (UTC)."]
  tab.click("Close")
  tab.click("Scale up the servers")
  tab.click("Mark as not done")
  expect tab.texts(css(".verdict")) == ["Seoul owns this. It needs Servers."]
}
