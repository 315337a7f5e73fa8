import test_tabs { BrowserTab, css, open_tab }
import ../driving { go_to, press }

with test_tabs

fn with_brazil_held() -> BrowserTab {
  tab = open_tab("/")
  tab.click("Hold Brazil")
  tab.type("Reason", "Payments fail.")
  tab.click("Hold until Fri 5 Mar")
  tab
}

test "a hold is previewed, and canceling it changes nothing" {
  tab = open_tab("/")
  expect not tab.is_visible("Hold Japan")
  tab.click("Hold North America")
  expect tab.texts(css(".moves time"))
    == ["07:00", "08:00", "10:00", "12:30"].map(time => "Fri 5 Mar, {time}")
  expect tab.texts(css(".moves .standing")) == ["Helsinki", "Helsinki", "Montréal", "Montréal"]
  expect tab.texts(css(".becoming-untrue li")) == ["Out now worldwide"]
  tab.click("Cancel")
  expect tab.count(css(".on-hold, .untrue")) == 0 and tab.is_disabled("Undo")
}

test "a hold flags the announcements that name its region" {
  tab = with_brazil_held()
  expect tab.texts(css(".on-hold .why")) == ["Until Fri 5 Mar, 08:00, local time. Payments fail."]
  expect tab.texts(css(".region small"))[3..] == ["Held to Fri 5 Mar, 11:00", "Opens 14:00"]
  expect tab.texts(css(".untrue strong"))
    == ["Europe and Brazil, come and play", "Out now worldwide"]
  expect tab.texts(css(".untrue .why"))[1] == "It's set for 15:00, before the game opens in Brazil."
  expect tab.count(css(".pin.flagged")) == 2
}

test "a moved announcement is flagged again by a second hold, which skips the weekend" {
  tab = with_brazil_held()
  tab.click("Move to Fri 5 Mar, 11:00: Out now worldwide")
  expect tab.count(css(".untrue")) == 1 and tab.count(css(".postponed")) == 0
  tab.click("Hold Brazil")
  tab.click("Hold until Mon 8 Mar")
  expect tab.is_visible("Move to Mon 8 Mar, 11:00: Out now worldwide")
}

test "lifting a hold clears its flags, and offers to put back what was moved" {
  tab = with_brazil_held()
  tab.click("Move to Fri 5 Mar, 11:00: Out now worldwide")
  tab.click("Lift hold on Brazil")
  expect tab.count(css(".on-hold, .untrue")) == 0
  tab.click("Put back: Out now worldwide")
  expect tab.is_visible("Out now worldwide · Thu 4 Mar, 15:00 · Helsinki")
}

test "a region that goes live in another tab can't be held from a dialog that was left open" {
  tab = open_tab("/")
  tab.click("Hold Europe")
  expect tab.is_visible("Hold until Fri 5 Mar")
  open_tab("/").click("Go live: Open the game in Europe")
  expect not tab.is_visible("Hold until Fri 5 Mar")
}

test "a form that was left open gains the reason of a hold that it would now replace" {
  tab = open_tab("/")
  tab.click("Hold Brazil")
  tab.type("Reason", "Store is down")
  _ = with_brazil_held()
  expect tab.value("Reason") == "Store is down · Payments fail."
  tab.click("Hold until Mon 8 Mar")
  expect tab.has_text(css(".on-hold .why"), "Store is down · Payments fail.")
}

test "a time that's entered in the plan overrides a move" {
  tab = with_brazil_held()
  press(tab, ["Move to Fri 5 Mar, 11:00: Out now worldwide", "Plan", "Edit Out now worldwide"])
  tab.type("Date", "2027-03-06")
  press(tab, ["Save", "Control room"])
  expect tab.is_visible("Out now worldwide · Sat 6 Mar, 15:00 · Helsinki")
}

test "a hold and a move outlast another region's lift, and an edit to the announcement's words" {
  tab = with_brazil_held()
  press(tab, [
    "Move to Fri 5 Mar, 11:00: Out now worldwide",
    "Hold Europe",
    "Hold until Fri 5 Mar",
    "Lift hold on Europe",
    "Plan",
    "Edit Out now worldwide",
  ])

  tab.type("What has to be done or announced", "Out now")
  press(tab, ["Save", "Control room"])
  expect tab.texts(css(".on-hold strong")) == ["Brazil"]
  expect tab.is_visible("Out now · Fri 5 Mar, 11:00 · Helsinki")
}

test "rewording for a rehearsed hold says that it changes the real announcement" {
  tab = with_brazil_held()
  tab.click("Reword: Out now worldwide")
  expect tab.has_text(css("dialog"), "This changes the real launch too")
}

fn brazil_status(tab: BrowserTab) -> Text { tab.texts(css(".region small"))[3] }

test "a hold that's lifted at night waits for the next suitable morning" {
  tab = with_brazil_held()
  press(tab, ["Hold Brazil", "Hold until Mon 8 Mar"])
  go_to(tab, 2 * 24 + 6, 20)
  tab.click("Lift hold on Brazil")
  expect brazil_status(tab) == "Opens Mon 8 Mar, 11:00" and tab.count(css(".on-hold")) == 0
  expect tab.texts(css(".untrue strong")).has("Out now worldwide")
  expect tab.is_visible("Send the lunchtime push (Brazil) · Mon 8 Mar, 15:30 · Helsinki")
  tab.click("Open the game in Brazil · Mon 8 Mar, 11:00 · Helsinki")
  expect tab.is_disabled(css("dialog button", text: "Go live"))
  press(tab, ["Close", "Log"])
  expect tab.texts(css(".log time, .log strong"))[..2]
    == ["Sat 6 Mar, 06:20", "Lifted the hold on Brazil"]
}

test "a lift keeps a morning until four hours after its breakfast" {
  (hours, minutes, status, opening) = each(
    (14, 59, "Ready to open", "Thu 4 Mar, 11:00"),
    (15, 0, "Opens Fri 5 Mar, 11:00", "Fri 5 Mar, 11:00"),
  )
  tab = with_brazil_held()
  go_to(tab, hours, minutes)
  tab.click("Lift hold on Brazil")
  expect brazil_status(tab) == status
  expect tab.is_visible("Open the game in Brazil · {opening} · Helsinki")
}

test "a new launch day doesn't take a region back to a morning that was over at its lift" {
  tab = with_brazil_held()
  press(tab, ["Lift hold on Brazil", "Plan", "Edit Moonberry Farm"])
  tab.type("Launch day", "2027-03-03")
  press(tab, ["Save", "Control room"])
  expect tab.is_visible("Open the game in Brazil · Thu 4 Mar, 11:00 · Helsinki")
  expect tab.is_visible("Open the game in North America · Wed 3 Mar, 14:00 · Seoul")
}
