import test_tabs { css, open_tab }
import ../driving { press }

with test_tabs

test "the log tells what happened, newest first, and outlasts a step's removal" {
  tab = open_tab("/")
  tab.click("Hold Brazil")
  tab.type("Reason", "Payments")
  tab.click("Hold until Fri 5 Mar")
  tab.click("+15 min")
  tab.click("Go live: Open the game in Europe")
  tab.click("Start handover from Seoul")
  tab.click("Continue")
  tab.type("Message", "Good luck")
  press(tab, [
    "Hand over",
    "Send the lunchtime push (Japan) · Thu 4 Mar, 03:30 · Finished",
    "Mark as not done",
    "Close",
    "Plan",
    "Edit Send the lunchtime push",
    "Remove",
    "Log",
  ])

  expect tab.texts(css(".log strong"))[..5] == [
    "Handed over",
    "Europe went live",
    "Held Brazil",
    "Finished “Smoke-test the store build (Europe)”",
    "Released “Now live in Japan and India”",
  ]
  expect tab.texts(css(".log time"))[1..3] == ["Thu 4 Mar, 07:35", "Thu 4 Mar, 07:20"]
  expect tab.texts(css(".log p"))
    == ["Good luck", "Check crashes and purchases (India) → Helsinki", "Payments"]
}

test "a hold and its reason stay in the log after a second hold, and after a lift" {
  tab = open_tab("/")
  for (reason, day) in [("Payments", "Fri 5 Mar"), ("Age rating", "Mon 8 Mar")] {
    tab.click("Hold Brazil")
    tab.type("Reason", reason)
    press(tab, ["Hold until {day}", "+15 min"])
  }

  press(tab, ["Lift hold on Brazil", "Log"])
  expect tab.texts(css(".log p")) == ["Age rating", "Payments"]
  expect tab.texts(css(".log strong"))[..3]
    == ["Lifted the hold on Brazil", "Held Brazil", "Held Brazil"]
  expect tab.texts(css(".log time"))[..3]
    == ["07:50", "07:35", "07:20"].map(at => "Thu 4 Mar, {at}")
}
