import test_tabs { css, open_tab }

with test_tabs

test "the log tells what happened, newest first, and outlasts a step's removal" {
  tab = open_tab("/")
  tab.click("Hold Brazil")
  tab.type("Reason", "Payments")
  tab.click("Hold until Fri 5 Mar")
  tab.click("+15 min")
  tab.click("Go live: Open the game in Europe")
  tab.click("Start handover from Seoul")
  tab.click("Continue")
  tab.type("Message", "Good luck")
  for button in ["Hand over", "Plan", "Edit Send the lunchtime push", "Remove", "Log"] {
    tab.click(button)
  }

  expect tab.texts(css(".log strong"))[..5] == [
    "Handed over",
    "Europe went live",
    "Held Brazil",
    "Finished “Smoke-test the store build (Europe)”",
    "Released “Now live in Japan and India”",
  ]
  expect tab.texts(css(".log time"))[1..3] == ["Thu 4 Mar, 07:35", "Thu 4 Mar, 07:20"]
  expect tab.texts(css(".log p"))
    == ["Good luck", "Check crashes and purchases (India) → Helsinki", "Payments"]
}
