// In tests the example opens at 07:20 UTC on Thursday 4 March 2027.
import test_tabs { css, open_tab }

with test_tabs

test "each studio sees its own clock, and what's now and next in that time" {
  tab = open_tab("/")
  expect tab.texts(css(".wall-clock")) == ["16:20", "09:20", "02:20"]
  expect tab.texts(css(".desk .shift"))
    == ["On shift until 17:00", "On shift until 18:00", "Back at 08:00, in 5 h 40 min"]
  expect tab.texts(css(".studio-0 .now .title"))
    == ["Check crashes and purchases", "Open the game in Europe", "Send the lunchtime push"]
  expect tab.texts(css(".studio-0 .now time")) == ["13:30", "16:00", "16:00"]
  expect tab.texts(css(".studio-0 .now .where"))
    == ["10:00 in India", "08:00 in Europe", "12:30 in India"]
  expect tab.texts(css(".studio-1 .countdown"))
    == ["5 min late", "in 1 h 40 min", "in 2 h 40 min", "in 3 h 40 min"]
  expect tab.texts(css(".studio-2 .next time")) == ["11:00", "12:00", "13:30"]
}

test "each of the 18 open steps is on one desk, or is shown as uncovered" {
  tab = open_tab("/")
  tab.click("Show 7 more")
  expect [0, 1, 2].map(id => tab.count(css(".studio-{id} .job"))) == [3, 11, 3]
  expect tab.texts(css(".uncovered strong")) == ["Send day-one numbers to the press"]
  expect tab.texts(css(".uncovered .why"))
    == ["Nobody on shift at 20:00 does Press. Helsinki is next in, at Fri 5 Mar, 07:00."]
}

test "a region can't go live before its breakfast time" {
  tab = open_tab("/")
  expect tab.is_disabled("Go live: Open the game in Brazil")
  tab.click("Go live: Open the game in Europe")
  expect tab.count(css(".studio-0 .job")) == 2
}

test "a double click finishes one step, and not the one that moves up under it" {
  tab = open_tab("/")
  tab.resize(1360, 1200)
  first = "Done: Check crashes and purchases (India)"
  spot = tab.bounding_box(first)
  tab.double_click(first)
  expect tab.bounding_box("Go live: Open the game in Europe").overlaps(spot)
  expect tab.texts(css(".studio-0 .now .where")) == ["08:00 in Europe", "12:30 in India"]
}
