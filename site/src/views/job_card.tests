import test_tabs { css, open_tab }
import ../driving { go_to, press }

with test_tabs

const europe = "Go live: Open the game in Europe"
const brazil = "Go live: Open the game in Brazil"

test "a region that's less than four hours late opens with no question" {
  tab = open_tab("/")
  go_to(tab, 10, 59)
  tab.click(europe)
  expect tab.texts(css(".region small"))[2] == "Live since 10:59"
}

test "from four hours after breakfast, Go live asks first, by the region's own clock" {
  (hours, doubt) = each(
    (11, "It's Thu 4 Mar, 12:00 in Europe, 4 h after it was to open."),
    (23, "It's Fri 5 Mar, 00:00 in Europe, 16 h after it was to open."),
  )
  tab = open_tab("/")
  go_to(tab, hours, 0)
  tab.click(europe)
  expect tab.is_visible(doubt)
  tab.click("Cancel")
  expect tab.texts(css(".region small"))[2] == "Ready to open"
  press(tab, [europe, "Go live anyway"])
  expect tab.texts(css(".region small"))[2] == "Live since {hours}:00"
}

test "any other step that's late is finished with no question" {
  tab = open_tab("/")
  go_to(tab, 15, 0)
  tab.click("Done: Send the lunchtime push (India)")
  expect tab.is_visible("Send the lunchtime push (India) · Thu 4 Mar, 07:00 · Finished")
}

const late_and_unprepared = "It's Thu 4 Mar, 12:00 in Brazil, 4 h after it was to open. Still to do first: Smoke-test the store build."

test "one question covers a late opening and its unfinished preparation" {
  tab = open_tab("/")
  go_to(tab, 15, 0)
  tab.click(brazil)
  expect tab.is_visible(late_and_unprepared)
  tab.click("Go live anyway")
  expect tab.texts(css(".region small"))[3] == "Live since 15:00" and tab.count(css("dialog")) == 0
}

test "a question about preparation is asked again if the morning ends while it's open" {
  (tab, other) = (open_tab("/"), open_tab("/"))
  go_to(tab, 14, 45)
  tab.click(brazil)
  expect tab.is_visible("Still to do first: Smoke-test the store build.")
  other.click("+15 min")
  tab.click("Go live anyway")
  expect tab.is_visible(late_and_unprepared)
  expect other.texts(css(".region small"))[3] == "Ready to open"
  other.click("+15 min")
  tab.click("Go live anyway")
  expect other.texts(css(".region small"))[3] == "Live since 15:15"
}

// Each of these gives Seoul's last shift a step that it didn't have as it handed over.
const afterthoughts: List<List<Text>> = [
  ["Lift hold on Europe"],
  ["Scale up the servers · Wed 3 Mar, 22:00 · Finished", "Mark as not done", "Close"],
]

test "a mark says that there was no handover only if that shift had none in its last hour or later" {
  set_time_limit(120s)
  (hours, minutes, mark) = each(
    (6, 59, "Left by Seoul with no handover"),
    (7, 0, "Not in Seoul's handover"),
    (7, 59, "Not in Seoul's handover"),
    (8, 10, "Not in Seoul's handover"),
  )
  (tab, other) = (open_tab("/"), open_tab("/"))
  go_to(tab, 6, 0)
  press(tab, ["Hold Europe", "Hold until Fri 5 Mar", "Hand over early from Seoul", "Continue"])
  go_to(other, hours, minutes)
  tab.click("Hand over")
  go_to(tab, 8, 20)
  press(tab, afterthoughts[each(0..afterthoughts.size)])
  expect tab.texts(css(".dropped")) == [mark]

  // Nobody's handover for one shift speaks for another.
  go_to(tab, 24 + 8, 20)
  expect Set.of(tab.texts(css(".desk .dropped"))).keys().sorted()
    == ["Left by Seoul with no handover"]
}
