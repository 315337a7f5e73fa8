import test_tabs { css, open_blank_tab, open_tab, wait }
import ../driving { end_rehearsal, opened_on }
import ../rules/fixtures { fresh_launch, utc }
import ../rules/session { Rehearsal, Session }

with test_tabs

const clock = ".clock-bar time"

test "a rehearsal's clock moves only when it's told to" {
  tab = open_tab("/")
  wait(3m)
  expect tab.texts(css(clock)) == ["Thu 4 Mar, 07:20"]
  for (button, shown) in [("+15 min", "07:35"), ("Next event", "08:00"), ("+1 hour", "09:00")] {
    tab.click(button)
    expect tab.texts(css(clock)) == ["Thu 4 Mar, {shown}"]
  }

  tab.click("Restart")
  expect tab.texts(css(clock)) == ["Wed 3 Mar, 21:00"]
  expect tab.is_visible("Done: Scale up the servers")
}

test "the real clock runs by itself, and real progress outlasts a rehearsal" {
  tab = open_tab("/")
  end_rehearsal(tab)
  wait(122s)
  expect tab.texts(css(clock)) == ["Mon 1 Mar, 09:02"]
  tab.click("Done: Scale up the servers")
  tab.click("Rehearse")
  tab.click("Done: Smoke-test the store build (Japan)")
  end_rehearsal(tab)
  expect tab.is_visible("Done: Smoke-test the store build (Japan)")
  expect not tab.is_visible("Done: Scale up the servers")
}

test "a rehearsed opening doesn't go live for real if another tab ends the rehearsal first" {
  // By the real clock this launch is overdue, so nothing else would stop it.
  saved = Session {
    real: fresh_launch(),
    rehearsal: Rehearsal { run: fresh_launch(), now: utc(0) },
  }

  (tab, other) = (opened_on(saved), open_tab("/"))
  tab.click("Go live: Open the game in Japan")
  end_rehearsal(other)
  tab.click("Go live anyway")
  expect tab.is_visible("Real time") and tab.texts(css(".dial .count")) == ["0 of 5"]
  expect tab.has_text(css(".toast"), "nothing was opened")
}

test "the chosen zone is remembered, and the studios keep their own" {
  tab = open_blank_tab()
  tab.set_time_zone("Pacific/Honolulu")
  tab.visit("/")
  tab.type("Show times in", "This device (UTC−10)")
  tab.reload()
  expect tab.texts(css(clock)) == ["Wed 3 Mar, 21:20"]
  expect tab.texts(css(".wall-clock")) == ["16:20", "09:20", "02:20"]
}

test "an announcement stays locked past its time, until its last region is live" {
  tab = open_tab("/")
  release = "Release: Europe and Brazil, come and play"
  tab.click("Go live: Open the game in Europe")
  for _ in 0..5 { tab.click("+1 hour") }
  expect tab.is_disabled(release) and tab.is_visible("Waiting for Brazil")

  tab.click("Go live: Open the game in Brazil")
  expect tab.is_visible("Still to do first: Smoke-test the store build.")
  tab.press("escape")
  expect tab.is_disabled(release)
  tab.click("Go live: Open the game in Brazil")
  tab.click("Go live anyway")
  tab.click(release)
  expect not tab.is_visible(release)
}

test "between two shifts, all that's waiting is uncovered" {
  tab = open_tab("/")
  for _ in 0..14 { tab.click("+1 hour") }
  tab.click("Next event")
  expect tab.count(css(".uncovered")) == 18 and tab.count(css(".job")) == 0
  tab.click("Next event")
  expect tab.count(css(".uncovered")) == 2 and tab.count(css(".studio-0 .now .job")) == 16
}
