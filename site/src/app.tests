import test_tabs { BrowserTab, css, open_tab, role }
import ./driving { choose_file, download, press }

with test_tabs

const embargo = "Done: Lift the review embargo"

test "a finished step stays finished after a reload, and in a second tab" {
  (tab, other) = (open_tab("/"), open_tab("/"))
  expect tab.texts(css("h1")) == ["Moonberry Farm"] and other.is_visible(embargo)
  tab.click(embargo)
  tab.reload()
  expect not tab.is_visible(embargo) and not other.is_visible(embargo)
}

test "undo and redo take a change back and forth, but never another tab's" {
  tab = open_tab("/")
  expect tab.is_disabled("Undo")
  tab.click(embargo)
  tab.click("Undo")
  expect tab.is_visible(embargo)
  tab.click("Redo")
  expect not tab.is_visible(embargo) and tab.is_enabled("Undo")
  open_tab("/").click("Go live: Open the game in Europe")
  expect tab.is_disabled("Undo")
}

test "a handover that's due is offered on the other screens too" {
  tab = open_tab("/")
  press(tab, ["Checklist", "Seoul's handover is due", "Continue", "Hand over"])
  expect not tab.is_visible("Seoul's handover is due")
}

fn finish_what_is_due(tab: BrowserTab) {
  for id in 0..3 {
    first_button = css(".desk.studio-{id} .now li:first-of-type button")
    while tab.count(first_button) == 1 { tab.click(first_button) }
  }
}

test "the example can be played to its end, with each studio called to hand over" {
  tab = open_tab("/")
  calling = css(".desk:has(.call) h2")
  var called = Set.of(tab.texts(calling))
  for _ in 0..15 {
    finish_what_is_due(tab)
    expect tab.count(css(".launched")) == 0
    tab.click("Next event")
    for name in tab.texts(calling) { called.add(name) }
  }

  tab.click("Done: Send day-one numbers to the press")
  expect called.keys() == ["Seoul", "Helsinki", "Montréal"]
  expect tab.texts(css(".dial .count")) == ["5 of 5"] and tab.count(css(".launched")) == 1
  expect tab.count(css(".call")) == 0
}

test "the example in README.md runs as shown" {
  set_time_limit(120s)
  tab = open_tab("/")
  tab.click("Start handover from Seoul")
  tab.type("Note on Open the game in Europe", "Ready to go")
  press(tab, ["Continue", "Hand over"])
  expect tab.texts(css(".studio-1 .trail"))
    == ["From Seoul", "From Seoul: Ready to go", "From Seoul"]

  tab.click("Hold Brazil")
  tab.type("Reason", "Payments")
  tab.click("Hold until Fri 5 Mar")
  expect tab.texts(css(".untrue strong"))
    == ["Europe and Brazil, come and play", "Out now worldwide"]

  press(tab, [
    "Move to Fri 5 Mar, 11:00: Out now worldwide",
    "Reword: Europe and Brazil, come and play",
  ])
  tab.type("What has to be done or announced", "Europe, come and play")
  press(tab, [role(:checkbox, "Brazil"), "Save"])
  expect tab.count(css(".untrue")) == 0

  helsinki = open_tab("/", browser: "private")
  helsinki.click(embargo)
  choose_file(tab, download(helsinki))
  expect tab.texts(css("dialog .rehearsed li"))
    == ["Finished “Lift the review embargo” on Thu 4 Mar, 07:20."]
  expect tab.texts(css(".version strong"))
    == ["Europe, come and play", "Europe and Brazil, come and play"]
  press(tab, ["All from here", "Merge", "Log"])
  expect tab.texts(css(".log strong"))[..3]
    == ["Handed over", "Finished “Lift the review embargo”", "Held Brazil"]
}

test "every screen fits a phone" {
  tab = open_tab("/")
  tab.resize(360, 760)
  for screen in ["Control room", "Checklist", "Plan", "Log"] {
    tab.click(screen)
    expect not tab.overflows_horizontally(css("html"))
  }
}

test "random use never breaks the page" {
  set_time_limit(120s)
  tab = open_tab("/")
  tab.click(each("Control room", "Checklist", "Plan"))
  tab.run_random_steps(120)
}
