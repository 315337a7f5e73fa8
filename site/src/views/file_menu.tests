import test_tabs { css, open_tab }
import ../driving { choose_file, download, end_rehearsal, launch_day, log, press, store }

with test_tabs

test "a downloaded launch opens in another browser, with its progress" {
  (here, there) = (open_tab("/"), open_tab("/", browser: "helsinki"))
  here.click("Go live: Open the game in Europe")
  choose_file(there, download(here))
  expect there.texts(css(".dial .count")) == ["2 of 5"]
  there.click("Replace")
  expect there.texts(css(".dial .count")) == ["3 of 5"]
}

test "a file that's damaged, or that breaks a rule, is turned away" {
  good = download(open_tab("/"))
  india_never_opened = good.replace(`{"opening":"india"}`, `{"opening":"brazil"}`)
  for bad in ["{good.first_bytes(500)}", india_never_opened] {
    tab = open_tab("/")
    choose_file(tab, bad)
    expect tab.has_text(css(".toast"), "That isn't a launch file") and tab.is_disabled("Undo")
  }
}

test "an empty plan asks first, says what to do on each screen, and can be undone" {
  tab = open_tab("/")
  tab.type("Show times in", "India (UTC+5:30)")
  tab.click("New")
  tab.click("Empty plan")
  tab.click("Replace")
  expect tab.is_visible("There are no regions yet.")
  expect tab.texts(css(".clock-bar time")) == ["Mon 1 Mar, 09:00"]
  tab.click("Checklist")
  expect tab.is_visible("There are no steps yet. Add some under Plan.")
  tab.click("Control room")
  expect tab.is_visible("Add your first region")
  tab.click("Undo")
  expect tab.texts(css("h1")) == ["Moonberry Farm"]
}

test "a saved launch that can't be read is reported" {
  tab = open_tab("/")
  store(tab, "[")
  tab.reload()
  expect tab.has_text(css(".alert"), "couldn't be read")
}

test "a file whose launch day leaves no room for a hold is turned away" {
  tab = open_tab("/")
  field = `"launch_day":`
  choose_file(tab, download(tab).replace("{field}{launch_day}", "{field}2500000"))
  expect tab.count(css(".toast")) == 1 and not tab.is_visible("Replace")
}

test "a file whose rehearsal hides a different real plan is turned away" {
  tab = open_tab("/")
  text = download(tab)
  (real, some(rehearsed)) = text.cut_text(`"rehearsal"`) else panic("the example is a rehearsal")
  choose_file(tab, real.replace(`["europe","brazil"]`, `["europe"]`) + `"rehearsal"` + rehearsed)
  expect tab.count(css(".toast")) == 1 and not tab.is_visible("Replace")
}

test "a file that's declined changes nothing, and can be chosen again" {
  (here, there) = (open_tab("/"), open_tab("/", browser: "helsinki"))
  here.click("Go live: Open the game in Europe")
  file = download(here)
  for (answer, live_regions) in [("Cancel", "2 of 5"), ("Replace", "3 of 5")] {
    choose_file(there, file)
    there.click(answer)
    expect there.texts(css(".dial .count")) == [live_regions] and there.count(css("dialog")) == 0
  }
}

test "the New menu works by clicks alone, with no key or pointer" {
  (item, game) = each(("Empty plan", "Untitled game"), ("Example launch", "Moonberry Farm"))
  tab = open_tab("/")
  for target in ["+1 hour", "New", item, "Replace"] { tab.fire_event(target, "click") }
  expect tab.texts(css("h1")) == [game] and not tab.is_visible("Thu 4 Mar, 08:20")
}

test "the example starts a rehearsal even from real time, and one Undo brings back the real work" {
  tab = open_tab("/")
  end_rehearsal(tab)
  press(tab, ["Done: Scale up the servers", "New", "Example launch", "Replace"])
  expect tab.is_visible("Rehearsal") and tab.texts(css(".clock-bar time")) == ["Thu 4 Mar, 07:20"]
  tab.click("Undo")
  expect tab.is_visible("Real time")
  expect log(tab) == ["Mon 1 Mar, 09:00 Finished “Scale up the servers”"]
}
