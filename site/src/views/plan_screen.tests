import test_tabs { BrowserTab, css, open_tab }

with test_tabs

fn editing(button: Str) -> BrowserTab {
  tab = open_tab("/")
  tab.click("Plan")
  tab.click(button)
  tab
}

fn complaint_after(tab: BrowserTab, button: Str) -> List<Text> {
  tab.click(button)
  tab.texts(css("form .alert"))
}

test "giving a studio a skill, however it's spelled, covers a step" {
  tab = editing("Edit Montréal")
  tab.type("Skills", "press,")
  tab.click("Save")
  expect tab.is_visible("08:00–16:30, UTC−5 · Servers, QA, Community, Press")
  tab.click("Control room")
  expect tab.count(css(".uncovered")) == 0 and tab.count(css(".pin.studio-2")) == 4
}

test "a shift may run past midnight, but can't be empty" {
  tab = editing("Edit Helsinki")
  tab.type("Shift ends", "09:00")
  expect complaint_after(tab, "Save") == ["A shift can't start and end at the same time."]
  tab.type("Shift ends", "01:00")
  tab.click("Save")
  tab.click("Control room")
  expect tab.is_visible("On shift until 01:00") and tab.count(css(".uncovered")) == 0
}

test "a new region gets every local step, on its first suitable morning" {
  tab = editing("Add region")
  tab.type("Name", "Nepal")
  tab.type("Clock offset", "UTC+5:45")
  tab.click("Thu")
  tab.click("Save")
  tab.click("Control room")
  expect tab.is_visible("Open the game in Nepal · Fri 5 Mar, 02:15 · Seoul")
  expect tab.count(css(".pin")) == 31
}

test "a half-filled region isn't saved, and isn't there the next time" {
  tab = editing("Add region")
  expect complaint_after(tab, "Save") == ["Enter a name."]
  tab.type("Name", " japan")
  expect complaint_after(tab, "Save") == ["That name is taken."]
  tab.type("Name", "Nepal")
  for day in ["Mon", "Tue", "Wed", "Thu", "Fri"] { tab.click(day) }
  expect complaint_after(tab, "Save") == ["Choose at least one morning."]
  tab.click("Cancel")
  expect tab.is_disabled("Undo")
  tab.click("Add region")
  expect tab.value("Name") == ""
}

test "a region can't be removed while it's live or named" {
  tab = editing("Edit Japan")
  expect complaint_after(tab, "Remove") == ["That region is already live."]
  tab.click("Cancel")
  tab.click("Edit Brazil")
  expect complaint_after(tab, "Remove")
    == ["An announcement still names this region. Reword or remove it first."]
}
