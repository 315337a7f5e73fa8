import test_tabs { BrowserTab, css, open_tab }

with test_tabs

const europe = "Go live: Open the game in Europe"

// Has a tab miss what another does, as it would while it's frozen.
fn miss(tab: BrowserTab, buttons: [Str]) {
  other = open_tab("/", browser: "other")
  other.store(:unsent, "launch", tab.stored(:unsent, "launch"))
  for button in buttons { other.click(button) }
  tab.store(:unsent, "launch", other.stored(:unsent, "launch"), is_heard: false)
}

test "a tab that missed the end of a rehearsal doesn't open a region for real" {
  tab = open_tab("/")
  miss(tab, ["End rehearsal", "Use the real clock"])
  tab.click(europe)
  expect tab.is_visible("Real time") and tab.texts(css(".dial .count")) == ["0 of 5"]
}

test "Undo doesn't erase an opening that its tab missed" {
  tab = open_tab("/")
  tab.click("+15 min")
  miss(tab, [europe])
  tab.click("Undo")
  expect tab.texts(css(".dial .count")) == ["3 of 5"] and tab.is_disabled("Undo")
}
