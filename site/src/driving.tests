// How the page's tests drive it. In a test, the real clock starts at 09:00 UTC on Mon 1 Mar 2027,
// so the example launches on Thu 4 Mar, and its rehearsal stands at 07:20.
import json
import test_tabs { BrowserTab, css, open_tab }
import ./rules/clock { Instant, hour }
import ./rules/session { Session }

pub const today = 20_878
pub const launch_day = today + 3

// A time in UTC. Hours past 23 run into the days after.
pub fn on_launch_day(hours: Int, minutes: Int) -> Instant {
  clock.instant_at(launch_day, 0, 0) + hours * hour + minutes
}

pub fn press(tab: BrowserTab, buttons: [Str]) {
  for button in buttons { tab.click(button) }
}

pub fn end_rehearsal(tab: BrowserTab) { press(tab, ["End rehearsal", "Use the real clock"]) }

// `pin` is the step's title and moment, as on the timeline. This ends in the control room.
pub fn untick(tab: BrowserTab, pin: Str) {
  press(tab, ["Control room", "{pin} · Finished", "Mark as not done", "Close"])
}

// The Log's entries, newest first, each as its time and then its words. This ends in the control
// room.
pub fn log(tab: BrowserTab) -> List<Text> {
  tab.click("Log")
  (times, lines) = (tab.texts(css(".log time")), tab.texts(css(".log li > div")))
  tab.click("Control room")
  List.filled_by(lines.size, i => "{times[i]} {lines[i]}")
}

// The entries of the Log that have some words in them.
pub fn logged(tab: BrowserTab, words: Str) -> List<Text> {
  log(tab).filter(line => line.contains(words))
}

// What the browser has saved. It has nothing until the example is changed.
pub fn stored(tab: BrowserTab) -> Text? { tab.stored(:unsent, "launch") }

// The tab takes this as another tab's save, unless it doesn't hear of it, as when it's frozen.
pub fn store(tab: BrowserTab, text: Str?, is_heard: Bool = true) {
  tab.store(:unsent, "launch", text, is_heard: is_heard)
}

pub fn opened_on(saved: Session) -> BrowserTab {
  tab = open_tab("/")
  store(tab, json.encode(saved))
  tab
}

// Sets the rehearsal's clock to a time that its buttons may not reach.
pub fn go_to(tab: BrowserTab, hours: Int, minutes: Int) {
  // The example isn't saved until something changes.
  tab.click("+15 min")
  var saved = json.decode<Session>(stored(tab) else "")
  if edit saved.rehearsal is some(rehearsal) { rehearsal.now = on_launch_day(hours, minutes) }
  store(tab, json.encode(saved))
}

pub fn download(tab: BrowserTab) -> Text {
  tab.click("Download this launch")
  tab.downloads().last()?.text() else panic("nothing was downloaded")
}

pub fn choose_file(tab: BrowserTab, text: Str) {
  tab.add_file("launch.json", "application/json", text.bytes)
  tab.type(css("input[type=file]"), "launch.json")
}

// Merges a file, and returns the warnings that its preview gave.
pub fn merge_file(tab: BrowserTab, file: Str) -> ignorable List<Text> {
  choose_file(tab, file)
  warnings = tab.texts(css("dialog .caution"))
  tab.click("Merge")
  warnings
}
