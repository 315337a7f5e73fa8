// For page tests that need a time that the rehearsal's buttons don't reach.
import json
import test_tabs { BrowserTab }
import ../rules/session { Session }

// Moves the rehearsal's clock to a time in UTC, counting hours from the start of Thu 4 March.
pub fn go_to(tab: BrowserTab, hours: Int, minutes: Int) {
  // The example isn't saved until something changes.
  tab.click("+15 min")
  var saved = json.decode<Session>(tab.stored(:unsent, "launch") else "")
  if edit saved.rehearsal is some(rehearsal) {
    rehearsal.now = (20_881 * 24 + hours) * 60 + minutes
  }

  tab.store(:unsent, "launch", json.encode(saved))
}
