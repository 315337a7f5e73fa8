import test_tabs { BrowserTab, css, open_tab }

with test_tabs

const numbers = "Send day-one numbers to the press"

fn add_step(tab: BrowserTab, title: Str, time: Str) {
  tab.click("Add simultaneous step")
  tab.type("What has to be done or announced", title)
  tab.type("Time in UTC", time)
  tab.type("Skill", "Community")
  tab.click("Save")
}

// Pointing fails if anything else is in the way.
fn open_by_pointer(tab: BrowserTab, pin: Str) -> List<Text> {
  box = tab.bounding_box(pin)
  tab.point_at(pin, box.width / 2.0, box.height / 2.0)
  tab.pointer_down()
  tab.pointer_up()
  titles = tab.texts(css("dialog h2"))
  tab.click("Close")
  titles
}

test "a pointer can open each of several steps at or just after 20:00, on a phone too" {
  set_time_limit(120s)
  (count, minutes_apart) = each((3, 0), (8, 0), (8, 1))
  tab = open_tab("/")
  tab.click("Plan")
  var pins: List<(Text, Text)> = [(numbers, "20:00 · Uncovered")]
  for n in 1..count {
    add_step(tab, "Post {n}", "20:0{n * minutes_apart}")
    pins.push(("Post {n}", "20:0{n * minutes_apart} · Montréal"))
  }

  tab.click("Control room")
  expect tab.count(css(".world .pin.unowned")) == 1
  for width in [1300, 360] {
    tab.resize(width, 900)
    for (title, rest) in pins {
      expect open_by_pointer(tab, "{title} · Thu 4 Mar, {rest}") == [title]
    }
  }
}
