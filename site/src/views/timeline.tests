import random
import test_tabs { BrowserTab, css, open_tab, role, wait }
import ../driving { opened_on, press }
import ../rules/clock { day_length }
import ../rules/fixtures { fresh_launch, utc }
import ../rules/launch { Launch }
import ../rules/plan { LocalStep, WorldStep }
import ../rules/session { Rehearsal, Session }

with test_tabs

const numbers = "Send day-one numbers to the press"

fn add_step(tab: BrowserTab, title: Str, time: Str) {
  tab.click("Add simultaneous step")
  tab.type("What has to be done or announced", title)
  tab.type("Time in UTC", time)
  tab.type("Skill", "Community")
  tab.click("Save")
}

// Pointing fails if anything else is in the way.
fn open_by_pointer(tab: BrowserTab, pin: Str) -> List<Text> {
  box = tab.bounding_box(pin)
  tab.point_at(pin, box.width / 2.0, box.height / 2.0)
  tab.pointer_down()
  tab.pointer_up()
  titles = tab.texts(css("dialog h2"))
  tab.click("Close")
  titles
}

test "a pointer can open each of several steps at or just after 20:00, on a phone too" {
  set_time_limit(120s)
  (count, minutes_apart) = each((3, 0), (8, 0), (8, 1))
  tab = open_tab("/")
  tab.click("Plan")
  var pins: List<(Text, Text)> = [(numbers, "20:00 · Uncovered")]
  for n in 1..count {
    add_step(tab, "Post {n}", "20:0{n * minutes_apart}")
    pins.push(("Post {n}", "20:0{n * minutes_apart} · Montréal"))
  }

  tab.click("Control room")
  expect tab.count(css(".world .pin.unowned")) == 1
  for width in [1300, 360] {
    tab.resize(width, 900)
    for (title, rest) in pins {
      expect open_by_pointer(tab, "{title} · Thu 4 Mar, {rest}") == [title]
    }
  }
}

test "the pointer can go on from one pin to the next, though a tooltip lies over that" {
  set_time_limit(120s)
  tab = open_tab("/")
  tab.click("Plan")
  add_step(tab, "Post", "20:00")
  tab.click("Control room")
  for pin in ["{numbers} · Thu 4 Mar, 20:00 · Uncovered", "Post · Thu 4 Mar, 20:00 · Montréal"] {
    tab.point_at(pin, 7.0, 7.0)
    wait(1s)
    expect tab.texts(role(:tooltip)) == [pin]
  }
}

// The example, with more steps of each kind drawn from a stretch of minutes. Half of the
// simultaneous ones are announcements, whose pins are larger.
fn crowded(minutes: Int) -> Session {
  var rng = random.new(minutes), made = fresh_launch().plan
  for n in 0..30 {
    names: List<Text> = if n % 2 == 0 { ["japan"] } else { [] }
    at = utc(8) + rng.below(minutes)
    made.world_steps["{n}"] = WorldStep { title: "Post {n}", skill: "Press", at, names }
  }

  for n in 0..6 {
    at = 8 * 60 + rng.below(minutes)
    made.local_steps["{n}"] = LocalStep {
      title: "Check {n}",
      skill: "QA",
      days: at / day_length,
      time: at % day_length,
    }
  }

  Session { real: Launch(made), rehearsal: Rehearsal { run: Launch(made), now: utc(0) } }
}

test "however steps crowd together, each has a pin that nothing overlaps, at any width" {
  set_time_limit(120s)
  tab = opened_on(crowded(each(1, 45, 600, day_length, 5 * day_length)))
  for width in [240, 320, 360, 500, 768, 769, 900, 1056, 1057, 1200, 1272, 1300, 1920] {
    tab.resize(width, 900)
    expect tab.count(css(".pin")) == 27 + 30 + 5 * 6
    (pins, labels) = (tab.bounding_boxes(css(".pin")), tab.bounding_boxes(css(".lane .label")))
    for i, pin in pins {
      expect (pins[..i].list() + labels).filter(other => other.overlaps(pin)) == []
      expect pin.width >= 12.0 and 0.0 <= pin.x <= F64(width) - pin.width
    }
  }
}

test "a step beyond the timeline's week has no pin, but is counted, and is in Checklist" {
  tab = open_tab("/")
  tab.resize(1300, 2000)
  press(tab, ["Plan", "Edit Start the harvest festival"])
  tab.type("Date", "2027-03-20")
  press(tab, ["Save", "Control room"])
  expect tab.count(css(".pin")) == 26 and tab.is_visible("Beyond this week: 1 step")
  tab.click("Checklist")
  expect tab.texts(css(".checklist .step")).last() == "Start the harvest festival"
  expect tab.texts(css("tbody time")).last() == "Sat 20 Mar, 17:00"
}
