import test_tabs { BrowserTab, css, open_tab }

with test_tabs

test "the overview says where each region stands" {
  tab = open_tab("/")
  expect tab.texts(css(".region small")) == [
    "Live since Wed 3 Mar, 23:00",
    "Live since 02:30",
    "Ready to open",
    "Opens 11:00",
    "Opens 14:00",
  ]
  expect tab.texts(css(".dial .count")) == ["2 of 5"]
  tab.click("Go live: Open the game in Europe")
  expect tab.texts(css(".region small"))[2] == "Live since 07:20"
  expect tab.texts(css(".dial .count")) == ["3 of 5"] and tab.count(css(".breakfast.live")) == 3
  expect ["finished", "studio-0", "studio-1", "studio-2", "unowned"].map(
    name => tab.count(css(".pin.{name}"))
  ) == [10, 2, 11, 3, 1]
}

// Reads a position off the timeline, which covers 25 hours from 20:30 UTC, to the half hour.
fn hour_at(tab: BrowserTab, x: F64) -> F64 {
  track = tab.bounding_box(css(".world .track"))
  ((x - track.x) / track.width * 50.0).round() / 2.0 - 3.5
}

fn hours_of(tab: BrowserTab, selector: Str) -> List<F64> {
  tab.bounding_boxes(css(selector)).map(box => hour_at(tab, box.x + box.width / 2.0))
}

test "steps and shifts are drawn at their moments, and a new zone moves only the ruler" {
  tab = open_tab("/")
  for (zone, midnight) in [("Universal time (UTC)", 0.0), ("India (UTC+5:30)", 18.5)] {
    tab.type("Show times in", zone)
    expect hours_of(tab, ".tick.midnight") == [midnight]
    expect hours_of(tab, ".region .pin svg") == [-1.0, 2.5, 7.0, 11.0, 14.0]
    expect hours_of(tab, ".world .pin svg") == [3.0, 12.0, 15.0]
    expect hours_of(tab, ".world .now-line") == [7.5]

    // The middle of each day's sky is that region's noon.
    expect hours_of(tab, ".sky") == [3.0, 27.0, 6.5, 30.5, -13.0, 11.0, -9.0, 15.0, -6.0, 18.0]
    shifts = tab.bounding_boxes(css(".bar"))
      .map(box => (hour_at(tab, box.x), hour_at(tab, box.x + box.width)))
    expect shifts == [(-2.0, 8.0), (7.0, 16.0), (-11.0, -2.5), (13.0, 21.5)]
  }
}

test "the dial turns as a whole to suit the zone" {
  tab = open_tab("/")
  tab.type("Show times in", "Seoul (UTC+9)")
  for (part, angle) in [
    (".turning", 135),
    (".hand", 110),
    (".breakfast:last-of-type", 210),
    (".arc.studio-1", 90 + 105),
  ] {
    expect (tab.attribute(css(part), "style") else "").contains("rotate: {angle}deg")
  }

  expect tab.attribute(css(".arc.studio-1"), "stroke-dasharray") == "540 1440"
}
