import ./clock { hour }

// In UTC they work from 22:00 to 08:00, from 07:00 to 16:00 and from 15:00 to 21:00.
const team: Studios = [
  Studio { name: "East", offset: 9 * hour, starts: 7 * hour, ends: 17 * hour, skills: ["QA"] },
  Studio { name: "Mid", offset: 0, starts: 7 * hour, ends: 16 * hour, skills: ["QA", "Press"] },
  Studio { name: "Night", offset: 5 * hour, starts: 20 * hour, ends: 2 * hour, skills: ["QA"] },
]

test "a shift includes its first minute and not its last, even across midnight" {
  night = team[2]
  expect not night.is_on_shift(15 * hour - 1) and night.is_on_shift(15 * hour)
  expect night.is_on_shift(21 * hour - 1) and not night.is_on_shift(21 * hour)
  expect night.next_start(21 * hour) == 39 * hour
}

test "where shifts overlap, the studio that was there first keeps the work" {
  expect choose_owner(team, "QA", 8 * hour - 1, none) == 0
  expect choose_owner(team, "QA", 8 * hour, none) == 1
  expect choose_owner([team[2], team[1], team[0]], "QA", 15 * hour, none) == 1
}

test "a preferred studio gets the work only if it's on shift and has the skill" {
  expect choose_owner(team, "QA", 7 * hour, 1) == 1
  expect choose_owner(team, "QA", 7 * hour, 2) == 0
  expect choose_owner(team, "Press", 7 * hour, 0) == 1
}

test "work is uncovered between shifts, or when nobody on shift has the skill" {
  expect choose_owner(team, "QA", 21 * hour, none) is none
  expect next_to_arrive(team, "QA", 21 * hour)?.name == "East"
  expect choose_owner(team, "Press", 17 * hour, none) is none
  expect next_to_arrive(team, "Press", 17 * hour)?.name == "Mid"
  expect next_to_arrive(team, "Legal", 0) is none
}

type FirstWeek = Int where 0 <= it < 7 * day_length

test "work changes hands by itself only when its owner's shift ends" (
  a: Studio,
  b: Studio,
  c: Studio,
  moment: FirstWeek,
) {
  studios: Studios = [a, b, c].map(studio => Studio { ..studio, skills: ["QA"] })
  owner = choose_owner(studios, "QA", moment, none) else return
  for later in moment..studios[owner].latest_shift(moment).end by 7 {
    expect choose_owner(studios, "QA", later, none) == owner
  }
}
