import test_tabs { css, wait }
import ../page_helpers { open_with }
import ../rules/clips { Clip }
import ../rules/plan { Plan }
import ../samples { small_plan }

with test_tabs

test "a replay starts from the ground, even during another, and ends level on the target date" {
  tab = open_with(small_plan())
  tab.set_frame_rate(5)
  tab.click("Replay with corrections")
  wait(5s)
  expect tab.count(css(".slab")) == 4
  tab.click("Replay with corrections")
  wait(400ms)
  expect tab.count(css(".slab")) == 0
  wait(12s)
  expect tab.value("Survey day") == "2030-04-11"
  expect tab.texts(css(".verdict")) == ["Every floor is level to within 1 mm."]
}

test "a replay reaches a target that the latest start and the longest pause have pushed back" {
  tab = open_with(Plan {
    ..small_plan(),
    clips: [
      Clip { id: 1, lane: :pause, start: 3650, length: 365 },
      Clip { id: 2, lane: :pour, start: 3650, length: 4, pace: 30 },
    ],
  })

  tab.set_frame_rate(5)
  tab.click("Replay with corrections")
  wait(15s)

  // The last pour is on day 3650 + 365 + 4 × 30 - 1.
  expect tab.attribute("Scrub through time", "aria-valuenow") == "4134"
  expect tab.texts(css(".progress")) == ["4 of 4 floors poured · target date"]
  expect tab.texts(css(".verdict")) == ["Every floor is level to within 1 mm."]
}

// One floor is poured on the first day, and its cladding takes it out of level on day 50.
fn one_quick_floor(target: Day) -> Plan {
  clips: List<Clip> = [
    Clip { id: 1, lane: :pour, start: 0, length: 1, pace: 1 },
    Clip { id: 2, lane: :west_cladding, start: 50, length: 1, pace: 1 },
  ]

  var plan = Plan { ..small_plan(), clips, target }
  plan.design.supports.west.cladding_load = 50_000
  plan
}

test "a replay whose target is the very first day ends there, level" {
  tab = open_with(one_quick_floor(0))
  tab.set_frame_rate(5)
  tab.click("Replay with corrections")
  wait(15s)
  expect tab.texts(css(".verdict")) == ["Every floor is level to within 1 mm."]
  expect tab.value("Survey day") == "2030-01-01"
}

test "a replay comes to rest on its target, wherever on the timeline that is" {
  set_time_limit(120s)

  // The squeezed years begin after day 120.
  target = each(0, 1, 50, 120, 121, last_day - 1, last_day)
  tab = open_with(one_quick_floor(target))
  tab.set_frame_rate(4)
  tab.click("Replay with corrections")
  wait(15s)
  expect tab.attribute("Scrub through time", "aria-valuenow") == "{target}"
  expect tab.is_visible("Play") and tab.count(css(".slab.out")) == 0
}

test "playing stops on the target date, then at the end, and then starts over" {
  tab = open_with(small_plan())
  tab.set_frame_rate(5)
  for stop in ["2030-04-11", "2060-01-01", "2030-04-11"] {
    tab.click("Play")
    wait(12s)
    expect tab.value("Survey day") == stop
  }
}

test "choosing a day stops the playing" {
  tab = open_with(small_plan())
  tab.click("Play")
  wait(500ms)
  tab.click("Last pour")
  wait(500ms)
  expect tab.value("Survey day") == "2030-02-09" and tab.is_visible("Play")
}
