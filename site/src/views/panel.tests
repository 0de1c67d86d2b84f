import csv
import test_tabs { css, wait }
import ../examples { Example }
import ../page_helpers { enter, open_with, rows }
import ../rules/clips { Clip, Day, last_day }
import ../rules/plan { Plan }
import ../samples { small_plan }

with test_tabs

test "the readings are those worked out by hand, in each measure" {
  tab = open_with(small_plan())
  tab.click("Readings")
  tab.click("Target")
  expect rows(tab) == [
    "4 3.0 0.0 0.0 3.0 -1.9",
    "3 9.0 3.0 12.0 12.0 0.5",
    "2 11.0 4.0 16.0 16.0 0.9",
    "1 8.0 3.0 12.0 12.0 0.4",
  ]
  tab.click("Off design")
  expect rows(tab)[2] == "2 -11.0 -4.0 -16.0 16.0 0.9"
  tab.click("Level")
  expect rows(tab)[2] == "2 7.9890 7.9960 7.9840 16.0 0.9"
  expect tab.count(css(".sheet .out")) == 4
  tab.click("Corrected")
  expect rows(tab)[2] == "2 8.0000 8.0000 8.0000 0.0 0.9"
  expect tab.count(css(".sheet .out")) == 0
}

test "a floor reads nothing before it's poured, and no settlement on that day" {
  tab = open_with(small_plan())
  tab.click("Readings")
  enter(tab, "Survey day", "2030-01-20")
  expect rows(tab) == ["2 0.0 0.0 0.0 0.0 0.0", "1 2.0 1.0 4.0 4.0 0.2"]
  tab.click("First day")
  expect tab.is_visible("No floor has been poured by this day.")
    and tab.is_disabled("Download readings")
}

test "a looser tolerance lets floors share a correction" {
  tab = open_with(small_plan())
  expect rows(tab) == ["4 +3 +0 +0 0.0", "3 +9 +3 +12 0.0", "2 +11 +4 +16 0.0", "1 +8 +3 +12 0.0"]
  enter(tab, "Tolerance, mm", "4")
  expect rows(tab) == ["4 +3 +0 +0 0.0", "1–3 +10 +4 +14 2.0"]
}

test "a target before the last pour is explained, and leaves no floor out" {
  tab = open_with(small_plan())
  enter(tab, "Level by", "2030-01-15")
  expect tab.is_visible(
    "The top floor isn't poured until Feb 9, 2030, so the corrections are for that day."
  )
  expect rows(tab) == ["4 +0 +0 +0 0.0", "3 +6 +3 +12 0.0", "2 +8 +4 +16 0.0", "1 +6 +3 +12 0.0"]
  tab.click("Download corrections")
  expect tab.downloads()[0].name == "corrections for 2030-02-09.csv"
}

test "a replay starts from the ground, even during another, and ends level on the target date" {
  tab = open_with(small_plan())
  tab.set_frame_rate(5)
  tab.click("Replay with corrections")
  wait(5s)
  expect tab.count(css(".slab")) == 4
  tab.click("Replay with corrections")
  wait(400ms)
  expect tab.count(css(".slab")) == 0
  wait(12s)
  expect tab.value("Survey day") == "2030-04-11"
  expect tab.texts(css(".verdict")) == ["Every floor is level to within 1 mm."]
}

test "a replay reaches a target that the latest start and the longest pause have pushed back" {
  tab = open_with(Plan {
    ..small_plan(),
    clips: [
      Clip { id: 1, lane: :pause, start: 3650, length: 365 },
      Clip { id: 2, lane: :pour, start: 3650, length: 4, pace: 30 },
    ],
  })

  tab.set_frame_rate(5)
  tab.click("Replay with corrections")
  wait(15s)

  // The last pour is on day 3650 + 365 + 4 × 30 - 1.
  expect tab.attribute("Scrub through time", "aria-valuenow") == "4134"
  expect tab.texts(css(".progress")) == ["4 of 4 floors poured · target date"]
  expect tab.texts(css(".verdict")) == ["Every floor is level to within 1 mm."]
}

test "each table downloads, with a line for every floor" {
  tab = open_with(Plan { ..small_plan(), tolerance: 4 })
  tab.click("Download corrections")
  tab.click("Readings")
  tab.click("Download readings")
  [corrections, readings] = tab.downloads() else panic("there are two downloads")
  expect corrections.name == "corrections for 2030-04-11.csv"
  expect corrections.text().lines() == [
    "Floor,Poured,West above design (mm),Core above design (mm),East above design (mm),Status",
    "1,2030-01-10,10,4,14,to cast",
    "2,2030-01-20,10,4,14,to cast",
    "3,2030-01-30,10,4,14,to cast",
    "4,2030-02-09,3,0,0,to cast",
  ]

  expect readings.name == "readings 2030-02-09 as designed.csv"
  expect readings.text().lines().size == 5
  expect readings.text().lines()[1] == "1,6.0,3.0,12.0,3.9940,3.9970,3.9880,12.0,0.6"
}

test "the readings download as they're shown, on the survey day and with the corrections" {
  tab = open_with(Plan { ..small_plan(), tolerance: 4 })
  tab.click("Readings")
  tab.click("Target")
  tab.click("Corrected")
  expect tab.is_visible("Expected on Apr 11, 2030, corrected")
  tab.click("Download readings")
  expect tab.downloads()[0].name == "readings 2030-04-11 corrected.csv"

  // The three lowest floors are cast 10, 4 and 14 mm high.
  expect tab.downloads()[0].text().lines() == [
    "Floor,West settlement (mm),Core settlement (mm),East settlement (mm),"
      + "West level (m),Core level (m),East level (m),Out of level (mm),Lean east (mm)",
    "1,8.0,3.0,12.0,4.0020,4.0010,4.0020,2.0,0.4",
    "2,11.0,4.0,16.0,7.9990,8.0000,7.9980,2.0,0.9",
    "3,9.0,3.0,12.0,12.0010,12.0010,12.0020,2.0,0.5",
    "4,3.0,0.0,0.0,16.0000,16.0000,16.0000,0.0,-1.9",
  ]
}

test "a tall tower's table gives every floor the figures that its download does" {
  tab = open_with(Plan { ..Example.supertall.plan(), tolerance: each(1, 10) })
  var shown = List<Text>()
  for row in rows(tab).reversed() {
    [floors, west, core, east, _] =
      row.replace("+", "").split_text(" ") else panic("a row has five cells")
    ends = floors.split_text("–").filter_map(number => number.to_int())
    for floor in ends[0]..=ends[ends.size - 1] { shown.push("{floor} {west} {core} {east}") }
  }

  tab.click("Download corrections")
  lines = csv.rows(tab.downloads()[0].text(), ',')[1..].list()
  expect shown.size == 84 and shown == lines.map(line => "{line[0]} {line[2..5].join(" ")}")
}

// One floor is poured on the first day, and its cladding takes it out of level on day 50.
fn one_quick_floor(target: Day) -> Plan {
  clips: List<Clip> = [
    Clip { id: 1, lane: :pour, start: 0, length: 1, pace: 1 },
    Clip { id: 2, lane: :west_cladding, start: 50, length: 1, pace: 1 },
  ]

  var plan = Plan { ..small_plan(), clips, target }
  plan.design.supports.west.cladding_load = 50_000
  plan
}

test "a replay whose target is the very first day ends there, level" {
  tab = open_with(one_quick_floor(0))
  tab.set_frame_rate(5)
  tab.click("Replay with corrections")
  wait(15s)
  expect tab.texts(css(".verdict")) == ["Every floor is level to within 1 mm."]
  expect tab.value("Survey day") == "2030-01-01"
}

test "a replay comes to rest on its target, wherever on the timeline that is" {
  set_time_limit(120s)

  // The squeezed years begin after day 120.
  target = each(0, 1, 50, 120, 121, last_day - 1, last_day)
  tab = open_with(one_quick_floor(target))
  tab.set_frame_rate(4)
  tab.click("Replay with corrections")
  wait(15s)
  expect tab.attribute("Scrub through time", "aria-valuenow") == "{target}"
  expect tab.is_visible("Play") and tab.count(css(".slab.out")) == 0
}

test "a table's columns are evenly spaced" {
  tab = open_with(small_plan())
  for topic in ["Corrections", "Readings"] {
    tab.click(topic)
    widths = tab.bounding_boxes(css(".sheet th")).map(box => box.width)
    expect widths.size >= 5 and widths.all(width => width.is_near(widths[0], 1.0))
  }
}

test "a tall tower's levels aren't cut short on a phone" {
  tab = open_with(Example.supertall.plan())
  tab.resize(390, 800)
  tab.click("Readings")
  tab.click("Level")
  expect not tab.overflows_horizontally(css(".sheet tr[aria-rowindex='2'] td:has(.east)"))
}
