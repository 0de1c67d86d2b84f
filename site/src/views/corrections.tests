import csv
import test_tabs
import ../examples { Example }
import ../page_helpers { enter, open_with, rows }
import ../rules/plan { Plan }
import ../samples { small_plan }

with test_tabs

test "a looser tolerance lets floors share a correction" {
  tab = open_with(small_plan())
  expect rows(tab) == ["4 +3 +0 +0 0.0", "3 +9 +3 +12 0.0", "2 +11 +4 +16 0.0", "1 +8 +3 +12 0.0"]
  enter(tab, "Tolerance, mm", "4")
  expect rows(tab) == ["4 +3 +0 +0 0.0", "1–3 +10 +4 +14 2.0"]
}

test "a target before the last pour is explained, and leaves no floor out" {
  tab = open_with(small_plan())
  enter(tab, "Level by", "2030-01-15")
  expect tab.is_visible(
    "The top floor isn't poured until Feb 9, 2030, so the corrections are for that day."
  )
  expect rows(tab) == ["4 +0 +0 +0 0.0", "3 +6 +3 +12 0.0", "2 +8 +4 +16 0.0", "1 +6 +3 +12 0.0"]
  tab.click("Download corrections")
  expect tab.downloads()[0].name == "corrections for 2030-02-09.csv"
}

test "a tall tower's table gives every floor the figures that its download does" {
  tab = open_with(Plan { ..Example.supertall.plan(), tolerance: each(1, 10) })
  var shown = List<Text>()
  for row in rows(tab).reversed() {
    [floors, west, core, east, _] =
      row.replace("+", "").split_text(" ") else panic("a row has five cells")
    ends = floors.split_text("–").filter_map(number => number.to_int())
    for floor in ends[0]..=ends[ends.size - 1] { shown.push("{floor} {west} {core} {east}") }
  }

  tab.click("Download corrections")
  lines = csv.rows(tab.downloads()[0].text(), ',')[1..].list()
  expect shown.size == 84 and shown == lines.map(line => "{line[0]} {line[2..5].join(" ")}")
}
