import test_tabs { BrowserTab, css, open_tab, wait }
import ../page_helpers { enter, heights, open_with, rows, saved_plan }
import ../rules/plan { Plan }
import ../samples { small_plan, small_surveyed }

with test_tabs

const step = "Step, mm"

fn open_at(tolerance: Str) -> BrowserTab {
  tab = open_with(small_plan())
  enter(tab, "Tolerance, mm", tolerance)
  tab
}

fn notices(tab: BrowserTab) -> List<Text> { tab.texts(css(".finer-step p")) }

test "the table, the download and the replay all have the step's figures" {
  tab = open_at("8")
  expect tab.texts(css(".goal option")) == ["1", "2", "5", "10"]
  expect rows(tab) == ["4 +3 +0 +0 0.0", "1–3 +10 +4 +14 2.0"]
  tab.type(step, "5")
  expect rows(tab) == ["4 +5 +0 +0 2.0", "1–3 +10 +5 +15 3.0"] and notices(tab) == []
  tab.click("Download corrections")
  expect tab.downloads()[0].text().lines()[2] == "2,2030-01-20,10,5,15,to cast"

  tab.set_frame_rate(5)
  tab.click("Replay with corrections")
  wait(15s)
  expect tab.texts(css(".verdict")) == ["Every floor is level to within 8 mm."]
  tab.click("Readings")
  expect rows(tab)[3] == "1 8.0 3.0 12.0 3.0 0.4"
  tab.click("Level")
  expect rows(tab)[3] == "1 4.0020 4.0020 4.0030 3.0 0.4"
}

test "halves go up" {
  tab = open_at("2")
  tab.type(step, "2")
  expect rows(tab) == ["4 +4 +0 +0 1.0", "3 +10 +4 +12 1.0", "2 +12 +4 +16 1.0", "1 +8 +4 +12 1.0"]
}

test "a change of step is one step to undo, and is saved" {
  tab = open_at("10")
  tab.type(step, "10")
  expect rows(tab) == ["4 +0 +0 +0 3.0", "3 +10 +0 +10 4.0", "2 +10 +0 +20 8.0", "1 +10 +0 +10 5.0"]
  tab.click("Undo")
  expect tab.value(step) == "1" and tab.value("Tolerance, mm") == "10"
  tab.click("Redo")
  tab.reload()
  expect tab.value(step) == "10"
}

test "a floor is cast in the step of the day, and keeps its heights when that changes" {
  tab = open_at("5")
  enter(tab, "Floors cast", "2")
  tab.type(step, "5")
  expect heights(tab, 1) == "10/4/14" and heights(tab, 2) == "10/4/14"
  expect rows(tab) == ["4 +5 +0 +0 2.0", "3 +10 +5 +10 4.0"]
  enter(tab, "Floors cast", "3")
  expect heights(tab, 3) == "10/5/10"
  enter(tab, "Floor 3: East height", "13")
  tab.type(step, "1")
  expect heights(tab, 3) == "10/5/13" and rows(tab) == ["4 +3 +0 +0 0.0"]
}

test "a change of step changes nothing else that's saved" {
  plan = Plan { ..small_surveyed(), tolerance: 10 }
  tab = open_with(plan)
  tab.type(step, "10")
  expect saved_plan(tab) == Plan { ..plan, step: 10 }
}

test "the office tower takes a step of 5, and starts again with 1" {
  tab = open_tab("/")
  tab.type(step, "5")
  shown = rows(tab)
  expect shown.size == 23 and shown[0].starts_with("40 +45 +25 +60 ")
  expect shown[22].starts_with("1 +5 +0 +5 ")
    and shown.any(it => it.starts_with("22–30 +60 +30 +85 "))
  worst = shown.max_by(row => row.split(' ').list()[4].to_float() else panic("it's a number"))
  expect worst?.starts_with("3 ") == true and worst?.ends_with(" 4.4") == true

  for button in ["Start from", "Office tower", "Replace it"] { tab.click(button) }
  expect tab.value(step) == "1" and rows(tab).has("21–30 +60 +30 +84 2.2")
}

test "a step that would leave a floor out gives way to a finer one, until it fits" {
  tab = open_at("7")
  tab.type(step, "10")
  expect tab.value(step) == "5" and rows(tab) == ["4 +5 +0 +0 2.0", "1–3 +10 +5 +15 3.0"]
  expect notices(tab) == [
    "Rounding to 10 mm would leave a floor more than 7 mm out of level, so the step is 5 for now. "
      + "It will be 10 when that fits, as it always does at a tolerance of 10.",
  ]

  // In steps of 10, floor 2 is 8 mm out.
  tab.reload()
  enter(tab, "Tolerance, mm", "8")
  expect tab.value(step) == "10" and notices(tab) == [] and rows(tab)[2] == "2 +10 +0 +20 8.0"
  enter(tab, "Tolerance, mm", "3")
  expect tab.value(step) == "2" and rows(tab)[2] == "2 +12 +4 +16 1.0"
}

test "the field goes on showing the step in use when a coarser one is turned down" {
  tab = open_at("7")
  for choice in ["5", "10"] { tab.type(step, choice) }
  expect tab.value(step) == "5" and notices(tab).size == 1
}

test "the finer step is what's cast, and can be kept" {
  tab = open_with(Plan { ..small_plan(), tolerance: 7, step: 10 })
  enter(tab, "Floors cast", "2")
  expect heights(tab, 2) == "10/5/15" and tab.value(step) == "5"
  expect notices(tab)[0].ends_with("Floors that are already cast count in this too.")
  tab.click("Keep a step of 5")
  expect notices(tab) == []
  enter(tab, "Tolerance, mm", "10")
  expect tab.value(step) == "5"
}

test "the help explains the step" {
  tab = open_tab("/")
  tab.click("How it works")
  expect tab.is_visible("Corrections come in steps.")
}
