import test_tabs { BrowserTab, css, open_tab, role }
import ../examples { Example }
import ../page_helpers { enter, expect_refused, heights, open_with, point_at_day, rows, saved_plan }
import ../rules/editing { edited }
import ../samples { heavier_east, small_cast, small_plan }

with test_tabs

fn named(tab: BrowserTab) -> List<Text> { tab.texts(css(".misses li")) }

test "cast floors keep their heights under new figures, and are named if they'll miss" {
  tab = open_with(small_plan())
  enter(tab, "Floors cast", "2")
  expect rows(tab) == ["4 +3 +0 +0 0.0", "3 +9 +3 +12 0.0"] and named(tab) == []
  expect tab.texts(css(".cast td:nth-child(2)")) == ["Jan 20, 2030", "Jan 10, 2030"]
  tab.click("Figures")
  enter(tab, "East: Floor load", "50000")
  tab.click("Corrections")
  expect heights(tab, 1) == "8/3/12" and heights(tab, 2) == "11/4/16"
  expect tab.is_visible("2 cast floors will be more than 1 mm out of level on Apr 11, 2030.")
  expect named(tab) == ["Floor 1: 3.0 mm", "Floor 2: 4.0 mm"]
  expect tab.texts(css(".cast .out")) == ["4.0", "3.0"]
  expect rows(tab) == ["4 +3 +0 +0 0.0", "3 +9 +3 +15 0.0"]
}

test "the download has the cast heights, and each floor's status" {
  tab = open_with(heavier_east())
  tab.click("Download corrections")
  enter(tab, "Floors cast", "3")
  tab.click("Download corrections")
  expect tab.downloads()[0].text().lines()[2..4]
    == ["2,2030-01-20,11,4,16,cast out of tolerance", "3,2030-01-30,9,3,15,to cast"]
  expect tab.downloads()[1].text().lines()[3] == "3,2030-01-30,9,3,15,cast"
}

test "an overtyped height moves a floor's corrected level, and not its settlement" {
  tab = open_with(small_cast(2))
  enter(tab, "Floor 1: West height", "7")
  expect tab.texts(css(".cast td:last-child span")) == ["0.0", "1.0"] and named(tab) == []
  enter(tab, "Floor 1: West height", "−2")
  expect named(tab) == ["Floor 1: 10.0 mm"]
  for button in ["Readings", "Target", "Corrected"] { tab.click(button) }
  expect rows(tab)[3] == "1 8.0 3.0 12.0 10.0 0.4"
  tab.click("Level")
  expect rows(tab)[3] == "1 3.9900 4.0000 4.0000 10.0 0.4"
  tab.click("As designed")
  expect rows(tab)[3] == "1 3.9920 3.9970 3.9880 12.0 0.4"
}

test "each height's field sets its own support, up to the limits" {
  tab = open_with(small_cast(2))
  enter(tab, "Floor 2: Core height", "999")
  enter(tab, "Floor 2: East height", "-999")
  tab.reload()
  expect heights(tab, 1) == "8/3/12" and heights(tab, 2) == "11/999/-999"
}

test "lowering the count asks first" {
  tab = open_with(heavier_east())
  enter(tab, "Floors cast", "1")
  tab.click("Keep them")
  expect tab.value("Floors cast") == "2" and tab.is_disabled("Undo")
  enter(tab, "Floors cast", "1")
  tab.click("Drop them")
  expect heights(tab, 1) == "8/3/12" and rows(tab)[2] == "2 +11 +4 +20 0.0"
}

test "a yes to lowering the count casts nothing that another tab has dropped meanwhile" {
  tab = open_with(small_cast(3))
  other = open_tab("/")
  enter(tab, "Floors cast", "2")
  enter(other, "Floors cast", "1")
  other.click("Drop them")
  tab.click("Drop them")
  expect saved_plan(tab) == small_cast(1)
}

test "a run of floors that share a correction is cut where the casting has reached" {
  tab = open_tab("/")
  enter(tab, "Floors cast", "26")
  expect rows(tab).last()?.starts_with("27–30 +60 +30 +84") == true
  expect heights(tab, 26) == "60/30/84"
}

test "a tower that's all cast can still be replayed and downloaded" {
  tab = open_with(small_cast(3))
  expect tab.is_visible("Still to cast")
  enter(tab, "Floors cast", "4")
  expect not tab.is_visible("Still to cast")
  expect not tab.is_disabled("Replay with corrections")
    and not tab.is_disabled("Download corrections")
}

test "every named floor shows, on a phone and on a laptop" {
  (width, cast, misses) = each((390, 26, 20), (1280, 40, 34))
  var plan = edited(Example.office.plan(), :cast_up_to(cast))
  plan.design.supports.west.creep = 2.34
  plan.design.supports.east.creep = 2.34
  tab = open_with(plan)
  tab.resize(width, 800)
  (list, lines) = (tab.bounding_box(css(".misses ul")), tab.bounding_boxes(css(".misses li")))
  expect lines.size == misses
  expect lines.all(line => line.y + line.height <= list.y + list.height + 0.5)
}

test "a clip's edit that's refused names its floor, and leaves no step to undo" {
  tab = open_with(small_cast(2))
  enter(tab, "Survey day", "2030-01-15")
  tab.click("Pouring: Floors 1–4")
  tab.click("Add to Pause")
  expect_refused(tab, "Floor 2 is cast, so its pour date can't change.", small_cast(2))
  enter(tab, role(:field, "Floors"), "1")
  expect_refused(tab, "Floor 2 is cast, so it can't be removed.", small_cast(2))
  tab.click("Delete")
  expect_refused(tab, "Floor 1 is cast, so it can't be removed.", small_cast(2))
  enter(tab, "Days a floor", "9")
  expect_refused(tab, "Floor 1 is cast, so its pour date can't change.", small_cast(2))
  expect tab.value(role(:field, "Floors")) == "4" and tab.value("Days a floor") == "10"
}

test "the storey height and the first day are fixed while a floor is cast, and the span isn't" {
  tab = open_with(small_cast(2))
  tab.click("Figures")
  enter(tab, "Storey height, 2.5–6 m", "3.5")
  expect tab.value("Storey height, 2.5–6 m") == "4.00"
  expect_refused(tab, "The storey height can't change while a floor is cast.", small_cast(2))
  enter(tab, "Work begins", "2030-01-02")
  expect tab.value("Work begins") == "2030-01-01"
  expect_refused(tab, "The day that work begins can't change while a floor is cast.", small_cast(2))
  enter(tab, "West to east, 10–100 m", "30")
  expect saved_plan(tab).design.span == 30
}

test "a clip with cast floors stays put under a drag, and the drop says why" {
  tab = open_with(small_cast(2))
  point_at_day(tab, ".lane[data-lane=pour]", 10.0)
  tab.pointer_down()
  for day in [15.0, 25.0] { point_at_day(tab, ".lane[data-lane=pour]", day) }
  expect tab.value("Start") == "2030-01-01" and tab.count(css(".toast")) == 0
  tab.pointer_up()
  expect_refused(tab, "Floor 1 is cast, so its pour date can't change.", small_cast(2))
}
