import test_tabs { css, role }
import ../page_helpers { choose_date, enter, expect_refused, open_with, point_at_day, saved_plan }
import ../samples { small_cast }

with test_tabs

test "a clip's edit that's refused names its floor, and leaves no step to undo" {
  tab = open_with(small_cast(2))
  enter(tab, "Survey day", "2030-01-15")
  tab.click("Pouring: Floors 1–4")
  tab.click("Add to Pause")
  expect_refused(tab, "Floor 2 is cast, so its pour date can't change.", small_cast(2))
  enter(tab, role(:field, "Floors"), "1")
  expect_refused(tab, "Floor 2 is cast, so it can't be removed.", small_cast(2))
  tab.click("Delete")
  expect_refused(tab, "Floor 1 is cast, so it can't be removed.", small_cast(2))
  enter(tab, "Days a floor", "9")
  expect_refused(tab, "Floor 1 is cast, so its pour date can't change.", small_cast(2))
  expect tab.value(role(:field, "Floors")) == "4" and tab.value("Days a floor") == "10"
}

test "the storey height and the first day are fixed while a floor is cast, and the span isn't" {
  tab = open_with(small_cast(2))
  tab.click("Figures")
  enter(tab, "Storey height, 2.5–6 m", "3.5")
  expect tab.value("Storey height, 2.5–6 m") == "4.00"
  expect_refused(tab, "The storey height can't change while a floor is cast.", small_cast(2))
  enter(tab, "Work begins", "2030-01-02")
  expect tab.value("Work begins") == "2030-01-01"
  expect_refused(tab, "The day that work begins can't change while a floor is cast.", small_cast(2))
  enter(tab, "West to east, 10–100 m", "30")
  expect saved_plan(tab).design.span == 30
}

test "a date that's refused as it's chosen isn't refused again on leaving its field" {
  tab = open_with(small_cast(2))
  tab.click("Pouring: Floors 1–4")
  for _ in 0..2 {
    choose_date(tab, "Start", "2030-01-02")
    tab.focus("Play")
    expect tab.value("Start") == "2030-01-01"
    expect_refused(tab, "Floor 1 is cast, so its pour date can't change.", small_cast(2))
  }
}

test "a clip with cast floors stays put under a drag, and the drop says why" {
  tab = open_with(small_cast(2))
  point_at_day(tab, ".lane[data-lane=pour]", 10.0)
  tab.pointer_down()
  for day in [15.0, 25.0] { point_at_day(tab, ".lane[data-lane=pour]", day) }
  expect tab.value("Start") == "2030-01-01" and tab.count(css(".toast")) == 0
  tab.pointer_up()
  expect_refused(tab, "Floor 1 is cast, so its pour date can't change.", small_cast(2))
}
