import test_tabs { css, open_blank_tab }
import ../page_helpers { enter, open_with, rows, saved_plan }
import ../rules/design { Figures }
import ../samples { small_plan }

with test_tabs

test "each field sets its own figure, of its own support" {
  tab = open_with(small_plan())
  tab.click("Figures")
  enter(tab, "East: Stiffness", "31")
  enter(tab, "East: Area", "2.5")
  enter(tab, "East: Floor load", "700")
  enter(tab, "East: Cladding load", "80")
  enter(tab, "East: Creep", "1.25")
  enter(tab, "East: Half time", "90")
  enter(tab, "East: Shrinkage", "0.4")
  enter(tab, "Storey height, 2.5–6 m", "3.25")
  enter(tab, "West to east, 10–100 m", "44")
  enter(tab, "Work begins", "2031-05-06")

  var expected = small_plan()
  expected.design.supports.east = Figures {
    stiffness: 31,
    area: 2.5,
    floor_load: 700,
    cladding_load: 80,
    creep: 1.25,
    half_time: 90,
    shrinkage: 0.4,
  }

  (expected.design.storey_height, expected.design.span) = (3.25, 44)
  expected.first_date = Date { year: 2031, month: 5, day: 6 }
  expect saved_plan(tab) == expected
}

test "a core that's half as stiff needs twice the correction" {
  tab = open_with(small_plan())
  tab.click("Figures")
  enter(tab, "Core: Stiffness", "20")
  tab.click("Corrections")
  expect rows(tab)[2] == "2 +11 +8 +16 0.0"
}

test "a figure that's out of range, or isn't a number, changes nothing" {
  tab = open_with(small_plan())
  tab.click("Figures")
  enter(tab, "West: Area", each("0", "-3", "wide", "", "200.1"))
  tab.focus("Play")
  expect tab.value("West: Area") == "1" and tab.is_disabled("Undo")
}

test "a figure that's turned down says what its range is" {
  tab = open_with(small_plan())
  tab.click("Figures")
  enter(tab, "Core: Creep", "7")
  expect tab.is_visible("Creep has to be from 0 to 5, with two decimals at most.")
    and tab.value("Core: Creep") == "0"
}

test "a tolerance that's turned down says what its range is" {
  tab = open_with(small_plan())
  enter(tab, "Tolerance, mm", each("0", "26", "2.5"))
  expect tab.is_visible("Tolerance has to be a whole number from 1 to 25.")
  expect tab.value("Tolerance, mm") == "1" and tab.is_disabled("Undo")
}

test "a storey height that's turned down says what its range is" {
  tab = open_with(small_plan())
  tab.click("Figures")
  enter(tab, "Storey height, 2.5–6 m", each("2.49", "6.01", "3.555", "tall"))
  expect tab.is_visible("Storey height has to be from 2.5 to 6, with two decimals at most.")
  expect tab.value("Storey height, 2.5–6 m") == "4.00" and tab.is_disabled("Undo")
}

test "a span or a pace that's turned down says what its range is" {
  tab = open_with(small_plan())
  tab.click("Figures")
  enter(tab, "West to east, 10–100 m", "9")
  expect tab.is_visible("West to east has to be a whole number from 10 to 100.")
  tab.click("Pouring: Floors 1–4")
  enter(tab, "Days a floor", "31")
  expect tab.is_visible("Days a floor has to be a whole number from 1 to 30.")
}

test "a storey height can have the reader's own decimal mark" {
  tab = open_blank_tab()
  tab.set_language("fr")
  tab.visit("/")
  tab.click("Figures")
  enter(tab, "Storey height, 2.5–6 m", "3,5")
  expect saved_plan(tab).design.storey_height == 3.5
}

test "letters in a figure are refused with its range, and leave nothing to undo" {
  tab = open_with(small_plan())
  tab.click("Figures")
  words = "Floor load has to be a whole number from 0 to 50000, with no thousands separator."
  for typed in ["abc", "20,000"] {
    enter(tab, "West: Floor load", typed)
    expect tab.is_visible(words) and tab.count(css(".toast")) == 1
    expect tab.value("West: Floor load") == "20000" and tab.is_disabled("Undo")
    tab.click("Dismiss")
  }

  tab.focus("Play")
  expect not tab.has_text(css("body"), "This isn't valid")
}

test "a figure can have the reader's own decimal mark" {
  tab = open_blank_tab()
  tab.set_language("fr")
  tab.visit("/")
  tab.click("Figures")
  enter(tab, "West: Creep", "2,34")
  expect saved_plan(tab).design.supports.west.creep == 2.34
}
