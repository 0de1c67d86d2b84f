import test_tabs { BrowserTab, css, open_tab }
import ../examples { Example }
import ../page_helpers { enter, numbers, open_with, rows, saved_plan }
import ../samples { small_cast, small_plan, small_surveyed }

with test_tabs

const field = "Floor, west, core, east, in mm above design"

fn add_lines(tab: BrowserTab, text: Str) {
  tab.click("Surveys")
  tab.type(field, text)
  tab.click("Add to this survey")
}

fn shares(tab: BrowserTab) -> Text { tab.texts(css(".shares span")).join(", ") }

fn listed(tab: BrowserTab) -> List<Text> { tab.texts(css(".surveys [aria-pressed]")) }

test "a survey is compared with the cast heights, under the current figures" {
  tab = open_with(small_cast(3))
  add_lines(tab, "1,2,0,-3\n2\t2.5\t0\t-4")
  expect rows(tab) == [
    "2 West 2.5 3.0 -0.5",
    "2 Core 0.0 0.0 0.0",
    "2 East -4.0 0.0 -4.0",
    "1 West 2.0 2.0 0.0",
    "1 Core 0.0 0.0 0.0",
    "1 East -3.0 0.0 -3.0",
  ]

  expect shares(tab) == "West 104%, Core 100%, East 125%"
  expect tab.value(field) == "" and saved_plan(tab) == small_surveyed()
  tab.click("Corrections")
  expect rows(tab) == ["4 +3 +0 +0 0.0"]
  tab.click("Figures")
  enter(tab, "East: Floor load", "50000")
  tab.click("Surveys")
  expect rows(tab)[2] == "2 East -4.0 -4.0 0.0" and rows(tab)[5] == "1 East -3.0 -3.0 0.0"
  expect shares(tab) == "West 104%, Core 100%, East 100%"
}

test "a bad line is named with its reason, and the text stays" {
  set_time_limit(120s)
  tab = open_with(small_surveyed())
  range = "has to be a number from −999.9 to 999.9, with one decimal at most."
  for (text, words) in [
    ("1,0,0,0\n4,3,0,0", "Line 2: floor 4 isn't cast."),
    ("1,2,0", "Line 1: give just a floor, west, core and east, with commas or tabs between them."),
    ("1,2.55,0,0", "Line 1: west {range}"),
    ("1,1000,0,0", "Line 1: west {range}"),
    ("\n1,0,0,0\n1,0,0,0", "Line 3: floor 1 is given twice."),
  ] {
    add_lines(tab, text)
    expect tab.texts(css("form [role=alert]")) == [words] and tab.value(field) == text
  }

  enter(tab, "Survey day", "2030-01-19")
  expect tab.count(css("form [role=alert]")) == 0
  add_lines(tab, "2,0,0,0")
  expect tab.is_visible("Line 1: floor 2 wasn't poured by the survey day.")
  expect saved_plan(tab) == small_surveyed() and tab.is_disabled("Undo")
}

test "refused lines wait while their floor is cast" {
  tab = open_with(small_plan())
  add_lines(tab, "1,2,0,-3")
  expect tab.is_visible("Only cast floors can be surveyed. Set Floors cast, under Corrections.")
  tab.click("Corrections")
  enter(tab, "Floors cast", "1")
  tab.click("Surveys")
  tab.click("Add to this survey")
  expect rows(tab).size == 3
}

test "surveys are listed by date, and each can be chosen, or deleted and brought back" {
  tab = open_with(small_surveyed())
  add_lines(tab, "2,3,0,0")
  enter(tab, "Survey day", "2030-01-30")
  add_lines(tab, "3,9,3,12")
  expect listed(tab) == ["Jan 30, 2030", "Feb 9, 2030"] and shares(tab) == "West –, Core –, East –"
  tab.click("Feb 9, 2030")
  expect tab.value("Survey day") == "2030-02-09"
    and shares(tab) == "West 100%, Core 100%, East 111%"
  tab.click("Delete the survey of Feb 9, 2030")
  expect listed(tab) == ["Jan 30, 2030"]
    and tab.is_visible("Nothing has been measured on this day.")
  tab.click("Undo")
  expect rows(tab).size == 6
}

test "lowering the count drops those floors' measurements, and one Undo brings it all back" {
  var plan = small_surveyed()
  plan.design.supports.east.floor_load = 50_000
  tab = open_with(plan)
  enter(tab, "Floors cast", "1")
  tab.click("Drop them")
  expect tab.value("Floor 1: East height") == "12" and rows(tab)[2] == "2 +11 +4 +20 0.0"
  tab.click("Surveys")
  expect rows(tab) == ["1 West 2.0 2.0 0.0", "1 Core 0.0 0.0 0.0", "1 East -3.0 -3.0 0.0"]
  tab.click("Undo")
  tab.reload()
  expect tab.value("Floors cast") == "3" and saved_plan(tab) == plan
  tab.click("Surveys")
  expect rows(tab).size == 6
}

test "an example that's been cast and surveyed is cleared only after asking" {
  tab = open_tab("/")
  enter(tab, "Floors cast", "1")
  add_lines(tab, "1,0,0,0")
  tab.click("Start from")
  tab.click("Office tower")
  expect saved_plan(tab).cast[0].measured.size == 1
  tab.click("Replace it")
  expect saved_plan(tab) == Example.office.plan() and listed(tab) == []
}

test "two tabs that are typed in at once both add to the survey" {
  tab = open_with(small_cast(3))
  other = open_tab("/")
  tab.click("Surveys")
  tab.type(field, "1,2,0,-3")
  add_lines(other, "2,2.5,0,-4")
  tab.click("Add to this survey")
  expect saved_plan(tab) == small_surveyed() and rows(other).size == 6
}

test "typing lines stops the playing, and Undo's keys there leave the plan alone" {
  tab = open_with(small_cast(3))
  add_lines(tab, "1,2,0,-3")
  tab.click("Play")
  tab.press_in(field, "ctrl+z")
  expect tab.is_visible("Play") and listed(tab).size == 1
}

test "measurements are dots on the corrected chart, on their own day" {
  tab = open_with(small_surveyed())
  tab.click("Surveys")
  expect tab.count(css(".dot")) == 0
  tab.click("corrected chart")
  expect tab.count(css(".dot")) == 6

  // The gauge stretches to run from -4 to 16 mm, so a millimetre is 12 units, and 0 is at 92.
  for (y, xs) in [(444, [116.0, 92.0, 56.0]), (404, [122.0, 92.0, 44.0])] {
    expect Support.all.map(it => numbers(tab, ".dot.{it.name}[cy='{y}']", ["cx"])[0]) == xs
  }

  tab.press_in("Scrub through time", "right")
  expect tab.count(css(".dot")) == 0
}

test "a decimal comma can't stand in for a missing column" {
  tab = open_tab("/")
  enter(tab, "Floors cast", "26")
  enter(tab, "Survey day", "2027-11-15")
  add_lines(tab, "20, 30, 15, 40\n1\t2,5\t3")
  expect listed(tab) == []
  expect tab.texts(css("form [role=alert]")) == [
    "Line 2: put tabs or commas between the values, and not both. Write a decimal with a point.",
  ]

  add_lines(tab, "20, 30, 15, 40\n1\t2.5\t1\t3")
  expect listed(tab) == ["Nov 15, 2027"]
  expect tab.texts(css(".survey td:nth-child(3)")) == ["30.0", "15.0", "40.0", "2.5", "1.0", "3.0"]
}

test "a measurement can end in a point, but a floor's number can't" {
  tab = open_with(small_cast(3))
  expect tab.value("Survey day") == "2030-02-09"
  add_lines(tab, "1., 2, 0, -3")
  expect tab.texts(css("form [role=alert]"))
    == ["Line 1: begin with a floor's number, counting from 1."]
  add_lines(tab, "1, 2., 0, -3")
  expect tab.texts(css(".survey td:nth-child(3)")) == ["2.0", "0.0", "-3.0"]
}
