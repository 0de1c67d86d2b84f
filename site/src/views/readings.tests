import test_tabs { css }
import ../page_helpers { enter, open_with, rows }
import ../rules/plan { Plan }
import ../samples { small_plan }

with test_tabs

test "the readings are those worked out by hand, in each measure" {
  tab = open_with(small_plan())
  tab.click("Readings")
  tab.click("Target")
  expect rows(tab) == [
    "4 3.0 0.0 0.0 3.0 -1.9",
    "3 9.0 3.0 12.0 12.0 0.5",
    "2 11.0 4.0 16.0 16.0 0.9",
    "1 8.0 3.0 12.0 12.0 0.4",
  ]
  tab.click("Off design")
  expect rows(tab)[2] == "2 -11.0 -4.0 -16.0 16.0 0.9"
  tab.click("Level")
  expect rows(tab)[2] == "2 7.9890 7.9960 7.9840 16.0 0.9"
  expect tab.count(css(".sheet .out")) == 4
  tab.click("Corrected")
  expect rows(tab)[2] == "2 8.0000 8.0000 8.0000 0.0 0.9"
  expect tab.count(css(".sheet .out")) == 0
}

test "a floor reads nothing before it's poured, and no settlement on that day" {
  tab = open_with(small_plan())
  tab.click("Readings")
  enter(tab, "Survey day", "2030-01-20")
  expect rows(tab) == ["2 0.0 0.0 0.0 0.0 0.0", "1 2.0 1.0 4.0 4.0 0.2"]
  tab.click("First day")
  expect tab.is_visible("No floor has been poured by this day.")
    and tab.is_disabled("Download readings")
}

test "the readings download as they're shown, on the survey day and with the corrections" {
  tab = open_with(Plan { ..small_plan(), tolerance: 4 })
  tab.click("Readings")
  tab.click("Target")
  tab.click("Corrected")
  expect tab.is_visible("Expected on Apr 11, 2030, corrected")
  tab.click("Download readings")
  expect tab.downloads()[0].name == "readings 2030-04-11 corrected.csv"

  // The three lowest floors are cast 10, 4 and 14 mm high.
  expect tab.downloads()[0].text().lines() == [
    "Floor,West settlement (mm),Core settlement (mm),East settlement (mm),"
      + "West level (m),Core level (m),East level (m),Out of level (mm),Lean east (mm)",
    "1,8.0,3.0,12.0,4.0020,4.0010,4.0020,2.0,0.4",
    "2,11.0,4.0,16.0,7.9990,8.0000,7.9980,2.0,0.9",
    "3,9.0,3.0,12.0,12.0010,12.0010,12.0020,2.0,0.5",
    "4,3.0,0.0,0.0,16.0000,16.0000,16.0000,0.0,-1.9",
  ]
}
