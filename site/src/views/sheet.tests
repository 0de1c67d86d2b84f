import test_tabs { BrowserTab, css, open_tab }
import ../examples { Example }
import ../page_helpers { enter, open_with, rows }
import ../rules/editing { edited }
import ../rules/plan { Plan }
import ../samples { small_plan, softest_plan }

with test_tabs

const window_widths = [320, 360, 375, 1366, 1920]

fn show_levels(tab: BrowserTab) {
  tab.click("Readings")
  tab.click("Level")
}

test "levels from 100 m up show their millimetres, on a phone and on a laptop" {
  tab = open_tab("/")
  show_levels(tab)
  for width in window_widths {
    tab.resize(width, 800)
    expect rows(tab)[0].starts_with("37 133.2000 133.2000 133.2000 ")
    expect rows(tab)[9].starts_with("28 100.7802 100.7896 100.7701 ")
    expect not tab.overflows_horizontally(css(".sheet td"))
  }
}

test "none of the supertall's levels is cut short" {
  set_time_limit(120s)
  tab = open_with(Example.supertall.plan())
  tab.click("Target")
  show_levels(tab)
  for width in window_widths {
    tab.resize(width, 800)
    expect rows(tab)[0].starts_with("84 335.")
    expect not tab.overflows_horizontally(css(".sheet td"))
  }
}

// A figure may be a cell's text, or be in a field. Figures is a form that's laid out as a table.
const figures = ".sheet :is(td, input), .figures :is(input, .stress)"

test "every table shows the longest figures whole, and the page never scrolls sideways" {
  set_time_limit(120s)
  plan = edited(each(softest_plan(), Example.supertall.plan()), :cast_up_to(50))
  lines = "50,-999.9,999.9,-999.9"
  tab = open_with(
    edited(edited(plan, :add_measurements(10_957, lines)), :set_cast_height(49, :east, -999))
  )
  tab.click("30 years")

  // A scrollbar leaves 305 px of 320.
  tab.resize(each(305, 375, 700, 1366), 800)
  for button in ["Corrections", "Surveys", "Figures", "Readings", "Off design", "Level"] {
    tab.click(button)
    expect tab.count(css(figures)) >= 15 and not tab.overflows_horizontally(css(figures))
    expect not tab.overflows_horizontally(css("html"))
  }
}

test "a tall tower's levels aren't cut short on a phone" {
  tab = open_with(Example.supertall.plan())
  tab.resize(390, 800)
  tab.click("Readings")
  tab.click("Level")
  expect not tab.overflows_horizontally(css(".sheet tr[aria-rowindex='2'] td:has(.east)"))
}

test "a table's columns are evenly spaced" {
  tab = open_with(small_plan())
  for topic in ["Corrections", "Readings"] {
    tab.click(topic)
    widths = tab.bounding_boxes(css(".sheet th")).map(box => box.width)
    expect widths.size >= 5 and widths.all(width => width.is_near(widths[0], 1.0))
  }
}

test "each table downloads, with a line for every floor" {
  tab = open_with(Plan { ..small_plan(), tolerance: 4 })
  tab.click("Download corrections")
  tab.click("Readings")
  tab.click("Download readings")
  [corrections, readings] = tab.downloads() else panic("there are two downloads")
  expect corrections.name == "corrections for 2030-04-11.csv"
  expect corrections.text().lines() == [
    "Floor,Poured,West above design (mm),Core above design (mm),East above design (mm),Status",
    "1,2030-01-10,10,4,14,to cast",
    "2,2030-01-20,10,4,14,to cast",
    "3,2030-01-30,10,4,14,to cast",
    "4,2030-02-09,3,0,0,to cast",
  ]

  expect readings.name == "readings 2030-02-09 as designed.csv"
  expect readings.text().lines().size == 5
  expect readings.text().lines()[1] == "1,6.0,3.0,12.0,3.9940,3.9970,3.9880,12.0,0.6"
}

fn floors(tab: BrowserTab) -> Text { rows(tab).map(row => "{row.cut(' ').0}").join(" ") }

fn sort_by_west(tab: BrowserTab) { tab.click(css(".sheet:not(.cast) th button", text: "West")) }

test "a click on a heading sorts that table alone, and not its download" {
  tab = open_with(small_plan())
  for button in ["Readings", "Target"] { tab.click(button) }
  sort_by_west(tab)
  expect floors(tab) == "4 1 3 2"
  sort_by_west(tab)
  expect floors(tab) == "2 3 1 4"
  tab.click("Download readings")
  expect tab.downloads()[0].text().lines()[1..].map(line => "{line.cut(',').0}")
    == ["1", "2", "3", "4"]
  tab.click("Corrections")
  expect floors(tab) == "4 3 2 1"
  sort_by_west(tab)
  expect floors(tab) == "4 1 3 2"
}

test "Corrections keeps its order while it's hidden because every floor is cast" {
  tab = open_with(small_plan())
  sort_by_west(tab)
  enter(tab, "Floors cast", "4")
  expect tab.count(css(".sheet:not(.cast)")) == 0
  tab.click("Undo")
  expect floors(tab) == "4 1 3 2"
}
