import test_tabs { css }
import ../page_helpers { open_with, point_at_day }
import ../samples { small_plan }

with test_tabs

test "scrubbing builds the tower, and ends when the pointer is let go" {
  tab = open_with(small_plan())
  point_at_day(tab, ".ruler", 5.0)
  tab.pointer_down()
  expect tab.count(css(".slab")) == 0
  point_at_day(tab, ".ruler", 19.0)
  expect tab.value("Survey day") == "2030-01-20" and tab.count(css(".slab")) == 2
  tab.pointer_up()
  point_at_day(tab, ".ruler", 80.0)
  expect tab.value("Survey day") == "2030-01-20"
}

test "the arrow keys step through the days, and stop at the first" {
  tab = open_with(small_plan())
  tab.click("First day")
  tab.press_in("Scrub through time", "left")
  tab.press("shift+right")
  tab.press("right")
  expect tab.value("Survey day") == "2030-01-09"
}
