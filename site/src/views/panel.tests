import test_tabs { css }
import ../page_helpers { enter, open_with }
import ../samples { small_plan }

with test_tabs

test "a support that's overloaded is named until it's made larger" {
  tab = open_with(small_plan())
  tab.click("Figures")
  expect tab.texts(css(".stress")) == ["100.0", "40.0", "160.0"]
  expect tab.has_text(css(".overload"), "Overloaded: west, east.")
  enter(tab, "West: Area", "2.5")
  enter(tab, "East: Area", "4")
  expect tab.count(css(".overload")) == 0
}
