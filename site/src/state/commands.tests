import test_tabs { css }
import ../page_helpers { open_with }
import ../samples { small_plan }

with test_tabs

test "the shortcuts do what the help says" {
  tab = open_with(small_plan())
  tab.click("Add to Pause")
  tab.press("ctrl+z")
  expect tab.count(css(".clip")) == 2
  tab.press("ctrl+shift+z")
  expect tab.count(css(".clip")) == 3
  tab.press("c")
  expect tab.attribute("Corrected", "aria-pressed") == "true"
  tab.press("p")
  expect tab.is_visible("Stop")
  tab.press("p")
  tab.press("?")
  expect tab.is_visible("Corrections on or off")
  tab.click("Close")
  expect not tab.is_visible("Corrections on or off") and tab.is_visible("Play")
}
