import test_tabs { css }
import ../page_helpers { open_with, points }
import ../samples { small_plan }

with test_tabs

test "the exaggeration is what the page says that it is" {
  tab = open_with(small_plan())
  tab.type("Exaggeration", "100")
  expect tab.texts(css(".exaggeration")) == ["Movement drawn ×100"]
  expect points(tab, ".slab:nth-child(1)")
    == "100.60,450.00 180.60,447.00 220.60,447.00 300.60,456.00"

  // The first floor's east side sinks 12 mm, and may take four fifths of its 4 m storey.
  tab.type("Exaggeration", "400")
  expect tab.texts(css(".exaggeration")) == ["Movement drawn ×266, the most that fits"]
}
