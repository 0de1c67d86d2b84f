import test_tabs { BrowserTab, css }
import ../page_helpers { numbers, open_with, points }
import ../rules/plan { Plan }
import ../samples { small_plan }

with test_tabs

fn trace(tab: BrowserTab, support: Str) -> List<Text> {
  points(tab, ".history .{support}").split_text(" ").map(point => "{point}")
}

test "a floor's history begins on the day that it's poured" {
  tab = open_with(small_plan())
  tab.type("Floor to follow", "Floor 2")
  expect tab.texts(css(".limit")) == ["+1", "−16"]

  // Day 19 is 12.35% of the way along. A millimetre is 90/17 units, and the top of the gauge is
  // at 5.
  expect trace(tab, "east").first() == "12.35,10.29"
  expect trace(tab, "east").last() == "100.00,95.00"
  expect trace(tab, "core").last() == "100.00,31.47"
  expect trace(tab, "west").last() == "100.00,68.53"
}

test "a corrected floor's history comes down to its design level" {
  tab = open_with(small_plan())
  tab.type("Floor to follow", "Floor 2")
  tab.click("Corrected")
  expect tab.texts(css(".limit")) == ["+16", "−1"]
  expect trace(tab, "east").first() == "12.35,5.00" and trace(tab, "east").has("65.00,89.71")
}

test "a click on the tower follows that floor, for as long as there is one" {
  tab = open_with(small_plan())
  expect tab.texts(css(".followed")) == ["Floor 3"]
  tab.click(css(".storey:nth-of-type(4)"))
  expect tab.texts(css(".followed")) == ["Floor 2"]
  expect tab.texts(css(".offsets strong")) == ["−8.0", "−4.0", "−16.0"]
  expect tab.texts(css(".offsets span")) == ["West −8.0", "Core −4.0", "East −16.0"]
  tab.press_in("Pouring: Floors 1–4", "delete")
  expect tab.count(css(".followed")) == 0 and tab.count(css(".history polyline")) == 0
}

test "the history's band is the tolerance on each side of the design level" {
  tab = open_with(Plan { ..small_plan(), tolerance: 4 })
  tab.type("Floor to follow", "Floor 2")

  // The gauge runs from 4 down to -16 mm in 90 units, so a millimetre is 4.5.
  expect numbers(tab, ".history .tolerance", ["y", "height"]) == [5.0, 36.0]
}
