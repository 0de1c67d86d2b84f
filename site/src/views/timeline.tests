import test_tabs { css }
import ../page_helpers { enter, open_with }
import ../samples { small_plan }

with test_tabs

test "each clip is drawn over the days that it takes" {
  tab = open_with(small_plan())
  expect tab.texts(css(".clip")) == ["Floors 1–4", "1–2"]
  expect tab.attribute("West cladding: Floors 1–2", "style") == "left: 32.5%; width: 6.5%;"
  expect tab.attribute(css(".target-line"), "style") == "left: 65%;"
}

test "the ruler, the playhead and a pause are drawn at their own days" {
  tab = open_with(small_plan())
  tab.click("Add to Pause")
  expect tab.texts(css(".tick"))[..5] == ["2030", "Feb", "Mar", "Apr", "May"]
  expect tab.attribute(css(".tick", text: "Feb"), "style") == "left: 20.15%;"
  expect tab.attribute(css(".playhead"), "style") == "left: 25.35%;"
  expect tab.attribute(css(".stoppage"), "style") == "left: 25.35%; right: 65.55%;"
  expect tab.texts(css(".progress")) == ["3 of 4 floors poured · paused"]
}

test "the target's line stops short of the words about the squeezed years" {
  tab = open_with(small_plan())
  line = tab.bounding_box(css(".target-line"))
  expect line.y + line.height <= tab.bounding_box(css(".afterward span")).y
}

test "the pouring lane is shaded to the end of the last cast floor's day" {
  tab = open_with(small_plan())
  expect tab.count(css(".cast-so-far, .cast-count")) == 0
  enter(tab, "Floors cast", "2")
  expect tab.attribute(css(".cast-so-far"), "style") == "width: 13%;"
  expect tab.texts(css(".cast-count")) == ["2 cast"]
}
