import test_tabs { css, wait }
import ../page_helpers { enter, open_with, point_at_day }
import ../samples { small_plan }

with test_tabs

test "each clip is drawn over the days that it takes" {
  tab = open_with(small_plan())
  expect tab.texts(css(".clip")) == ["Floors 1–4", "1–2"]
  expect tab.attribute("West cladding: Floors 1–2", "style") == "left: 32.5%; width: 6.5%;"
  expect tab.attribute(css(".target-line"), "style") == "left: 65%;"
}

test "scrubbing builds the tower, and ends when the pointer is let go" {
  tab = open_with(small_plan())
  point_at_day(tab, ".ruler", 5.0)
  tab.pointer_down()
  expect tab.count(css(".slab")) == 0
  point_at_day(tab, ".ruler", 19.0)
  expect tab.value("Survey day") == "2030-01-20" and tab.count(css(".slab")) == 2
  tab.pointer_up()
  point_at_day(tab, ".ruler", 80.0)
  expect tab.value("Survey day") == "2030-01-20"
}

test "the arrow keys step through the days, and stop at the first" {
  tab = open_with(small_plan())
  tab.click("First day")
  tab.press_in("Scrub through time", "left")
  tab.press("shift+right")
  tab.press("right")
  expect tab.value("Survey day") == "2030-01-09"
}

test "cladding appears on its own face, on the day that it's hung" {
  tab = open_with(small_plan())
  tab.type("Survey day", "2030-02-23")
  tab.press("enter")
  expect tab.attribute("Scrub through time", "aria-valuenow") == "53"
  expect tab.count(css(".cladding")) == 0
  enter(tab, "Survey day", "2030-02-24")
  expect tab.count(css(".cladding.west")) == 1 and tab.count(css(".cladding.east")) == 0
}

test "a survey day outside the project is explained, and dropped on leaving the field" {
  tab = open_with(small_plan())
  tab.type("Survey day", "2029-12-31")
  expect tab.count(css(".timeline [role=alert]")) == 1
  tab.press("enter")
  expect tab.texts(css(".timeline [role=alert]"))
    == ["Choose a date from Jan 1, 2030 to Jan 1, 2060."]
  tab.focus("Play")
  expect tab.value("Survey day") == "2030-02-09" and tab.count(css(".timeline [role=alert]")) == 0
}

test "the ruler, the playhead and a pause are drawn at their own days" {
  tab = open_with(small_plan())
  tab.click("Add to Pause")
  expect tab.texts(css(".tick"))[..5] == ["2030", "Feb", "Mar", "Apr", "May"]
  expect tab.attribute(css(".tick", text: "Feb"), "style") == "left: 20.15%;"
  expect tab.attribute(css(".playhead"), "style") == "left: 25.35%;"
  expect tab.attribute(css(".stoppage"), "style") == "left: 25.35%; right: 65.55%;"
  expect tab.texts(css(".progress")) == ["3 of 4 floors poured · paused"]
}

test "a date field that has the focus doesn't take back a scrub" {
  tab = open_with(small_plan())
  tab.focus("Survey day")
  point_at_day(tab, ".history", 19.0)
  tab.pointer_down()
  tab.pointer_up()
  wait(1s)
  expect tab.value("Survey day") == "2030-01-20"
}

test "the target's line stops short of the words about the squeezed years" {
  tab = open_with(small_plan())
  line = tab.bounding_box(css(".target-line"))
  expect line.y + line.height <= tab.bounding_box(css(".afterward span")).y
}

test "the pouring lane is shaded to the end of the last cast floor's day" {
  tab = open_with(small_plan())
  expect tab.count(css(".cast-so-far, .cast-count")) == 0
  enter(tab, "Floors cast", "2")
  expect tab.attribute(css(".cast-so-far"), "style") == "width: 13%;"
  expect tab.texts(css(".cast-count")) == ["2 cast"]
}
