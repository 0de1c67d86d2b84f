import test_tabs { css, wait }
import ../page_helpers { enter, open_with, points }
import ../rules/plan { Plan }
import ../samples { heavier_east, small_cast, small_plan }

with test_tabs

test "the summary counts the floors that are out, and names the worst" {
  tab = open_with(Plan { ..small_plan(), tolerance: 12 })
  tab.click("Target")
  expect tab.texts(css(".progress")) == ["4 of 4 floors poured · target date"]

  // The first and third floors are exactly 12 mm out, which is allowed.
  expect tab.texts(css(".verdict")) == ["1 of 4 floors is more than 12 mm out of level."]
  expect tab.texts(css(".summary dd:not(.offsets)"))
    == ["16.0 mm at floor 2", "1.9 mm west at floor 4"]
}

test "a corrected floor starts high, and is level on the target date" {
  tab = open_with(small_plan())
  tab.click("Corrected")
  expect tab.texts(css(".verdict")) == ["4 of 4 floors are still high, and settling into place."]
  expect points(tab, ".slab:nth-child(4)")
    == "100.00,318.00 180.00,324.00 220.00,324.00 300.00,324.00"
  tab.click("Target")
  expect tab.texts(css(".verdict")) == ["Every floor is level to within 1 mm."]
  expect tab.count(css(".slab")) == 4 and tab.count(css(".slab.out")) == 0
}

test "an empty site says how to begin" {
  tab = open_with(Plan { ..small_plan(), clips: [] })
  expect tab.is_visible("An empty site. Press + beside Pouring to begin.")
  tab.click("First day")
  tab.click("Add to Pouring")
  expect tab.texts(css(".progress")) == ["10 of 10 floors poured"]
}

test "a corrected tower that sinks out of level after the target date isn't said to be settling" {
  tab = open_with(Plan { ..small_plan(), target: 40 })
  tab.click("Corrected")
  tab.click("Target")
  expect tab.texts(css(".verdict")) == ["Every floor is level to within 1 mm."]

  // The cladding comes later, and takes the west side down by 2, 3, 3 and 3 mm.
  enter(tab, "Survey day", "2030-03-01")
  expect tab.texts(css(".verdict")) == ["4 of 4 floors are more than 1 mm out of level."]
}

test "a cast floor that will miss isn't said to be settling, and the replay ends with it out" {
  tab = open_with(heavier_east())
  tab.click("Corrected")
  expect tab.texts(css(".verdict")) == [
    "2 of 4 floors are still high, and settling into place.",
    "2 cast floors will be out of level on the target date.",
  ]

  tab.set_frame_rate(5)
  tab.click("Replay with corrections")
  wait(12s)
  expect tab.value("Survey day") == "2030-04-11"
  expect tab.texts(css(".verdict")) == ["2 of 4 floors are more than 1 mm out of level."]
}

test "a floor that's cast flat is level at first, but is said to be going to miss" {
  tab = open_with(small_cast(1))
  for name in ["West", "Core", "East"] { enter(tab, "Floor 1: {name} height", "0") }
  tab.click("Corrected")
  enter(tab, "Survey day", "2030-01-10")
  warning = "1 cast floor will be out of level on the target date."
  expect tab.texts(css(".verdict")) == ["Every floor is level to within 1 mm.", warning]
  enter(tab, "Survey day", "2030-01-20")
  expect tab.texts(css(".verdict"))
    == ["1 of 2 floors is still high, and settling into place.", warning]
}
