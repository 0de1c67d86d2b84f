import test_tabs { css, wait }
import ../page_helpers { enter, numbers, open_with, points }
import ../rules/plan { Plan }
import ../samples { heavier_east, small_cast, small_plan }

with test_tabs

test "the summary counts the floors that are out, and names the worst" {
  tab = open_with(Plan { ..small_plan(), tolerance: 12 })
  tab.click("Target")
  expect tab.texts(css(".progress")) == ["4 of 4 floors poured · target date"]

  // The first and third floors are exactly 12 mm out, which is allowed.
  expect tab.texts(css(".verdict")) == ["1 of 4 floors is more than 12 mm out of level."]
  expect tab.texts(css(".summary dd:not(.offsets)"))
    == ["16.0 mm at floor 2", "1.9 mm west at floor 4"]
}

test "a corrected floor starts high, and is level on the target date" {
  tab = open_with(small_plan())
  tab.click("Corrected")
  expect tab.texts(css(".verdict")) == ["4 of 4 floors are still high, and settling into place."]
  expect points(tab, ".slab:nth-child(4)")
    == "100.00,318.00 180.00,324.00 220.00,324.00 300.00,324.00"
  tab.click("Target")
  expect tab.texts(css(".verdict")) == ["Every floor is level to within 1 mm."]
  expect tab.count(css(".slab")) == 4 and tab.count(css(".slab.out")) == 0
}

test "the chart has each support's own heights" {
  tab = open_with(Plan { ..small_plan(), tolerance: 4 })
  tab.click("Target")

  // The gauge runs from -16 to 4 mm in 240 units, so a millimetre is 12, and 0 is at 236.
  expect tab.texts(css(".profile .mark")) == ["-15", "-10", "-5", "0"]
  expect points(tab, ".profile .west")
    == "236.00,484.00 140.00,444.00 104.00,404.00 128.00,364.00 200.00,324.00"
  expect points(tab, ".profile .core")
    == "236.00,484.00 200.00,444.00 188.00,404.00 200.00,364.00 236.00,324.00"
  expect points(tab, ".profile .east")
    == "236.00,484.00 92.00,444.00 44.00,404.00 92.00,364.00 236.00,324.00"
}

test "the exaggeration is what the page says that it is" {
  tab = open_with(small_plan())
  tab.type("Exaggeration", "100")
  expect tab.texts(css(".exaggeration")) == ["Movement drawn ×100"]
  expect points(tab, ".slab:nth-child(1)")
    == "100.60,450.00 180.60,447.00 220.60,447.00 300.60,456.00"

  // The first floor's east side sinks 12 mm, and may take four fifths of its 4 m storey.
  tab.type("Exaggeration", "400")
  expect tab.texts(css(".exaggeration")) == ["Movement drawn ×266, the most that fits"]
}

test "an empty site says how to begin" {
  tab = open_with(Plan { ..small_plan(), clips: [] })
  expect tab.is_visible("An empty site. Press + beside Pouring to begin.")
  tab.click("First day")
  tab.click("Add to Pouring")
  expect tab.texts(css(".progress")) == ["10 of 10 floors poured"]
}

test "the chart's band is the tolerance on each side of the design level" {
  tab = open_with(Plan { ..small_plan(), tolerance: 4 })
  band = css(".profile .tolerance")
  for (name, expected) in [("x", 188.0), ("width", 96.0)] {
    drawn = tab.attribute(band, name)?.to_float() else panic("the band has a {name}")
    expect drawn.is_near(expected, 1e-6)
  }
}

test "each face's cladding is drawn on its own side of the core" {
  tab = open_with(small_plan())
  tab.click("Add to East cladding")
  tab.click("Target")
  core = tab.bounding_box(css(".shaft"))
  middle = core.x + core.width / 2.0
  expect tab.bounding_boxes(css(".cladding.west")).map(box => box.x + box.width < middle)
    == [true, true]
  expect tab.bounding_boxes(css(".cladding.east")).map(box => box.x > middle)
    == [true, true, true, true]
}

test "the chart's numbers stand at their own millimetres and floors" {
  tab = open_with(Plan { ..small_plan(), tolerance: 4 })
  expect tab.attribute(css(".profile .mark", text: "-10"), "x") == "116"
  expect numbers(tab, ".profile .zero", ["x1", "x2"]) == [236.0, 236.0]

  // The second floor is at 404, and a number's baseline is 4 lower.
  expect tab.attribute(css(".profile text", text: "2"), "y") == "408"
}

test "a corrected tower that sinks out of level after the target date isn't said to be settling" {
  tab = open_with(Plan { ..small_plan(), target: 40 })
  tab.click("Corrected")
  tab.click("Target")
  expect tab.texts(css(".verdict")) == ["Every floor is level to within 1 mm."]

  // The cladding comes later, and takes the west side down by 2, 3, 3 and 3 mm.
  enter(tab, "Survey day", "2030-03-01")
  expect tab.texts(css(".verdict")) == ["4 of 4 floors are more than 1 mm out of level."]
}

test "a cast floor that will miss isn't said to be settling, and the replay ends with it out" {
  tab = open_with(heavier_east())
  tab.click("Corrected")
  expect tab.texts(css(".verdict")) == [
    "2 of 4 floors are still high, and settling into place.",
    "2 cast floors will be out of level on the target date.",
  ]

  tab.set_frame_rate(5)
  tab.click("Replay with corrections")
  wait(12s)
  expect tab.value("Survey day") == "2030-04-11"
  expect tab.texts(css(".verdict")) == ["2 of 4 floors are more than 1 mm out of level."]
}

test "a floor that's cast flat is level at first, but is said to be going to miss" {
  tab = open_with(small_cast(1))
  for name in ["West", "Core", "East"] { enter(tab, "Floor 1: {name} height", "0") }
  tab.click("Corrected")
  enter(tab, "Survey day", "2030-01-10")
  warning = "1 cast floor will be out of level on the target date."
  expect tab.texts(css(".verdict")) == ["Every floor is level to within 1 mm.", warning]
  enter(tab, "Survey day", "2030-01-20")
  expect tab.texts(css(".verdict"))
    == ["1 of 2 floors is still high, and settling into place.", warning]
}

test "the corrected chart has room for a floor that's cast higher than was suggested" {
  tab = open_with(small_cast(1))
  enter(tab, "Floor 1: West height", "59")
  tab.click("Corrected")
  enter(tab, "Survey day", "2030-01-10")

  // The gauge runs from -1 to 59 mm in 240 units.
  expect points(tab, ".profile .west") == "48.00,484.00 284.00,444.00"
}
