import test_tabs { css }
import ../page_helpers { enter, numbers, open_with, points }
import ../rules/plan { Plan }
import ../samples { small_cast, small_plan }

with test_tabs

test "the chart has each support's own heights" {
  tab = open_with(Plan { ..small_plan(), tolerance: 4 })
  tab.click("Target")

  // The gauge runs from -16 to 4 mm in 240 units, so a millimetre is 12, and 0 is at 236.
  expect tab.texts(css(".profile .mark")) == ["-15", "-10", "-5", "0"]
  expect points(tab, ".profile .west")
    == "236.00,484.00 140.00,444.00 104.00,404.00 128.00,364.00 200.00,324.00"
  expect points(tab, ".profile .core")
    == "236.00,484.00 200.00,444.00 188.00,404.00 200.00,364.00 236.00,324.00"
  expect points(tab, ".profile .east")
    == "236.00,484.00 92.00,444.00 44.00,404.00 92.00,364.00 236.00,324.00"
}

test "the chart's band is the tolerance on each side of the design level" {
  tab = open_with(Plan { ..small_plan(), tolerance: 4 })
  band = css(".profile .tolerance")
  for (name, expected) in [("x", 188.0), ("width", 96.0)] {
    drawn = tab.attribute(band, name)?.to_float() else panic("the band has a {name}")
    expect drawn.is_near(expected, 1e-6)
  }
}

test "the chart's numbers stand at their own millimetres and floors" {
  tab = open_with(Plan { ..small_plan(), tolerance: 4 })
  expect tab.attribute(css(".profile .mark", text: "-10"), "x") == "116"
  expect numbers(tab, ".profile .zero", ["x1", "x2"]) == [236.0, 236.0]

  // The second floor is at 404, and a number's baseline is 4 lower.
  expect tab.attribute(css(".profile text", text: "2"), "y") == "408"
}

test "the corrected chart has room for a floor that's cast higher than was suggested" {
  tab = open_with(small_cast(1))
  enter(tab, "Floor 1: West height", "59")
  tab.click("Corrected")
  enter(tab, "Survey day", "2030-01-10")

  // The gauge runs from -1 to 59 mm in 240 units.
  expect points(tab, ".profile .west") == "48.00,484.00 284.00,444.00"
}
