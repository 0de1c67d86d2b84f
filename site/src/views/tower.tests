// At ×200 the small plan's storeys are 40 units, its faces are at 100 and 300, and a millimetre
// is 2.
import test_tabs { css }
import ../page_helpers { enter, numbers, open_with, points }
import ../samples { small_cast, small_plan }

with test_tabs

test "each face's columns run through its own end of every floor, over its own name" {
  tab = open_with(small_plan())
  expect points(tab, ".columns-line.west")
    == "100.00,484.00 101.20,456.00 103.20,420.00 103.60,376.00 100.00,324.00"
  expect points(tab, ".columns-line.east")
    == "300.00,484.00 301.20,468.00 303.20,436.00 303.60,388.00 300.00,324.00"
  expect ["west", "core", "east"].map(side => numbers(tab, ".side.{side}", ["x"])[0])
    == [100.0, 200.0, 300.0]
}

test "the outline is the tower as designed, and the crane and the marker are on their floors" {
  tab = open_with(small_plan())
  expect numbers(tab, ".outline", ["x", "y", "width", "height"]) == [100.0, 324.0, 200.0, 160.0]
  expect points(tab, ".followed polyline")
    == "103.60,376.00 183.60,370.00 223.60,370.00 303.60,388.00"
  enter(tab, "Survey day", "2030-01-30")
  expect tab.attribute(css(".crane"), "transform") == "translate(200 364)"
}

test "each floor's cladding fills its own storey, between its face and the core" {
  tab = open_with(small_plan())
  tab.click("Add to East cladding")
  tab.click("Target")
  tab.type("Exaggeration", "1")

  // The core takes the middle 40 units of the 200, and there's a small gap round each pane.
  outline = tab.bounding_box(css(".outline"))
  unit = outline.width / 200.0
  for (face, from, floors) in [("west", 0.0, 2), ("east", 120.0, 4)] {
    boxes = tab.bounding_boxes(css(".cladding.{face}"))
    expect boxes.size == floors
    for floor, box in boxes {
      expect ((box.x - outline.x) / unit).is_near(from, 3.0)
        and (box.width / unit).is_near(80.0, 4.0)
      expect ((box.y - outline.y) / unit).is_near(120.0 - 40.0 * F64(floor), 2.0)
      expect (box.height / unit).is_near(40.0, 2.0)
    }
  }
}

test "the cast floors are shaded, as far as they stand on the survey day" {
  tab = open_with(small_cast(2))
  expect tab.texts(css(".cast-part")) == ["Cast 1–2"]
  expect points(tab, ".cast-part polygon")
    == "100.00,484.00 101.20,456.00 103.20,420.00 "
      + "183.20,412.00 223.20,412.00 303.20,436.00 301.20,468.00 300.00,484.00"
  enter(tab, "Survey day", "2030-01-19")
  expect tab.texts(css(".cast-part")) == ["Cast 1"]
  tab.click("First day")
  expect tab.count(css(".cast-part")) == 0
}

test "each slab is drawn where its supports have settled to" {
  tab = open_with(small_plan())

  // A storey is 40 units, so at ×200 a millimetre is 2. On the day of the last pour the first floor
  // has settled 6, 3 and 12 mm, and has moved 0.6 mm east.
  expect points(tab, ".slab:nth-child(1)")
    == "101.20,456.00 181.20,450.00 221.20,450.00 301.20,468.00"
  expect points(tab, ".slab:nth-child(4)")
    == "100.00,324.00 180.00,324.00 220.00,324.00 300.00,324.00"
  expect tab.count(css(".slab.out")) == 3 and tab.count(css(".crane")) == 0
}

test "each face's cladding is drawn on its own side of the core" {
  tab = open_with(small_plan())
  tab.click("Add to East cladding")
  tab.click("Target")
  core = tab.bounding_box(css(".shaft"))
  middle = core.x + core.width / 2.0
  expect tab.bounding_boxes(css(".cladding.west")).map(box => box.x + box.width < middle)
    == [true, true]
  expect tab.bounding_boxes(css(".cladding.east")).map(box => box.x > middle)
    == [true, true, true, true]
}

test "cladding appears on its own face, on the day that it's hung" {
  tab = open_with(small_plan())
  tab.type("Survey day", "2030-02-23")
  tab.press("enter")
  expect tab.attribute("Scrub through time", "aria-valuenow") == "53"
  expect tab.count(css(".cladding")) == 0
  enter(tab, "Survey day", "2030-02-24")
  expect tab.count(css(".cladding.west")) == 1 and tab.count(css(".cladding.east")) == 0
}
