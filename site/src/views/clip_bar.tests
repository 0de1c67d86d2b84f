import test_tabs { BrowserTab, css, open_tab, role }
import ../page_helpers { enter, open_with, point_at_day }
import ../rules/clips { Clip }
import ../rules/plan { Plan }
import ../samples { small_plan }

with test_tabs

const pouring = ".lane[data-lane=pour]"

fn hold_and_move(tab: BrowserTab, lane: Str, from: F64, to: F64) {
  point_at_day(tab, lane, from)
  tab.pointer_down()
  point_at_day(tab, lane, (from + to) / 2.0)
  point_at_day(tab, lane, to)
}

test "a drag shows its result as it goes, and is one step to undo" {
  tab = open_with(small_plan())
  hold_and_move(tab, pouring, 10.0, 25.0)
  expect tab.value("Start") == "2030-01-16" and tab.count(css(".slab")) == 2
  expect tab.is_disabled("Undo")
  tab.pointer_up()
  expect tab.value("Start") == "2030-01-16"
  tab.click("Undo")
  expect tab.value("Start") == "2030-01-01" and tab.is_disabled("Undo")
}

test "Escape calls a drag off" {
  tab = open_with(small_plan())
  hold_and_move(tab, pouring, 10.0, 25.0)
  tab.press("escape")
  point_at_day(tab, pouring, 30.0)
  tab.pointer_up()
  expect tab.value("Start") == "2030-01-01" and tab.is_disabled("Undo")
}

test "a touch that the browser takes over changes nothing" {
  tab = open_with(small_plan())
  tab.finger_down(css(pouring), 30.0, 12.0)
  tab.finger_move(css(pouring), 200.0, 12.0)
  expect tab.value("Start") != "2030-01-01"
  tab.cancel_touch()
  expect tab.value("Start") == "2030-01-01" and tab.is_disabled("Undo")
}

test "a clip's right edge adds floors" {
  tab = open_with(small_plan())
  hold_and_move(tab, pouring, 39.5, 68.0)
  tab.pointer_up()
  expect tab.texts(css(".clip")) == ["Floors 1–7", "1–2"]
}

test "a pour that's dragged ahead of another takes the lowest floors" {
  tab = open_with(small_plan())
  tab.click("Add to Pouring")
  tab.type(role(:field, "Floors"), "2")
  tab.press("enter")
  hold_and_move(tab, pouring, 45.0, 30.0)
  expect tab.texts(css("{pouring} .clip")) == ["Floors 1–4", "5–6"]
  point_at_day(tab, pouring, 2.0)
  tab.pointer_up()
  expect tab.texts(css("{pouring} .clip")) == ["Floors 3–6", "1–2"]
}

test "a clip that another tab deletes during a drag stays deleted" {
  other = open_with(small_plan())
  tab = open_tab("/")
  hold_and_move(tab, pouring, 10.0, 25.0)
  other.press_in("Pouring: Floors 1–4", "delete")
  tab.pointer_up()
  expect tab.texts(css(".clip")) == ["No floors"]
}

test "the flag moves the target date, but not to before the last pour" {
  tab = open_with(small_plan())
  tab.hover("Move the target date")
  tab.pointer_down()
  point_at_day(tab, pouring, 50.0)
  point_at_day(tab, pouring, 3.0)
  tab.pointer_up()
  tab.click("Target")
  expect tab.value("Survey day") == "2030-02-09"
  tab.press_in("Move the target date", "shift+right")
  tab.click("Target")
  expect tab.value("Survey day") == "2030-02-16"
}

test "the keys move and delete a clip" {
  tab = open_with(small_plan())
  tab.click("West cladding: Floors 1–2")
  tab.press("shift+left")
  tab.press("right")
  expect tab.value("Start") == "2030-02-14"
  tab.press("delete")
  expect tab.texts(css(".clip")) == ["Floors 1–4"]
}

test "the keys can take a clip back through a pause" {
  tab = open_with(small_plan())
  tab.click("Add to Pause")
  tab.click("West cladding: Floors 1–2")
  for _ in 0..3 { tab.press("shift+left") }
  expect tab.value("Start") == "2030-01-30"
}

test "a pause's right edge adds days" {
  tab = open_with(small_plan())
  tab.click("Add to Pause")
  hold_and_move(tab, ".lane[data-lane=pause]", 52.5, 62.5)
  tab.pointer_up()
  expect tab.value("Days") == "24"
}

test "the flag moves as far as the pointer does" {
  tab = open_with(small_plan())
  (lane, flag) = (tab.bounding_box(css(pouring)), tab.bounding_box("Move the target date"))
  thirty_days = lane.width * 0.78 * 30.0 / 120.0
  tab.point_at("Move the target date", 10.0, 10.0)
  tab.pointer_down()
  tab.point_at(css(pouring), flag.x - lane.x + 10.0 - thirty_days, 10.0)
  tab.pointer_up()
  expect tab.value("Level by") == "2030-03-12"
}

test "the flag keeps up with the pointer through the squeezed years" {
  tab = open_with(small_plan())
  lane = tab.bounding_box(css(pouring))
  tab.point_at("Move the target date", 10.0, 10.0)
  tab.pointer_down()
  flag = tab.bounding_box("Move the target date")

  // The flag is 65% of the way along, and the years from day 120 to day 10,957 begin at 78%. Half
  // way through them is day √(120 × 10,957), or 1147, where a pixel is about a month.
  tab.point_at(css(pouring), flag.x - lane.x + 10.0 + lane.width * 0.24, 10.0)
  tab.pointer_up()
  tab.click("Target")
  day = tab.attribute("Scrub through time", "aria-valuenow")?.to_int() else panic("there's a day")
  expect (day - 1147).abs() <= 30
}

// The second pour asks for 6 January, but has to wait until day 40.
fn with_a_waiting_pour() -> Plan {
  plan = small_plan()
  Plan { ..plan, clips: plan.clips + [Clip { id: 3, lane: :pour, start: 5, length: 2, pace: 5 }] }
}

test "a clip that waits is drawn where it works, and is dragged from there" {
  tab = open_with(with_a_waiting_pour())
  expect tab.attribute("Pouring: Floors 5–6", "style") == "left: 26%; width: 6.5%;"
  hold_and_move(tab, pouring, 43.0, 53.0)
  tab.pointer_up()
  expect tab.value("Start") == "2030-02-20"
}

test "a clip that's brought back to where it was is left alone" {
  tab = open_with(with_a_waiting_pour())
  hold_and_move(tab, pouring, 43.0, 53.0)
  point_at_day(tab, pouring, 43.0)
  tab.pointer_up()
  expect tab.value("Start") == "2030-01-06" and tab.is_disabled("Undo")
}

test "cladding that has run out of floors is shortened from those that it does" {
  tab = open_with(small_plan())
  tab.click("West cladding: Floors 1–2")
  enter(tab, role(:field, "Floors"), "9")
  hold_and_move(tab, ".lane[data-lane=west_cladding]", 69.5, 64.5)
  tab.pointer_up()
  expect tab.value(role(:field, "Floors")) == "3"
}

test "the scale holds still under a drag, and makes room after it" {
  tab = open_with(small_plan())
  hold_and_move(tab, ".lane[data-lane=west_cladding]", 53.0, 113.0)
  expect tab.value("Start") == "2030-04-21"
  expect tab.attribute("Pouring: Floors 1–4", "style") == "left: 0%; width: 26%;"
  tab.pointer_up()
  expect tab.attribute("Pouring: Floors 1–4", "style") == "left: 0%; width: 20.8%;"
}

test "a clip that's moved away and back leaves the next one where it was" {
  tab = open_tab("/")
  tab.click("Pouring: Floors 7–26")
  for _ in 0..8 { tab.press("shift+right") }
  for _ in 0..8 { tab.press("shift+left") }
  expect tab.value("Start") == "2027-05-30"
  tab.click("Pouring: Floors 27–40")
  expect tab.value("Start") == "2027-11-16"
}

test "a step that goes nowhere leaves nothing to undo" {
  tab = open_tab("/")
  tab.press_in("Pouring: Floors 1–6", "left")
  expect tab.is_disabled("Undo")
}

test "the edge of cladding that waits for its floors goes where the pointer does" {
  tab = open_with(Plan {
    ..small_plan(),
    clips: [
      Clip { id: 1, lane: :pour, start: 0, length: 8, pace: 10 },
      Clip { id: 2, lane: :west_cladding, start: 0, length: 8, pace: 1 },
    ],
  })

  // The floors come ten days apart, so ten days to the left is one floor less.
  hold_and_move(tab, ".lane[data-lane=west_cladding]", 80.5, 70.5)
  tab.pointer_up()
  expect tab.value(role(:field, "Floors")) == "7"
}

test "cladding that has run out of floors isn't shortened by a drag to the right" {
  tab = open_with(small_plan())
  tab.click("West cladding: Floors 1–2")
  enter(tab, role(:field, "Floors"), "9")
  hold_and_move(tab, ".lane[data-lane=west_cladding]", 69.5, 75.5)
  tab.pointer_up()
  expect tab.value(role(:field, "Floors")) == "9"
}

test "an arrow key during a drag doesn't stop Escape from calling it off" {
  tab = open_with(small_plan())
  hold_and_move(tab, pouring, 10.0, 25.0)
  tab.press("right")
  tab.press("escape")
  tab.pointer_up()
  expect tab.value("Start") == "2030-01-01" and tab.is_disabled("Undo")
}

test "no key saves anything before the drop, whatever is held" {
  set_time_limit(120s)
  tab = open_with(small_plan())
  tab.click("Add to Pause")
  saved = tab.stored(:local, "tower-plan")
  tab.hover(each("Pouring: Floors 1–4", css("{pouring} .edge"), "Move the target date"))
  tab.pointer_down()
  point_at_day(tab, pouring, 80.0)
  point_at_day(tab, pouring, 90.0)
  for key in ["left", "shift+right", "delete", "backspace", "enter", "space", "ctrl+z"] {
    tab.press(key)
    expect tab.stored(:local, "tower-plan") == saved
  }

  tab.pointer_up()
  expect tab.stored(:local, "tower-plan") != saved
}

test "the left arrow doesn't put off a target that's before the last pour" {
  tab = open_with(Plan { ..small_plan(), target: 14 })
  tab.press_in("Move the target date", "left")
  expect tab.value("Level by") == "2030-01-14"
}

test "an arrow key moves the target date its own way, on either side of the last pour" {
  set_time_limit(120s)

  // The last pour is on day 39.
  tab = open_with(Plan { ..small_plan(), target: each(14, 38, 39, 40, 100) })
  for key in each(["left", "shift+right"], ["shift+left", "right"], ["right", "left"]) {
    before = tab.value("Level by")
    tab.press_in("Move the target date", key)
    after = tab.value("Level by")
    expect if key.ends_with("left") { after < before } else { after > before }
  }
}

// The labels that can be seen, without their nouns. Each has to be whole, or else out of sight.
fn labels(tab: BrowserTab) -> List<Text> {
  (rooms, texts) = (tab.bounding_boxes(css(".clip .words")), tab.texts(css(".clip .gist")))
  var seen = List<Text>()
  for at, box in tab.bounding_boxes(css(".clip .gist")) {
    room = rooms[at]
    if box.y >= room.y + room.height - 0.5 { continue }
    expect box.x >= room.x - 0.5 and box.x + box.width <= room.x + room.width + 0.5
    seen.push(texts[at])
  }

  seen
}

test "a clip's label shows whole, or not at all" {
  tab = open_tab("/")
  tab.resize(390, 800)
  expect labels(tab) == ["1–6", "7–26", "27–40", "1–40", "1–40", "28 days"]
  tab.resize(300, 800)
  expect labels(tab) == ["7–26", "1–40", "1–40", "28 days"]
}
