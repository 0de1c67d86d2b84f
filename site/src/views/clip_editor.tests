import test_tabs { BrowserTab, css, role }
import ../page_helpers { enter, open_with, saved_plan }
import ../rules/clips { Clip }
import ../samples { small_plan }

with test_tabs

test "a clip's figures change its floors and its dates, and are kept after a reload" {
  tab = open_with(small_plan())
  tab.click("Pouring: Floors 1–4")
  expect tab.texts(css(".clip-note")) == ["Ends on Feb 9, 2030."]
  enter(tab, role(:field, "Floors"), "6")
  enter(tab, "Days a floor", "2")
  enter(tab, "Start", "2030-01-11")
  tab.reload()
  tab.click("Pouring: Floors 1–6")
  expect tab.texts(css(".clip-note")) == ["Ends on Jan 22, 2030."]
}

test "a pour that's asked to start too soon says that it waits" {
  tab = open_with(small_plan())
  tab.click("Add to Pouring")
  enter(tab, "Start", "2030-01-05")
  expect tab.texts(css(".clip-note"))
    == ["Has to wait until Feb 10, 2030, and ends on May 20, 2030."]
  expect tab.is_visible("Pouring: Floors 5–14")
}

test "cladding says when it has run out of floors" {
  tab = open_with(small_plan())
  tab.click("West cladding: Floors 1–2")
  enter(tab, role(:field, "Floors"), "9")
  expect tab.texts(css(".clip-note"))
    == ["Does 4 of its 9 floors, since there are no more to clad."]
}

test "a new pause holds up the work from the survey day" {
  tab = open_with(small_plan())
  tab.click("Add to Pause")
  tab.click("Last pour")
  expect tab.value("Survey day") == "2030-02-23"
}

// Drags a finger across the small plan's cladding lane, from this day to day 80.
fn swipe_cladding(tab: BrowserTab, from: F64) {
  lane = css(".lane[data-lane=west_cladding]")
  day = tab.bounding_box(lane).width * 0.78 / 120.0
  tab.finger_down(lane, from * day, 12.0)
  tab.finger_move(lane, 80.0 * day, 12.0)
  tab.finger_up()
}

test "a figure that's just been typed is kept when a finger drags another clip" {
  tab = open_with(small_plan())
  tab.click("Pouring: Floors 1–4")
  tab.type("Days a floor", "7")
  swipe_cladding(tab, 53.0)
  tab.click("Pouring: Floors 1–4")
  expect tab.value("Days a floor") == "7"
}

type WayOut = click_clip | tap_clip | drag_clip | swipe_clip | swipe_edge | tap_plus

test "an entry in any of a clip's fields is kept, however another clip is chosen" {
  set_time_limit(5m)
  tab = open_with(small_plan())
  tab.click("Pouring: Floors 1–4")
  (field, text, expected) = each(
    ("Start", "2030-01-03", (2, 4, 10)),
    ("Floors", "3", (0, 3, 10)),
    ("Days a floor", "7", (0, 4, 7)),
  )

  tab.type(role(:field, field), text)
  match each(WayOut.all) {
    :click_clip => tab.click("West cladding: Floors 1–2")
    :tap_clip => tab.tap("West cladding: Floors 1–2")
    :drag_clip => tab.drag("West cladding: Floors 1–2", css(".ruler"))
    :swipe_clip => swipe_cladding(tab, 53.0)
    :swipe_edge => swipe_cladding(tab, 59.5)
    :tap_plus => tab.tap("Add to Pause")
  }

  expect tab.attribute(css(".clip[data-lane=pour]"), "aria-pressed") == "false"
  pour = saved_plan(tab).clips[0]
  expect (pour.start, pour.length, pour.pace) == expected
}

test "the keyboard can reorder clips that all ask for the latest start, by their dates" {
  pour = Clip { id: 1, lane: :pour, start: latest_start, length: 4, pace: 10 }
  tab = open_with(Plan { ..small_plan(), clips: [pour, Clip { ..pour, id: 2, length: 2 }] })
  tab.press_in("Pouring: Floors 5–6", "enter")
  enter(tab, "Start", "2039-12-29")
  enter(tab, "Start", "2039-12-30")
  expect tab.is_visible("Pouring: Floors 1–2") and tab.is_visible("Pouring: Floors 3–6")
  expect tab.value("Start") == "2039-12-30"
}
