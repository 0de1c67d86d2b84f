import test_tabs { BrowserTab, css, open_blank_tab }
import ../page_helpers { enter, rows, saved_plan }

with test_tabs

const east_cladding = "East cladding: Floors 1–40"

// The office tower on a phone, ready for its survey of 15 November 2027.
fn open_phone() -> BrowserTab {
  tab = open_blank_tab()
  tab.add_touch_screen()
  tab.resize(390, 844)
  tab.visit("/")
  enter(tab, "Floors cast", "26")
  tab.click("Surveys")
  enter(tab, "Survey day", "2027-11-15")
  tab
}

// Puts a finger on the middle of the target, moves it to each of these places from there, and lifts
// it. Returns how far up the page has scrolled.
fn swipe(tab: BrowserTab, target: Str, path: [(F64, F64)]) -> F64 {
  size = tab.bounding_box(target)
  (x, y) = (size.width / 2.0, size.height / 2.0)
  tab.finger_down(target, x, y)
  (from, top) = (tab.bounding_box(target), tab.bounding_box(css("main")).y)
  for (right, down) in path {
    tab.finger_move(
      css("main"),
      from.x + x + right,
      from.y + y + down - tab.bounding_box(css("main")).y,
    )
  }

  tab.finger_up()
  top - tab.bounding_box(css("main")).y
}

test "a swipe to the survey's box scrolls the page, and keeps the survey's day" {
  set_time_limit(120s)
  tab = open_phone()
  plan = saved_plan(tab)
  for target in [css(".history"), css(".ruler"), east_cladding] {
    tab.scroll_by(css(".ruler"), 0.0, -1000.0)
    expect swipe(tab, target, [(12.0, -250.0)]) > 100.0
    expect tab.value("Survey day") == "2027-11-15" and saved_plan(tab) == plan
  }

  tab.type(css("textarea"), "20, 30, 15, 40")
  tab.click("Add to this survey")
  expect tab.is_visible("Survey of Nov 15, 2027") and rows(tab)[2] == "20 East 40.0 65.3 -25.3"
  expect tab.texts(css(".shares .east")) == ["East 285%"]
}

test "a tap or a sideways drag on the ruler sets the survey day" {
  tab = open_phone()
  tab.tap(css(".ruler"))
  tapped = tab.value("Survey day")
  _ = swipe(tab, css(".ruler"), [(-60.0, 10.0)])
  expect (tapped, tab.value("Survey day")) == ("2028-02-10", "2027-09-15")
}

test "a sideways drag moves a clip" {
  tab = open_phone()
  _ = swipe(tab, east_cladding, [(40.0, 10.0)])
  expect saved_plan(tab).clips[3].start == 219
}

// All that a swipe could disturb.
fn state(tab: BrowserTab) -> (Text?, Text, List<Text>) {
  (tab.stored(:local, "tower-plan"), tab.value("Survey day"), tab.texts(css(".clip-editor")))
}

test "a swipe that's mainly up or down changes nothing, wherever on the timeline it begins" {
  set_time_limit(120s)
  target = each(
    css(".ruler"),
    css(".history"),
    css(".lane[data-lane=pause]"),
    "Pouring: Floors 27–40",
    css(".clip[data-lane=east_cladding] .edge"),
    "Move the target date",
    "Add to Pause",
  )

  tab = open_phone()
  before = state(tab)
  tab.scroll_by(css(".ruler"), 0.0, -1000.0)
  expect swipe(tab, target, [(-70.0, -150.0)]) > 50.0 and state(tab) == before
  expect swipe(tab, target, [(12.0, 100.0)]) < -50.0 and state(tab) == before

  // A thumb may set off to one side.
  for aside in [-10.0, -30.0] {
    tab.scroll_by(css(".ruler"), 0.0, -1000.0)
    _ = swipe(tab, target, [(aside, 0.0), (aside, -150.0)])
    expect state(tab).0 == before.0 and state(tab).1 == before.1
  }
}

test "scrolling doesn't enter a half-typed figure, or stop the playing" {
  tab = open_phone()
  plan = saved_plan(tab)
  tab.tap("Pouring: Floors 27–40")
  tab.type("Days a floor", "2")
  _ = swipe(tab, east_cladding, [(12.0, -100.0)])
  expect saved_plan(tab) == plan and tab.is_focused("Days a floor")
  tab.set_frame_rate(2)
  tab.tap("Play")
  _ = swipe(tab, css(".history"), [(12.0, -100.0)])
  expect tab.is_visible("Stop")
}

test "a scrub that the browser takes over puts the day back" {
  tab = open_phone()
  tab.finger_down(css(".ruler"), 50.0, 10.0)
  tab.finger_move(css(".ruler"), 200.0, 10.0)
  expect tab.value("Survey day") != "2027-11-15"
  tab.cancel_touch()
  expect tab.value("Survey day") == "2027-11-15"
}
