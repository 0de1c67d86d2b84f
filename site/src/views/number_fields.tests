// How every number's field reads what's typed in it, and what it refuses.
import test_tabs { BrowserTab, css, open_blank_tab, role }
import ../examples { Example }
import ../page_helpers {
  corrections_of, enter, expect_refused, heights, open_with, press_each, reload_with, saved_plan,
}
import ../rules/editing { edited }
import ../rules/plan { Plan }
import ../samples { small_cast, small_plan }

with test_tabs

// Presses `button` to show a field, and tries each entry in it.
fn expect_each_refused(plan: Plan, button: Str, field: Str, kept: Str, entries: [Str], words: Str) {
  tab = open_with(plan)
  tab.click(button)
  for typed in entries {
    enter(tab, field, typed)
    expect tab.value(field) == kept and tab.is_visible(words)
    tab.focus("Play")
    expect tab.value(field) == kept and not tab.has_text(css("body"), "This isn't valid")
    expect_refused(tab, words, plan)
  }
}

test "a bad entry in Figures is told its range, and changes nothing" {
  set_time_limit(120s)
  for (field, kept, entries, words) in [
    (
      "West: Area",
      "1",
      ["0", "-3", "wide", "", "200.1"].list(),
      "Area has to be from 0.5 to 200, with one decimal at most.",
    ),
    ("Core: Creep", "0", ["7"], "Creep has to be from 0 to 5, with two decimals at most."),
    (
      "West: Floor load",
      "20000",
      ["abc", "20,000"],
      "Floor load has to be a whole number from 0 to 50000, with no thousands separator.",
    ),
    (
      "Storey height, 2.5–6 m",
      "4.00",
      ["2.49", "6.01", "3.555", "tall"],
      "Storey height has to be from 2.5 to 6, with two decimals at most.",
    ),
    (
      "West to east, 10–100 m",
      "20",
      ["9"],
      "West to east has to be a whole number from 10 to 100.",
    ),
  ] {
    expect_each_refused(small_plan(), "Figures", field, kept, entries, words)
  }
}

test "a bad entry in Corrections is told its range, and changes nothing" {
  set_time_limit(120s)
  expect_each_refused(
    small_plan(),
    "Corrections",
    "Tolerance, mm",
    "1",
    ["0", "26", "2.5"],
    "Tolerance has to be a whole number from 1 to 25.",
  )
  expect_each_refused(
    small_cast(2),
    "Corrections",
    "Floor 1: West height",
    "8",
    ["7.5", "1000", "-1000", ""],
    "A cast height has to be a whole number from −999 to 999.",
  )
  expect_each_refused(
    small_cast(2),
    "Corrections",
    "Floors cast",
    "2",
    ["5", "-1", "1.5", ""],
    "Floors cast has to be a whole number from 0 to 4.",
  )
}

test "a bad entry for a clip is told its range, and changes nothing" {
  set_time_limit(120s)
  expect_each_refused(
    small_plan(),
    "Pouring: Floors 1–4",
    "Days a floor",
    "10",
    ["0", "31", "", "2.5"],
    "Days a floor has to be a whole number from 1 to 30.",
  )
  expect_each_refused(
    Example.office.plan(),
    "Pause: 28 days",
    "Days",
    "28",
    ["400", "0"],
    "Days has to be a whole number from 1 to 365.",
  )
}

test "a storey height or a figure can have the reader's own decimal mark" {
  tab = open_blank_tab()
  tab.set_language("fr")
  tab.visit("/")
  tab.click("Figures")
  enter(tab, "Storey height, 2.5–6 m", "3,5")
  enter(tab, "West: Creep", "2,34")
  design = saved_plan(tab).design
  expect design.storey_height == 3.5 and design.supports.west.creep == 2.34
}

test "a decimal comma in a whole number is refused, as a point is" {
  tab = open_with(Example.office.plan())
  tab.click("Pouring: Floors 27–40")
  for (field, kept, words) in [
    ("Tolerance, mm", "6", "Tolerance has to be a whole number from 1 to 25."),
    ("Floors cast", "0", "Floors cast has to be a whole number from 0 to 40."),
    ("Days a floor", "8", "Days a floor has to be a whole number from 1 to 30."),
  ] {
    tab.press_in(field, "ctrl+a")
    press_each(tab, "2,5")
    tab.press("enter")
    expect tab.value(field) == kept
    expect_refused(tab, words, Example.office.plan())
  }
}

test "a figure with too many decimals isn't rounded, in German or in English" {
  set_time_limit(120s)
  tab = open_blank_tab()
  tab.set_language(each("de-DE", "en-US"))
  tab.visit("/")
  reload_with(tab, Example.office.plan())
  tab.click("Figures")
  load = "Floor load has to be a whole number from 0 to 50000, with no thousands separator."
  for (field, typed, kept, words) in [
    ("West: Floor load", "3.000", "3000", load),
    ("West: Floor load", "3,000", "3000", load),
    (
      "West: Shrinkage",
      "0.0003",
      "0.3",
      "Shrinkage has to be from 0 to 1, with two decimals at most.",
    ),
    ("West: Area", "0.64", "10", "Area has to be from 0.5 to 200, with one decimal at most."),
  ] {
    enter(tab, field, typed)
    expect tab.value(field) == kept
    expect_refused(tab, words, Example.office.plan())
  }

  tab.click("Corrections")
  expect corrections_of(tab, 25) == "+60 +30 +84"
  tab.click("Figures")
  enter(tab, "West: Shrinkage", "0,25")
  expect saved_plan(tab).design.supports.west.shrinkage == 0.25
  tab.click("Corrections")
  expect corrections_of(tab, 25) == "+58 +30 +84"
}

// Each part of the page that has numbers to enter, with the button that shows it.
table Part    | button: Str             | selector: Str {
  pour        | "Pouring: Floors 27–40" | ".clip-editor"
  pause       | "Pause: 28 days"        | ".clip-editor"
  corrections | "Corrections"           | ".topic"
  figures     | "Figures"               | ".topic"
}

// A field stands for the same one of the other supports, which `copies` counts.
table Field     | part: Part   | label: Str               | copies: Int | low: F64 | high: F64 | decimals: Size {
  floors        | :pour        | "Floors"                 | 1           | 1.0      | 100.0     | 0
  pace          | :pour        | "Days a floor"           | 1           | 1.0      | 30.0      | 0
  days          | :pause       | "Days"                   | 1           | 1.0      | 365.0     | 0
  tolerance     | :corrections | "Tolerance, mm"          | 1           | 1.0      | 25.0      | 0
  floors_cast   | :corrections | "Floors cast"            | 1           | 0.0      | 40.0      | 0
  cast_height   | :corrections | "Floor 1: Core height"   | 3           | -999.0   | 999.0     | 0
  stiffness     | :figures     | "West: Stiffness"        | 3           | 10.0     | 250.0     | 0
  area          | :figures     | "Core: Area"             | 3           | 0.5      | 200.0     | 1
  floor_load    | :figures     | "East: Floor load"       | 3           | 0.0      | 50000.0   | 0
  cladding_load | :figures     | "West: Cladding load"    | 2           | 0.0      | 50000.0   | 0
  creep         | :figures     | "Core: Creep"            | 3           | 0.0      | 5.0       | 2
  half_time     | :figures     | "East: Half time"        | 3           | 1.0      | 2000.0    | 0
  shrinkage     | :figures     | "West: Shrinkage"        | 3           | 0.0      | 1.0       | 2
  storey_height | :figures     | "Storey height, 2.5–6 m" | 1           | 2.5      | 6.0       | 2
  span          | :figures     | "West to east, 10–100 m" | 1           | 10.0     | 100.0     | 0
}

fn with_a_cast_floor() -> BrowserTab { open_with(edited(Example.office.plan(), :cast_up_to(1))) }

test "no number's field is left out of these tests" {
  tab = with_a_cast_floor()
  for part in Part.all {
    tab.click(part.button)
    expect tab.count(css("{part.selector} input:not([type=date])"))
      == Field.all.filter(field => field.part == part).sum(field => field.copies)
  }
}

test "every field holds each key that's typed in it, so the page judges what was written" {
  set_time_limit(120s)
  tab = with_a_cast_floor()
  for field in Field.all {
    tab.click(field.part.button)
    tab.press_in(role(:field, field.label), "ctrl+a")
    press_each(tab, "1,2.'x-3")
    expect tab.value(role(:field, field.label)) == "1,2.'x-3"
    tab.press("enter")
    expect tab.count(css(".toast")) == 1 and tab.is_disabled("Undo")
    tab.click("Dismiss")
  }
}

test "the up and down keys step a whole number from what's typed, and not past its range" {
  tab = open_with(Example.office.plan())
  tab.press_in("Tolerance, mm", "down")
  expect saved_plan(tab).tolerance == 5
  tab.press_in("Tolerance, mm", "ctrl+a")
  press_each(tab, "24")
  for _ in 0..2 { tab.press("up") }
  expect saved_plan(tab).tolerance == 25 and tab.value("Tolerance, mm") == "25"
  expect tab.is_visible("Tolerance has to be a whole number from 1 to 25.")
}

test "the up and down keys step a clip's length and pace, and each press is a step to undo" {
  tab = open_with(small_plan())
  tab.click("Pouring: Floors 1–4")
  tab.press_in(role(:field, "Floors"), "up")
  tab.press_in("Days a floor", "down")
  expect tab.is_visible("Pouring: Floors 1–5")
  expect tab.texts(css(".clip-note")) == ["Ends on Feb 14, 2030."]
  tab.click("Undo")
  expect tab.texts(css(".clip-note")) == ["Ends on Feb 19, 2030."]
  tab.click("Undo")
  expect saved_plan(tab) == small_plan() and tab.is_disabled("Undo")
}

test "the up and down keys step Floors cast, but not a height or a figure" {
  tab = open_with(small_cast(2))
  tab.press_in("Floors cast", "up")
  expect heights(tab, 3) == "9/3/12"
  tab.press_in("Floors cast", "down")
  expect tab.is_visible("Lower the floors cast to 2?")
  tab.click("Keep them")
  expect tab.value("Floors cast") == "3"
  for (topic, field, kept) in [
    ("Corrections", "Floor 1: West height", "8"),
    ("Figures", "West: Stiffness", "40"),
    ("Figures", "West to east, 10–100 m", "20"),
  ] {
    tab.click(topic)
    tab.press_in(field, "up")
    expect tab.value(field) == kept and saved_plan(tab) == small_cast(3)
  }
}

test "a number that's out of range is told its range, and not that a floor is cast" {
  tab = open_with(small_cast(2))
  for button in ["Pouring: Floors 1–4", "Figures"] { tab.click(button) }
  for (field, typed, words) in [
    ("Floors", "0", "Floors has to be a whole number from 1 to 100."),
    ("Days a floor", "31", "Days a floor has to be a whole number from 1 to 30."),
    (
      "Storey height, 2.5–6 m",
      "7",
      "Storey height has to be from 2.5 to 6, with two decimals at most.",
    ),
  ] {
    enter(tab, role(:field, field), typed)
    expect_refused(tab, words, small_cast(2))
  }

  // This is the height that it has.
  enter(tab, "Storey height, 2.5–6 m", "4,0")
  expect tab.count(css(".toast")) == 0 and tab.is_disabled("Undo")
}

// Casting a floor would fix the storey height, so only the cast height's own test has one.
fn open_at(field: Field) -> BrowserTab {
  tab = if field == :cast_height { with_a_cast_floor() } else { open_with(Example.office.plan()) }
  tab.click(field.part.button)
  tab
}

fn saved_number(plan: Plan, field: Field) -> F64? {
  supports = plan.design.supports
  text = match field {
    :floors => "{plan.clips[2].length}"
    :pace => "{plan.clips[2].pace}"
    :days => "{plan.clips[5].length}"
    :tolerance => "{plan.tolerance}"
    :floors_cast => "{plan.cast.size}"
    :cast_height => "{plan.cast[0].heights.core}"
    :stiffness => "{supports.west.stiffness}"
    :area => "{supports.core.area}"
    :floor_load => "{supports.east.floor_load}"
    :cladding_load => "{supports.west.cladding_load}"
    :creep => "{supports.core.creep}"
    :half_time => "{supports.east.half_time}"
    :shrinkage => "{supports.west.shrinkage}"
    :storey_height => "{plan.design.storey_height}"
    :span => "{plan.design.span}"
  }

  text.to_float()
}

test "every field saves a number as it's written, or refuses it with its range and decimals" {
  set_time_limit(120s)
  field = each(Field.all)
  (tab, target, decimals) = (open_at(field), role(:field, field.label), field.decimals)
  (before, shown) = (saved_plan(tab), tab.value(target))
  least = [1.0, 0.1, 0.01][decimals]
  for typed in [
    (field.low - least).to_fixed(decimals),
    (field.high + least).to_fixed(decimals),
    (field.low + least * 0.6).to_fixed(decimals + 1),
    field.high.to_fixed(decimals + 1).replace(".", ","),
  ] {
    enter(tab, target, typed)
    expect saved_plan(tab) == before and tab.value(target) == shown
    words = tab.texts(css(".toast")).join("").replace("−", "-")
    expect words.contains("from {field.low} to {field.high}")
    expect words.contains(["whole number", "one decimal", "two decimals"][decimals])
    tab.click("Dismiss")
  }

  expect tab.is_disabled("Undo")
  for number in [field.low, field.high - least, field.high] {
    enter(tab, target, number.to_fixed(decimals).replace(".", ","))
    expect saved_number(saved_plan(tab), field) == number.to_fixed(decimals).to_float()
  }
}
