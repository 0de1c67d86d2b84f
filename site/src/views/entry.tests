import test_tabs { BrowserTab, css, open_blank_tab, open_tab, role }
import ../examples { Example }
import ../rules/editing { edited }
import ../samples { corrections_of, enter, open_with, saved_plan }

with test_tabs

// Presses each key in turn, so that the browser can drop one as it would a person's.
fn key_in(tab: BrowserTab, field: Str, text: Str) {
  tab.press_in(field, "ctrl+a")
  for char in text.chars { tab.press("{char}") }
}

fn expect_refused(tab: BrowserTab, words: Str) {
  expect tab.is_visible(words) and tab.count(css(".toast")) == 1 and tab.is_disabled("Undo")
  tab.click("Dismiss")
}

test "a decimal comma in a whole number is refused, as a point is" {
  tab = open_tab("/")
  tab.click("Pouring: Floors 27–40")
  for (field, kept, words) in [
    ("Tolerance, mm", "6", "Tolerance has to be a whole number from 1 to 25."),
    ("Floors cast", "0", "Floors cast has to be a whole number from 0 to 40."),
    ("Days a floor", "8", "Days a floor has to be a whole number from 1 to 30."),
  ] {
    key_in(tab, field, "2,5")
    tab.press("enter")
    expect tab.value(field) == kept
    expect_refused(tab, words)
  }
}

test "a pause's days aren't cut to their limit" {
  tab = open_tab("/")
  tab.click("Pause: 28 days")
  for typed in ["400", "0"] {
    enter(tab, "Days", typed)
    expect tab.value("Days") == "28"
    expect_refused(tab, "Days has to be a whole number from 1 to 365.")
  }
}

test "a figure with too many decimals isn't rounded, in German or in English" {
  set_time_limit(120s)
  tab = open_blank_tab()
  tab.set_language(each("de-DE", "en-US"))
  tab.visit("/")
  tab.click("Figures")
  load = "Floor load has to be a whole number from 0 to 50000, with no thousands separator."
  for (field, typed, kept, words) in [
    ("West: Floor load", "3.000", "3000", load),
    ("West: Floor load", "3,000", "3000", load),
    (
      "West: Shrinkage",
      "0.0003",
      "0.3",
      "Shrinkage has to be from 0 to 1, with two decimals at most.",
    ),
    ("West: Area", "0.64", "10", "Area has to be from 0.5 to 200, with one decimal at most."),
  ] {
    enter(tab, field, typed)
    expect tab.value(field) == kept
    expect_refused(tab, words)
  }

  tab.click("Corrections")
  expect corrections_of(tab, 25) == "+60 +30 +84"
  tab.click("Figures")
  enter(tab, "West: Shrinkage", "0,25")
  expect saved_plan(tab).design.supports.west.shrinkage == 0.25
  tab.click("Corrections")
  expect corrections_of(tab, 25) == "+58 +30 +84"
}

// Each part of the page that has numbers to enter, with the button that shows it.
table Part    | button: Str             | selector: Str {
  pour        | "Pouring: Floors 27–40" | ".clip-editor"
  pause       | "Pause: 28 days"        | ".clip-editor"
  corrections | "Corrections"           | ".topic"
  figures     | "Figures"               | ".topic"
}

// A field stands for the same one of the other supports, which `copies` counts.
table Field     | part: Part   | label: Str               | copies: Int {
  floors        | :pour        | "Floors"                 | 1
  pace          | :pour        | "Days a floor"           | 1
  days          | :pause       | "Days"                   | 1
  tolerance     | :corrections | "Tolerance, mm"          | 1
  floors_cast   | :corrections | "Floors cast"            | 1
  cast_height   | :corrections | "Floor 1: Core height"   | 3
  stiffness     | :figures     | "West: Stiffness"        | 3
  area          | :figures     | "Core: Area"             | 3
  floor_load    | :figures     | "East: Floor load"       | 3
  cladding_load | :figures     | "West: Cladding load"    | 2
  creep         | :figures     | "Core: Creep"            | 3
  half_time     | :figures     | "East: Half time"        | 3
  shrinkage     | :figures     | "West: Shrinkage"        | 3
  storey_height | :figures     | "Storey height, 2.5–6 m" | 1
  span          | :figures     | "West to east, 10–100 m" | 1
}

fn with_a_cast_floor() -> BrowserTab { open_with(edited(Example.office.plan(), :cast_up_to(1))) }

test "no number's field is left out of these tests" {
  tab = with_a_cast_floor()
  for part in Part.all {
    tab.click(part.button)
    expect tab.count(css("{part.selector} input:not([type=date])"))
      == Field.all.filter(field => field.part == part).sum(field => field.copies)
  }
}

test "every field holds each key that's typed in it, so the page judges what was written" {
  set_time_limit(120s)
  tab = with_a_cast_floor()
  for field in Field.all {
    tab.click(field.part.button)
    key_in(tab, role(:field, field.label), "1,2.'x-3")
    expect tab.value(role(:field, field.label)) == "1,2.'x-3"
    tab.press("enter")
    expect tab.count(css(".toast")) == 1 and tab.is_disabled("Undo")
    tab.click("Dismiss")
  }
}

test "the up and down keys step a whole number from what's typed, and not past its range" {
  tab = open_tab("/")
  tab.press_in("Tolerance, mm", "down")
  expect saved_plan(tab).tolerance == 5
  key_in(tab, "Tolerance, mm", "24")
  for _ in 0..2 { tab.press("up") }
  expect saved_plan(tab).tolerance == 25 and tab.value("Tolerance, mm") == "25"
  expect tab.is_visible("Tolerance has to be a whole number from 1 to 25.")
}
