import test_tabs { BrowserTab, css, open_tab, wait }
import ../examples { Example }
import ../page_helpers {
  choose_date, corrections_of, enter, expect_refused, open_with, point_at_day, press_each, rows,
  saved_plan,
}
import ../samples { small_cast, small_plan }

with test_tabs

test "a wait in the middle of a clip's start doesn't reorder the clips" {
  tab = open_tab("/")
  tab.click("Pouring: Floors 27–40")
  enter(tab, "Days a floor", "21")
  tab.focus("Start")
  press_each(tab, "03")
  wait(5s)
  press_each(tab, "012028")
  tab.press("enter")
  expect tab.attribute("Pouring: Floors 27–40", "aria-pressed") == "true"
  expect tab.value("Start") == "2028-03-01" and corrections_of(tab, 20) == "+58 +29 +82"
  expect tab.texts(css(".clip-note")) == ["Ends on Dec 19, 2028."]
  tab.click("Undo")
  expect tab.value("Start") == "2027-11-16" and tab.value("Days a floor") == "21"
}

test "a wait doesn't let the day and month of a refused date through" {
  tab = open_tab("/")
  tab.focus("Level by")
  press_each(tab, "0615")
  wait(5s)
  press_each(tab, "2060")
  tab.press("enter")
  tab.click(css("h1"))
  expect tab.value("Level by") == "2030-03-01" and tab.is_disabled("Undo")

  tab.focus("Level by")
  press_each(tab, "0615")
  wait(5s)
  press_each(tab, "2031")
  tab.click(css("h1"))
  plan = saved_plan(tab)
  expect "{plan.date(plan.target)}" == "2031-06-15"
}

table Field  | label: Str {
  survey_day | "Survey day"
  start      | "Start"
  level_by   | "Level by"
  first_date | "Work begins"
}

fn open_at(field: Field) -> BrowserTab {
  tab = open_with(Example.office.plan())
  tab.click("Pouring: Floors 27–40")
  if field == :first_date { tab.click("Figures") }
  expect tab.count(css("input[type=date]")) == 3
  tab.focus(field.label)
  tab
}

// All that a date can change: the plan, and the survey day.
fn state(tab: BrowserTab) -> (Text?, Text?) {
  (tab.stored(:local, "tower-plan"), tab.attribute("Scrub through time", "aria-valuenow"))
}

fn type_slowly(tab: BrowserTab, digits: Str) {
  before = state(tab)
  for digit in digits.chars {
    tab.press("{digit}")
    wait(1m)
    expect state(tab) == before
  }
}

test "every date field waits for the whole date, and makes one change of it" {
  set_time_limit(120s)
  field = each(Field.all)
  tab = open_at(field)
  type_slowly(tab, "04022029")
  if each(true, false) { tab.press("enter") } else { tab.focus("Play") }
  plan = saved_plan(tab)
  day = match field {
    :survey_day => state(tab).1?.to_int() else panic("there's a day")
    :start => plan.clips[2].start
    :level_by => plan.target
    :first_date => 0
  }

  expect "{plan.date(day)}" == "2029-04-02" and tab.count(css(".toast")) == 0
  if field != :survey_day { tab.click("Undo") }
  expect saved_plan(tab) == Example.office.plan() and tab.is_disabled("Undo")
}

test "a date that's too late, or doesn't exist, changes nothing and is told its range" {
  set_time_limit(120s)
  field = each(Field.all)
  tab = open_at(field)
  (before, shown) = (state(tab), tab.value(field.label))
  for digits in ["04022300", "040220299", "02302029"] {
    tab.focus(field.label)
    type_slowly(tab, digits)
    tab.focus("Play")
    expect state(tab) == before and tab.value(field.label) == shown and tab.is_disabled("Undo")
    expect tab.has_text(css(".toast"), "{field.label} has to be a date from ")
    tab.click("Dismiss")
  }
}

test "a survey day can be typed slowly while the works are playing" {
  tab = open_tab("/")
  tab.set_frame_rate(5)
  tab.click("Play")
  tab.focus("Survey day")
  for digit in "11152027".chars {
    tab.press("{digit}")
    wait(400ms)
  }

  tab.press("enter")
  expect tab.value("Survey day") == "2027-11-15" and state(tab).1 == "259"
}

test "a date from the calendar takes effect without Enter, even after some typing" {
  set_time_limit(120s)
  field = each(Field.all)
  tab = open_at(field)
  before = state(tab)
  press_each(tab, "04")
  choose_date(tab, field.label, "2029-04-02")
  expect state(tab) != before and tab.is_focused(field.label)
  expect tab.value(field.label) == "2029-04-02"
}

test "a click on another part of a date, or a look at another window, doesn't end the entry" {
  tab = open_at(:level_by)
  before = state(tab)
  press_each(tab, "0")
  tab.point_at("Level by", 42.0, 14.0)
  tab.pointer_down()
  tab.pointer_up()
  expect tab.value("Level by") == "2030-01-01"
  tab.fire_event("Level by", "blur")
  expect state(tab) == before
}

test "Enter on a date that doesn't exist says why, once" {
  tab = open_at(:level_by)
  press_each(tab, "0230")
  tab.press("enter")
  tab.focus("Play")
  expect tab.count(css(".toast")) == 1 and tab.value("Level by") == "2030-03-01"
  expect tab.is_visible("Level by has to be a date from Mar 1, 2027 to Feb 28, 2057.")
}

test "a month over 12 or a day over 31 is refused, unless it's typed again" {
  set_time_limit(120s)
  tab = open_at(:level_by)
  for digits in ["15062031", "07322031"] {
    tab.focus("Level by")
    press_each(tab, digits)
    tab.focus("Play")
    expect tab.value("Level by") == "2030-03-01" and tab.is_disabled("Undo")
    tab.click("Dismiss")
  }

  for (month, date) in [("06", "2030-06-01"), ("12", "2030-12-01")] {
    tab.focus("Level by")
    press_each(tab, "13")
    tab.press("left")
    press_each(tab, month)
    tab.focus("Play")
    expect tab.value("Level by") == date and tab.count(css(".toast")) == 0
  }

  tab.focus("Level by")
  press_each(tab, "12312031")
  tab.focus("Play")
  expect tab.value("Level by") == "2031-12-31"
}

test "a date that's refused as it's chosen isn't refused again on leaving its field" {
  tab = open_with(small_cast(2))
  tab.click("Pouring: Floors 1–4")
  for _ in 0..2 {
    choose_date(tab, "Start", "2030-01-02")
    tab.focus("Play")
    expect tab.value("Start") == "2030-01-01"
    expect_refused(tab, "Floor 1 is cast, so its pour date can't change.", small_cast(2))
  }
}

test "a survey day outside the project is explained, and dropped on leaving the field" {
  tab = open_with(small_plan())
  tab.type("Survey day", "2029-12-31")
  expect tab.count(css(".timeline [role=alert]")) == 1
  tab.press("enter")
  expect tab.texts(css(".timeline [role=alert]"))
    == ["Choose a date from Jan 1, 2030 to Jan 1, 2060."]
  tab.focus("Play")
  expect tab.value("Survey day") == "2030-02-09" and tab.count(css(".timeline [role=alert]")) == 0
}

test "a date field that has the focus doesn't take back a scrub" {
  tab = open_with(small_plan())
  tab.focus("Survey day")
  point_at_day(tab, ".history", 19.0)
  tab.pointer_down()
  tab.pointer_up()
  wait(1s)
  expect tab.value("Survey day") == "2030-01-20"
}

test "work can begin from 1900 to 2200, which moves the target and changes no correction" {
  tab = open_with(small_plan())
  corrections = rows(tab)
  tab.click("Figures")
  for date in ["1899-12-31", "2201-01-01"] {
    enter(tab, "Work begins", date)
    tab.focus("Play")
    expect_refused(
      tab,
      "Work begins has to be a date from Jan 1, 1900 to Dec 31, 2200.",
      small_plan(),
    )
  }

  enter(tab, "Work begins", "2200-12-31")
  tab.click("Corrections")
  expect tab.value("Level by") == "2201-04-10" and rows(tab) == corrections
}

test "a key in Survey day stops the playing, but Tab doesn't, and nor does a key in Level by" {
  tab = open_with(small_plan())
  tab.set_frame_rate(2)
  tab.click("Play")
  tab.press_in("Level by", "left")
  tab.press_in("Survey day", "tab")
  expect tab.is_visible("Stop")
  tab.press_in("Survey day", "left")
  expect tab.is_visible("Play")
}
