import test_tabs { BrowserTab, css, open_tab, wait }
import ../samples { corrections_of, enter, saved_plan }

with test_tabs

// The digits go where the focus is, which starts on the month.
fn press_each(tab: BrowserTab, digits: Str) {
  for digit in digits.chars { tab.press("{digit}") }
}

test "a wait in the middle of a clip's start doesn't reorder the clips" {
  tab = open_tab("/")
  tab.click("Pouring: Floors 27–40")
  enter(tab, "Days a floor", "21")
  tab.focus("Start")
  press_each(tab, "03")
  wait(5s)
  press_each(tab, "012028")
  tab.press("enter")
  expect tab.attribute("Pouring: Floors 27–40", "aria-pressed") == "true"
  expect tab.value("Start") == "2028-03-01" and corrections_of(tab, 20) == "+58 +29 +82"
  expect tab.texts(css(".clip-note")) == ["Ends on Dec 19, 2028."]
  tab.click("Undo")
  expect tab.value("Start") == "2027-11-16" and tab.value("Days a floor") == "21"
}

test "a wait doesn't let the day and month of a refused date through" {
  tab = open_tab("/")
  tab.focus("Level by")
  press_each(tab, "0615")
  wait(5s)
  press_each(tab, "2060")
  tab.press("enter")
  tab.click(css("h1"))
  expect tab.value("Level by") == "2030-03-01" and tab.is_disabled("Undo")

  tab.focus("Level by")
  press_each(tab, "0615")
  wait(5s)
  press_each(tab, "2031")
  tab.click(css("h1"))
  plan = saved_plan(tab)
  expect "{plan.date(plan.target)}" == "2031-06-15"
}
