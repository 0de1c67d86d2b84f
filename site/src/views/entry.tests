import test_tabs { BrowserTab, css, open_tab }

with test_tabs

// Presses each key in turn, so that the browser can drop one as it would a person's.
fn key_in(tab: BrowserTab, field: Str, text: Str) {
  tab.press_in(field, "ctrl+a")
  for char in text.chars { tab.press("{char}") }
  tab.press("enter")
}

fn expect_refused(tab: BrowserTab, words: Str) {
  expect tab.is_visible(words) and tab.count(css(".toast")) == 1 and tab.is_disabled("Undo")
  tab.click("Dismiss")
}

test "a decimal comma in a whole number is refused, as a point is" {
  tab = open_tab("/")
  tab.click("Pouring: Floors 27–40")
  for (field, kept, words) in [
    ("Tolerance, mm", "6", "Tolerance has to be a whole number from 1 to 25."),
    ("Floors cast", "0", "Floors cast has to be a whole number from 0 to 40."),
    ("Days a floor", "8", "Days a floor has to be a whole number from 1 to 30."),
  ] {
    key_in(tab, field, "2,5")
    expect tab.value(field) == kept
    expect_refused(tab, words)
  }
}
