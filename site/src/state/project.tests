import json
import test_tabs { css, open_tab }
import ../page_helpers { open_with }
import ../samples { small_plan }

with test_tabs

test "deleting can be undone and redone" {
  tab = open_with(small_plan())
  tab.click("Pouring: Floors 1–4")
  tab.click("Delete")
  expect tab.texts(css(".clip")) == ["No floors"] and tab.count(css(".slab")) == 0
  tab.click("Undo")
  expect tab.texts(css(".clip")) == ["Floors 1–4", "1–2"] and tab.is_disabled("Undo")
  tab.click("Redo")
  expect tab.texts(css(".clip")) == ["No floors"]
}

test "Undo can't erase another tab's work" {
  tab = open_with(small_plan())
  tab.click("Add to Pause")
  other = open_tab("/")
  other.click("Add to East cladding")
  expect tab.count(css(".clip")) == 4 and tab.is_disabled("Undo")
}

test "a saved plan that breaks a rule gives way to the example, and the page says so" {
  tab = open_tab("/")
  tab.store(:local, "tower-plan", json.encode(small_plan()).replace(`"id":2`, `"id":1`))
  tab.reload()
  expect tab.count(css(".clip")) == 6
  expect tab.has_text(css("body"), "Your saved plan couldn't be read")
  tab.click("Add to Pause")
  expect not tab.has_text(css("body"), "Your saved plan couldn't be read")
}
