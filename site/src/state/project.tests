import json
import test_tabs { css, open_tab }
import ../page_helpers { heights, open_with, rows }
import ../samples { small_plan }

with test_tabs

test "deleting can be undone and redone" {
  tab = open_with(small_plan())
  tab.click("Pouring: Floors 1–4")
  tab.click("Delete")
  expect tab.texts(css(".clip")) == ["No floors"] and tab.count(css(".slab")) == 0
  tab.click("Undo")
  expect tab.texts(css(".clip")) == ["Floors 1–4", "1–2"] and tab.is_disabled("Undo")
  tab.click("Redo")
  expect tab.texts(css(".clip")) == ["No floors"]
}

test "the last 200 changes can be undone" {
  set_time_limit(5m)
  tab = open_with(small_plan())
  tab.focus("Move the target date")
  for _ in 0..201 { tab.press("right") }
  expect tab.value("Level by") == "2030-10-29"
  for _ in 0..199 { tab.press("ctrl+z") }
  tab.click("Undo")
  expect tab.value("Level by") == "2030-04-12" and tab.is_disabled("Undo")
}

test "Undo can't erase another tab's work" {
  tab = open_with(small_plan())
  tab.click("Add to Pause")
  other = open_tab("/")
  other.click("Add to East cladding")
  expect tab.count(css(".clip")) == 4 and tab.is_disabled("Undo")
}

test "a saved plan that breaks a rule gives way to the example, and the page says so" {
  tab = open_tab("/")
  tab.store(:local, "tower-plan", json.encode(small_plan()).replace(`"id":2`, `"id":1`))
  tab.reload()
  expect tab.count(css(".clip")) == 6
  expect tab.has_text(css("body"), "Your saved plan couldn't be read")
  tab.click("Add to Pause")
  expect not tab.has_text(css("body"), "Your saved plan couldn't be read")
}

// The page saved this before it had steps.
const without_step = """
  \{"first_date":"2030-01-01","design":\{"storey_height":4.00,"span":20,"supports":\{
  "west":\{"stiffness":40,"area":1.0,"floor_load":20000,"cladding_load":10000,"creep":0.00,"half_time":100,"shrinkage":0.00},
  "core":\{"stiffness":40,"area":1.0,"floor_load":10000,"cladding_load":0,"creep":0.00,"half_time":100,"shrinkage":0.00},
  "east":\{"stiffness":40,"area":1.0,"floor_load":40000,"cladding_load":10000,"creep":0.00,"half_time":100,"shrinkage":0.00}}},
  "clips":[\{"id":1,"lane":"pour","start":0,"length":4,"pace":10,"turn":0},\{"id":2,"lane":"west_cladding","start":50,"length":2,"pace":5,"turn":0}],
  "target":100,"tolerance":1,"cast":[
  \{"poured":9,"heights":\{"west":8,"core":3,"east":12},"measured":[[39,\{"west":2.0,"core":0.0,"east":-3.0}]]},
  \{"poured":19,"heights":\{"west":11,"core":4,"east":16},"measured":[[39,\{"west":2.5,"core":0.0,"east":-4.0}]]}]}
  """

test "a plan that was saved before there were steps opens with a step of 1" {
  tab = open_tab("/")
  tab.store(:local, "tower-plan", without_step)
  tab.reload()
  expect tab.value("Step, mm") == "1" and rows(tab) == ["4 +3 +0 +0 0.0", "3 +9 +3 +12 0.0"]
  expect heights(tab, 1) == "8/3/12" and heights(tab, 2) == "11/4/16"
  for button in ["Surveys", "Feb 9, 2030"] { tab.click(button) }
  expect rows(tab) == [
    "2 West 2.5 3.0 -0.5",
    "2 Core 0.0 0.0 0.0",
    "2 East -4.0 0.0 -4.0",
    "1 West 2.0 2.0 0.0",
    "1 Core 0.0 0.0 0.0",
    "1 East -3.0 0.0 -3.0",
  ]
}
