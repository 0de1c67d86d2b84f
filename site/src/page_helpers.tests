// The ways that tests work the page and read it back.
import json
import test_tabs { BrowserTab, css, open_tab }
import ./rules/design { Support }
import ./rules/plan { Plan }

// Opens the page with this plan already saved.
pub fn open_with(plan: Plan) -> BrowserTab {
  tab = open_tab("/")
  reload_with(tab, plan)
  tab
}

pub fn reload_with(tab: BrowserTab, plan: Plan) {
  tab.store(:local, "tower-plan", json.encode(plan))
  tab.reload()
}

pub fn saved_plan(tab: BrowserTab) -> Plan {
  json.try_decode<Plan>(tab.stored(:local, "tower-plan") else "") else panic("a plan is saved")
}

// The points of an SVG shape, as they're written.
pub fn points(tab: BrowserTab, selector: Str) -> Text {
  tab.attribute(css(selector), "points") else ""
}

// Some attributes of an SVG shape, to the hundredth.
pub fn numbers(tab: BrowserTab, selector: Str, names: [Str]) -> List<F64> {
  names.map(name => {
    number = tab.attribute(css(selector), name)?.to_float() else panic("{selector} has no {name}")
    number.round_to(2)
  })
}

// Puts the pointer on a day of the small plan's timeline, whose first 120 days take 78% of the
// width.
pub fn point_at_day(tab: BrowserTab, selector: Str, day: F64) {
  box = tab.bounding_box(css(selector))
  tab.point_at(css(selector), box.width * 0.78 * day / 120.0, box.height / 2.0)
}

pub fn enter(tab: BrowserTab, field: Str, text: Str) {
  tab.type(field, text)
  tab.press("enter")
}

// Presses each key in turn, wherever the focus is, so that the browser treats them as a person's.
pub fn press_each(tab: BrowserTab, keys: Str) {
  for key in keys.chars { tab.press("{key}") }
}

// What the page hears when its calendar closes on a date: a change, with no key.
pub fn choose_date(tab: BrowserTab, field: Str, date: Str) {
  tab.type(field, date)
  tab.fire_event(field, "change")
}

// Each row of the table that's showing, with a space between its cells. Cast floors are left out.
pub fn rows(tab: BrowserTab) -> List<Text> {
  width = tab.count(css(".sheet:not(.cast) th"))
  tab.texts(css(".sheet:not(.cast) td:has(*), .sheet:not(.cast) td:not(:empty)"))
    .chunks(width)
    .map(cells => cells.join(" "))
}

// The figures in the row of Corrections that has this floor.
pub fn corrections_of(tab: BrowserTab, floor: Int) -> Text {
  for row in rows(tab) {
    cells = row.split_text(" ")
    ends = cells[0].split_text("–").filter_map(number => number.to_int())
    if ends[0] <= floor <= ends[ends.size - 1] { return cells[1..4].join(" ") }
  }

  panic("no row has floor {floor}")
}

// A cast floor's heights, as in "8/3/12".
pub fn heights(tab: BrowserTab, floor: Int) -> Text {
  Support.all.map(support => tab.value("Floor {floor}: {support.label} height")).join("/")
}

// The page has said just these words, still has this plan saved, and has nothing to undo.
pub fn expect_refused(tab: BrowserTab, words: Str, kept: Plan) {
  expect tab.is_visible(words) and tab.count(css(".toast")) == 1
  expect saved_plan(tab) == kept and tab.is_disabled("Undo")
  tab.click("Dismiss")
}
