import test_tabs { css, open_tab }
import ../page_helpers { open_with, saved_plan }
import ../rules/plan { Plan }
import ../samples { small_plan }

with test_tabs

test "starting from an example can be undone" {
  tab = open_with(small_plan())
  tab.click("Start from")
  tab.click("Empty site")
  tab.click("Replace it")
  expect tab.count(css(".clip")) == 0
  tab.click("Undo")
  expect tab.count(css(".clip")) == 2
}

test "a look at an example doesn't lose a person's own plan" {
  tab = open_with(small_plan())
  tab.click("Start from")
  tab.click("Lopsided tower")
  tab.reload()
  expect tab.texts(css(".clip")) == ["Floors 1–4", "1–2"]
}

test "whatever a person has changed, no example replaces it unasked" {
  set_time_limit(120s)
  office = Example.office.plan()
  own = each(
    Plan { ..office, tolerance: 7 },
    Plan { ..office, target: 900 },
    Plan { ..office, first_date: small_plan().first_date },
    Plan { ..office, clips: office.clips[1..].list() },
    Plan { ..Example.empty.plan(), design: small_plan().design },
  )

  tab = open_with(own)
  for example in Example.all {
    tab.click("Start from")
    tab.click(example.label)
    tab.press("escape")
    expect saved_plan(tab) == own
  }
}

test "an example that hasn't been changed is replaced at once" {
  tab = open_tab("/")
  tab.click("Start from")
  tab.click("Lopsided tower")
  tab.reload()
  tab.click("Start from")
  tab.click("Empty site")
  expect tab.count(css(".clip")) == 0
}
