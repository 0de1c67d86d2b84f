import test_tabs { css, open_tab, wait }
import ./examples { Example }
import ./page_helpers { enter, open_with, rows, saved_plan }
import ./rules/casting { Measured }
import ./rules/clips { Clip }
import ./rules/editing { edited }
import ./rules/plan { Plan }
import ./samples { small_plan, small_surveyed, softest_plan }

with test_tabs

test "the first visit shows an office tower that's still going up" {
  tab = open_tab("/")
  expect tab.count(css(".slab")) == 37 and tab.count(css(".crane")) == 1
}

test "README.md's example gives the figures that it shows" {
  set_time_limit(120s)
  tab = open_tab("/")
  expect tab.value("Level by") == "2030-03-01" and tab.value("Tolerance, mm") == "6"
  expect rows(tab).has("21–30 +60 +30 +84 2.2")
  tab.click("Figures")
  expect tab.value("West: Stiffness") == "36"
  enter(tab, "West: Stiffness", "30")
  tab.click("Corrections")
  for row in ["40 +53 +24 +58 0.8", "21–30 +69 +30 +84 2.2", "1 +5 +2 +6 0.3"] {
    expect rows(tab).has(row)
  }

  tab.set_frame_rate(2)
  tab.click("Replay with corrections")
  wait(30s)
  expect tab.value("Survey day") == "2030-03-01"
  expect tab.texts(css(".verdict")) == ["Every floor is level to within 6 mm."]
  tab.click("Download corrections")
  expect tab.downloads()[0].text().lines()[25] == "25,2027-10-28,69,30,84,to cast"
}

test "the page fits a phone, a tablet and a laptop, with every column of its tables" {
  set_time_limit(120s)
  tab = open_tab("/")
  for width in [390, 820, 1200] {
    tab.resize(width, 800)
    for topic in ["Corrections", "Readings"] {
      tab.click(topic)
      expect not tab.overflows_horizontally(css("html"))
      expect not tab.overflows_horizontally(css(".sheet"))
    }
  }
}

test "cast floors and a survey fit a phone too" {
  tab = open_with(small_surveyed())
  tab.resize(390, 800)
  for (topic, sheet) in [("Corrections", ".cast"), ("Surveys", ".survey")] {
    tab.click(topic)
    for part in ["html", ".topic", sheet] { expect not tab.overflows_horizontally(css(part)) }
  }
}

test "the page survives someone who presses things at random" {
  set_time_limit(120s)
  tab = open_with(each(small_plan(), small_surveyed()))
  tab.set_frame_rate(2)
  tab.run_random_steps(80)
}

test "the tallest, softest, slowest tower that can be entered still ends level" {
  set_time_limit(120s)
  tab = open_with(Plan { ..softest_plan(), step: each(1, 10) })
  tab.click("30 years")
  expect tab.count(css(".slab.out")) == 100
  tab.click("Corrected")
  expect tab.texts(css(".verdict")) == ["Every floor is level to within 1 mm."]
  expect tab.count(css(".slab")) == 100 and tab.count(css(".overload")) == 1
}

// A hundred floors are cast, and each is measured in every survey.
fn most_surveyed(surveys: Size) -> Plan {
  clips: List<Clip> = [
    Clip { id: 1, lane: :pour, start: 0, length: 100, pace: 6 },
    Clip { id: 2, lane: :west_cladding, start: 200, length: 100, pace: 6 },
  ]

  plan = edited(Plan { ..Example.supertall.plan(), clips }, :cast_up_to(100))
  var cast = copy plan.cast
  for edit record in cast {
    for day in 600..600 + surveys {
      record.measured[day] = Measured { west: -999.9, core: 20, east: 999.9 }
    }
  }

  Plan { ..plan, cast }
}

test "a hundred surveys of a hundred floors are saved and shown, and one more is refused" {
  set_time_limit(120s)
  plan = most_surveyed(100)
  tab = open_with(plan)
  tab.click("Surveys")
  tab.type(css("textarea"), List.filled_by(90, floor => "{floor + 1},0,0,0").join("\n"))
  tab.click("Add to this survey")
  expect tab.is_visible("There are already 100 surveys. Delete one to make room.")
  for button in ["Oct 21, 2028", "Add to this survey", "Corrected"] { tab.click(button) }
  expect tab.count(css(".surveys li")) == 100 and tab.count(css(".dot")) == 300
  expect saved_plan(tab) != plan
  tab.click("Undo")
  expect saved_plan(tab) == plan
}
