import test_tabs
import ../page_helpers { enter, open_with, rows, saved_plan }
import ../rules/design { Figures }
import ../samples { small_plan }

with test_tabs

test "each field sets its own figure, of its own support" {
  tab = open_with(small_plan())
  tab.click("Figures")
  enter(tab, "East: Stiffness", "31")
  enter(tab, "East: Area", "2.5")
  enter(tab, "East: Floor load", "700")
  enter(tab, "East: Cladding load", "80")
  enter(tab, "East: Creep", "1.25")
  enter(tab, "East: Half time", "90")
  enter(tab, "East: Shrinkage", "0.4")
  enter(tab, "Storey height, 2.5–6 m", "3.25")
  enter(tab, "West to east, 10–100 m", "44")
  enter(tab, "Work begins", "2031-05-06")

  var expected = small_plan()
  expected.design.supports.east = Figures {
    stiffness: 31,
    area: 2.5,
    floor_load: 700,
    cladding_load: 80,
    creep: 1.25,
    half_time: 90,
    shrinkage: 0.4,
  }

  (expected.design.storey_height, expected.design.span) = (3.25, 44)
  expected.first_date = Date { year: 2031, month: 5, day: 6 }
  expect saved_plan(tab) == expected
}

test "a core that's half as stiff needs twice the correction" {
  tab = open_with(small_plan())
  tab.click("Figures")
  enter(tab, "Core: Stiffness", "20")
  tab.click("Corrections")
  expect rows(tab)[2] == "2 +11 +8 +16 0.0"
}
