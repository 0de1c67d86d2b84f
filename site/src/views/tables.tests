import test_tabs { BrowserTab, css, open_tab }
import ../examples { Example }
import ../samples { open_with, rows }

with test_tabs

const widths = [320, 360, 375, 1366, 1920]

fn show_levels(tab: BrowserTab) {
  tab.click("Readings")
  tab.click("Level")
}

test "levels from 100 m up show their millimetres, on a phone and on a laptop" {
  tab = open_tab("/")
  show_levels(tab)
  for width in widths {
    tab.resize(width, 800)
    expect rows(tab)[0].starts_with("37 133.2000 133.2000 133.2000 ")
    expect rows(tab)[9].starts_with("28 100.7802 100.7896 100.7701 ")
    expect not tab.overflows_horizontally(css(".sheet td"))
  }
}

test "none of the supertall's levels is cut short" {
  set_time_limit(120s)
  tab = open_with(Example.supertall.plan())
  tab.click("Target")
  show_levels(tab)
  for width in widths {
    tab.resize(width, 800)
    expect rows(tab)[0].starts_with("84 335.")
    expect not tab.overflows_horizontally(css(".sheet td"))
  }
}
