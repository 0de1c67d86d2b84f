import test_tabs { css, open_tab }
import ./samples { open_with, points, small_plan }

with test_tabs

test "the first visit shows an office tower that's still going up" {
  tab = open_tab("/")
  expect tab.count(css(".slab")) == 37 and tab.count(css(".crane")) == 1
}

test "each slab is drawn where its supports have settled to" {
  tab = open_with(small_plan())

  // A storey is 40 units, so at ×200 a millimetre is 2. On the day of the last pour the first floor
  // has settled 6, 3 and 12 mm, and has moved 0.6 mm east.
  expect points(tab, ".slab:nth-child(1)")
    == "101.20,456.00 181.20,450.00 221.20,450.00 301.20,468.00"
  expect points(tab, ".slab:nth-child(4)")
    == "100.00,324.00 180.00,324.00 220.00,324.00 300.00,324.00"
  expect tab.count(css(".slab.out")) == 3 and tab.count(css(".crane")) == 0
}
