import ../samples { small_surveyed }
import ./editing { edited }
import ./plan { Plan }

fn percentages(plan: Plan, day: Day) -> List<Int?> {
  Support.all.map(support => percent_of_forecast(compare(Forecast(plan), day), support))
}

test "each percentage is of the settlement that's summed over the survey's floors" {
  expect percentages(small_surveyed(), 39) == [104, 100, 125]
  expect percentages(edited(small_surveyed(), :add_measurements(39, "2,3,0,0")), 39)
    == [100, 100, 111]
  expect percentages(edited(small_surveyed(), :add_measurements(29, "3,9,3,12")), 29)
    == [none, none, none]
}

test "measured settlement counts from the cast height, and not from the suggested one" {
  // Floor 1 has then risen 4 mm in the west, so the two have sunk 4.5 of the 14 that were forecast.
  plan = edited(small_surveyed(), :set_cast_height(0, :west, -2))
  expect percentages(plan, 39)[0] == 32
    and compare(Forecast(plan), 39)[0].expected.west == -8_000_000
}

test "a forecast of just 1 mm has a percentage, which is negative for a rise" {
  var plan = edited(small_surveyed(), :add_measurements(19, "1,6,3.5,8"))
  expect percentages(plan, 19) == [100, -50, 100]
  plan.design.supports.core.floor_load = 9999
  expect percentages(plan, 19) == [100, none, 100]
}
