import ../examples { Example }
import ../samples { heavier_east, small_cast, small_plan }
import ./editing { edited }

fn heights(plan: Plan) -> List<Text> {
  forecast = Forecast(plan)
  List.filled_by(forecast.corrections.size, floor => {
    mm = forecast.built_high(floor).map(length => length / 1_000_000)
    "{mm.west}/{mm.core}/{mm.east}"
  })
}

// The number of each floor that will miss, and how many millimetres out it will be.
fn named(plan: Plan) -> List<(Int, F64)> {
  var found = List<(Int, F64)>()
  for floor, outcome in Forecast(plan).outcomes() {
    if outcome.status == :will_miss {
      found.push((floor + 1, (F64(outcome.out) / 1e6).round_to(1)))
    }
  }

  found
}

test "a newly cast floor records its pour date and its suggested corrections" {
  count = each(0..=4)
  plan = edited(small_plan(), :cast_up_to(count))
  expect plan == small_cast(count) and named(plan) == []
  expect heights(plan) == ["8/3/12", "11/4/16", "9/3/12", "3/0/0"]
  expect edited(plan, :cast_up_to(5)) fails :count_outside(4)
}

test "new figures change only the floors that are still to cast" {
  expect heights(heavier_east()) == ["8/3/12", "11/4/16", "9/3/15", "3/0/0"]
  expect named(heavier_east()) == [(1, 3.0), (2, 4.0)]
  third = edited(heavier_east(), :cast_up_to(3))
  expect heights(third) == heights(heavier_east()) and Forecast(third).outcomes()[2].status == :cast
  expect heights(edited(third, :uncast_down_to(1)))[..2] == ["8/3/12", "11/4/20"]
}

test "an overtyped floor is named only if it's more than the tolerance out" {
  near = edited(small_cast(2), :set_cast_height(0, :west, 7))
  expect Forecast(near).outcomes()[0].out == 1_000_000 and named(near) == []
  expect named(edited(near, :set_cast_height(0, :west, -2))) == [(1, 10.0)]
}

test "a suggestion that's more than can be typed is recorded as it is" {
  var soft = small_plan()
  soft.clips = [Clip { id: 1, lane: :pour, start: 0, length: 40 }]
  plan = edited(soft, :cast_up_to(20))
  expect heights(plan)[19] == "800/400/1600" and named(plan) == []
  expect heights(edited(plan, :set_cast_height(19, :core, 399)))[19] == "800/399/1600"
}

test "more creep in the office tower leaves twenty of its 26 cast floors out" {
  var plan = edited(Example.office.plan(), :cast_up_to(26))
  plan.design.supports.west.creep = 2.34
  plan.design.supports.east.creep = 2.34
  expect heights(plan)[25..27] == ["60/30/84", "69/30/98"]
  expect named(plan).map(it => it.0) == [4, 6, 8] + List.filled_by(17, it => 10 + it)
  expect named(plan).max_by(it => it.1) == (26, 16.9)
}
