// The range of a chart of heights above and below the design level.
import ../rules/corrections { Lengths }
import ../rules/design { Support }
import ../rules/shaft { nanometres_per_mm }

const most_steps = 6

// These are millimetres. 0 is always between the ends, and there's a mark at each multiple of
// `step`.
pub data Gauge { low: Int, high: Int, step: Int }

// A gauge with room for all these offsets, and for the tolerance on each side of 0.
pub fn Gauge.new(offsets: [Lengths], tolerance: Int) -> Gauge {
  var low = -tolerance, high = tolerance
  for floor in offsets {
    for support in Support.all {
      low = min(low, floor.at(support).floor_div(nanometres_per_mm))
      high = max(high, floor.at(support).ceil_div(nanometres_per_mm))
    }
  }

  Gauge { low, high, step: round_step((high - low).ceil_div(most_steps)) }
}

// The first of 1, 2, 5, 10, 20 and so on that's at least this.
fn round_step(least: Int) -> Int {
  var power = 1
  loop {
    if [power, 2 * power, 5 * power].first_where(step => step >= least) is some(step) {
      return step
    }

    power *= 10
  }
}

// How far along the gauge a length in nanometres is, from 0 at its low end to 1 at its high end.
pub fn Gauge.share(self, offset: Int) -> F64 {
  (F64(offset) / F64(nanometres_per_mm) - F64(@low)) / F64(@high - @low)
}

pub fn Gauge.marks(self) -> List<Int> {
  first = @low.ceil_div(@step)
  List.filled_by(@high / @step - first + 1, mark => (first + mark) * @step)
}

test "every offset is on the gauge" (offsets: List<(i32, i32, i32)>) {
  floors = offsets.map(((west, core, east)) => Lengths { west, core, east })
  gauge = Gauge(floors, 1)
  expect floors.all(
    floor => Support.all.all(support => 0.0 <= gauge.share(floor.at(support)) <= 1.0)
  )
  expect gauge.marks().has(0) and gauge.marks().size <= most_steps + 1
}
