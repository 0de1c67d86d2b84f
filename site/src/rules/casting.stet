// The record of the floors that are already concrete.
import json { Json }
import ./clips { Clip, Day }
import ./design { BySupport, Support, Tenths }
import ./forecast { Forecast }
import ./limits { Limits }
import ./plan { Plan }
import ./refusal { Refusal }
import ./schedule { Schedule }
import ./shaft { deepest_drop, nanometres_per_mm }

// These are millimetres above the design level. A cast height begins as the suggested correction,
// which in a very soft tower is more than can be typed.
pub const height_limits = Limits<Int> { low: -999, high: 999 }
pub type TypedHeight = Int where height_limits.low <= it <= height_limits.high
pub type CastHeight = Int where height_limits.low <= it <= deepest_drop / nanometres_per_mm

// This is in millimetres above the design level too.
pub const measurement_limits = Limits<Tenths> { low: -999.9, high: 999.9 }
pub type Measurement = Tenths where measurement_limits.low <= it <= measurement_limits.high
pub type Measured = BySupport<Measurement>

// A floor keeps its own measurements, by their day, so none can outlast its record. A survey is all
// those of one day.
pub data CastFloor {
  poured: Day,
  heights: BySupport<CastHeight>,
  measured: Map<Day, Measured> = Map(),
} where measured.all((day, _) => day >= poured)

pub CastFloor is Json

pub spec fn is_poured_on(clips: [Clip], floor: Int, day: Int) -> Bool {
  pours = Schedule(clips).pours
  0 <= floor < pours.size and pours[floor] == day
}

// The lowest cast floor that these clips would leave out, or pour on another day.
pub fn lowest_disturbed(cast: [CastFloor], clips: [Clip]) -> Size? {
  claim never panics
  claim if result is some(floor) {
    floor < cast.size and not is_poured_on(clips, floor, cast[floor].poured)
  }

  claim every floor in 0..(result else cast.size) { is_poured_on(clips, floor, cast[floor].poured) }

  if cast.is_empty() { return none }
  pours = Schedule(clips).pours
  for floor, record in cast {
    if pours.get(floor) != record.poured { return floor }
  }

  none
}

pub fn with_cast(take plan: Plan, count: Size) -> Plan {
  // Each newly cast floor has its suggested corrections, and no measurements.
  claim succeeds == (count <= Schedule(plan.clips).pours.size)
  claim if succeeds { result.cast.size == max(count, plan.cast.size) }
  claim if succeeds {
    every floor in plan.cast.size..count {
      is_as_suggested(result.cast[floor], Forecast(plan), floor)
    }
  }

  // Nothing else changes.
  claim if succeeds {
    identical(result.clips, plan.clips)
      and identical(result.design, plan.design)
      and result.first_date == plan.first_date
      and every floor, record in plan.cast { identical(result.cast[floor], record) }
  }

  forecast = Forecast(plan)
  pours = forecast.schedule.pours
  if count > pours.size { fail Refusal.count_outside(pours.size) }

  var cast = copy plan.cast
  for floor in plan.cast.size..count {
    mm = forecast.correction_mm(floor)
    cast.push(CastFloor {
      poured: pours[floor],
      heights: BySupport { west: mm.west, core: mm.core, east: mm.east },
    })
  }

  Plan { ..plan, cast }
}

spec fn is_as_suggested(record: CastFloor, forecast: Forecast, floor: Int) -> Bool {
  0 <= floor < forecast.corrections.size and record.measured.size == 0 and every support: Support {
    record.heights.at(support) * 1_000_000 == forecast.corrections[floor].at(support)
  }
}

pub fn with_height(take plan: Plan, floor: Size, support: Support, height: TypedHeight) -> Plan {
  if floor >= plan.cast.size { return plan }
  var cast = copy plan.cast
  cast[floor].heights.at(support) = height
  Plan { ..plan, cast }
}
