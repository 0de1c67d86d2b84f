import ../samples { Site, Sketch, small_plan }
import ./design { Figures }

fn in_mm(lengths: Lengths) -> List<F64> {
  Support.all.map(support => F64(lengths.at(support)) / 1e6)
}

test "the small tower settles as it does on paper" {
  readings = Forecast(small_plan()).readings_on(100, false)
  expect readings.map(reading => in_mm(reading.settled))
    == [[8.0, 3.0, 12.0], [11.0, 4.0, 16.0], [9.0, 3.0, 12.0], [3.0, 0.0, 0.0]]
}

test "the tower leans toward its heavier side, and back when the other is clad" {
  forecast = Forecast(small_plan())

  // The second floor tilts the first by 2 mm in 20 m, so its 4 m storey slants by 0.2 mm.
  expect forecast.readings_on(19, false).map(reading => reading.lean) == [200_000, 0]

  // The cladding tilts the four storeys by 1, 2.5, 3 and 3 mm in 20 m.
  expect forecast.readings_on(100, false)[3].lean == -1_900_000
}

test "a target that's before the last pour waits for it" {
  forecast = Forecast(Plan { ..small_plan(), target: 12 })
  expect forecast.target == 39 and forecast.readings_on(39, true).size == 4
}

test "an empty site has nothing to read" {
  forecast = Forecast(Plan { ..small_plan(), clips: [] })
  expect forecast.corrections == [] and forecast.readings_on(100, true) == []
}

// This model builds a support as a crew would. Each storey is cast to whatever length brings its
// top to the level that's asked for, and a floor's level is only ever the sum of the storeys under
// it. It shares no code with the page, and works in metres.
fn built_levels(shaft: Shaft, built_high: [F64], day: Int) -> List<F64> {
  height = F64(shaft.storey_height.units) / 100.0
  var cast = List<F64>()
  for floor, poured in shaft.pours {
    cast.push(0.0)
    cast[floor] = height * F64(floor + 1) + built_high[floor] - stacked(shaft, cast, poured)[floor]
  }

  stacked(shaft, cast, day)
}

fn stacked(shaft: Shaft, cast: [F64], day: Int) -> List<F64> {
  var levels = List<F64>(), level = 0.0
  for storey, length in cast {
    level += length - strain_of(shaft, storey, day) * F64(shaft.storey_height.units) / 100.0
    levels.push(level)
  }

  levels
}

fn strain_of(shaft: Shaft, storey: Int, day: Int) -> F64 {
  figures = shaft.figures
  var strain = F64(figures.shrinkage.units) * 1e-5 * ripeness(figures, day - shaft.pours[storey])
  for floor, poured in shaft.pours {
    if floor >= storey {
      strain += strain_from(figures, figures.floor_load, day - poured)
    }
  }

  for floor, clad in shaft.claddings {
    if floor >= storey {
      strain += strain_from(figures, figures.cladding_load, day - clad)
    }
  }

  strain
}

fn strain_from(figures: Figures, kilonewtons: Int, age: Int) -> F64 {
  if age < 0 { return 0.0 }
  stress = F64(kilonewtons) * 1e3 / (F64(figures.area.units) / 10.0)
  creep = F64(figures.creep.units) / 100.0 * ripeness(figures, age)
  stress / (F64(figures.stiffness) * 1e9) * (1.0 + creep)
}

fn ripeness(figures: Figures, age: Int) -> F64 {
  if age < 0 { 0.0 } else { F64(age) / F64(age + figures.half_time) }
}

test "a tower that's really built to the corrections is level on the target date" (sketch: Sketch) {
  (plan, design, tolerance) = (sketch.plan(), sketch.design, sketch.tolerance)
  forecast = Forecast(plan)
  readings = forecast.readings_on(forecast.target, true)

  // Each floor's supports are compared with the design level as well as with each other.
  var offsets = List.filled(readings.size, List.filled(1, 0.0))
  for support in Support.all {
    built_high =
      List.filled_by(readings.size, floor => F64(forecast.correction_mm(floor).at(support)) / 1e3)
    shaft = shaft_of(plan, forecast.schedule, support)
    for floor, level in built_levels(shaft, built_high, forecast.target) {
      off_mm = level * 1e3 - F64(design.storey_height.units * 10 * (floor + 1))

      // The page rounds each load to a newton, which in the softest tower is worth 0.002 mm.
      expect off_mm.is_near(F64(readings[floor].offsets.at(support)) / 1e6, 0.002)
      expect off_mm.abs() <= F64(max(tolerance, forecast.step)) / 2.0 + 0.002
      offsets[floor].push(off_mm)
    }
  }

  for floor in offsets {
    expect floor.all(high => floor.all(low => high - low <= F64(tolerance) + 0.004))
  }
}

test "a tower that's really built to its cast heights ends as the page says" (site: Site) {
  plan = site.plan()
  (forecast, none_cast) = (Forecast(plan), Forecast(site.sketch.plan()))
  expect forecast.corrections == none_cast.corrections
  expect forecast.readings_on(plan.target, false) == none_cast.readings_on(plan.target, false)

  readings = forecast.readings_on(forecast.target, true)
  for support in Support.all {
    built_high = List.filled_by(readings.size, floor => {
      mm: Int = if floor < 2 {
        site.heights[floor][Int(support)]
      } else {
        none_cast.correction_mm(floor).at(support)
      }

      F64(mm) / 1e3
    })

    for floor, level in built_levels(forecast.shaft(support), built_high, forecast.target) {
      off_mm = level * 1e3 - F64(plan.design.storey_height.units * 10 * (floor + 1))
      expect off_mm.is_near(F64(readings[floor].offsets.at(support)) / 1e6, 0.002)
      expect (built_high[floor] * 1e3 - off_mm).is_near(
        F64(readings[floor].settled.at(support)) / 1e6,
        0.002,
      )
    }
  }
}

// This model takes the tower for a bent beam. A storey whose faces have different strains is
// curved, and swings all that's above it about its middle. Each storey is cast askew by whatever
// puts its floor over its place on the ground. It works in metres, and never looks at a drop or a
// tilt.
fn built_places(west: Shaft, east: Shaft, span: F64, day: Int) -> List<F64> {
  var askew = List<F64>()
  for poured in west.pours {
    if poured > day { break }
    askew.push(0.0)
    askew[askew.size - 1] = -place_of_top(west, east, span, askew, poured)
  }

  List.filled_by(askew.size, floor => place_of_top(west, east, span, askew[..floor + 1], day))
}

fn place_of_top(west: Shaft, east: Shaft, span: F64, askew: [F64], day: Int) -> F64 {
  height = F64(west.storey_height.units) / 100.0
  var place = 0.0
  for storey, cast in askew {
    turn = (strain_of(east, storey, day) - strain_of(west, storey, day)) * height / span
    place += cast + turn * (F64(askew.size - storey) - 0.5) * height
  }

  place
}

test "a tower that's really cast plumb leans as the page says" (sketch: Sketch, early_day: u8) {
  plan = sketch.plan()
  forecast = Forecast(plan)
  (west, east, span) = (forecast.shaft(:west), forecast.shaft(:east), F64(plan.design.span))
  for day in [Int(early_day), forecast.schedule.end(), forecast.target] {
    places = built_places(west, east, span, day)
    for is_corrected in [false, true] {
      readings = forecast.readings_on(day, is_corrected)
      expect readings.size == places.size
      for floor, place in places {
        // The rounding of each face's loads is levered by the floor's height over the span.
        lever = F64(plan.design.storey_height.units * (floor + 1)) / 100.0 / span
        expect (place * 1e3).is_near(F64(readings[floor].lean) / 1e6, 0.002 * lever)
      }
    }
  }
}

test "a floor that's poured on a tower that already leans is plumb, until the next load" {
  forecast = Forecast(small_plan())
  expect forecast.readings_on(49, false).map(reading => reading.lean)
    == [600_000, 1_600_000, 1_800_000, 0]
  expect forecast.readings_on(54, false)[3].lean == -700_000
}
