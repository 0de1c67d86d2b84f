import ../examples { Example }
import ../rules/clips { Clip, Day, Pace }
import ../rules/design { BySupport, Design, Figures, HalfTime, Shrinkage, Span }
import ../rules/editing { edited }
import ../rules/plan { Plan }
import ../samples { Site, small_plan }

test "no floor is ever drawn through the one beneath it" {
  forecast =
    Forecast(Plan { ..each(Example.all).plan(), tolerance: each(1, 25), step: each(1, 10) })
  is_corrected = each(false, true)
  readings = forecast.readings_on(each(100, 400, last_day), is_corrected)
  slabs = Frame(forecast, 1000, is_corrected).slabs(readings)
  for floor in 1..slabs.size {
    for at, point in slabs[floor].points() { expect point.y < slabs[floor - 1].points()[at].y }
  }
}

fn is_in_view(frame: Frame, readings: [Reading]) -> Bool {
  frame.slabs(readings)
    .all(slab => slab.points().all(point => 0.0 <= point.x <= width and 0.0 <= point.y <= height))
}

test "a tower that leans far over while one face is bare stays in the picture" {
  forecast = Forecast(Plan {
    ..Example.lopsided.plan(),
    clips: [
      Clip { id: 1, lane: :pour, start: 0, length: 60, pace: 9 },
      Clip { id: 2, lane: :west_cladding, start: 670, length: 60, pace: 6 },
      Clip { id: 3, lane: :east_cladding, start: 1190, length: 60, pace: 5 },
    ],
  })

  expect is_in_view(Frame(forecast, 200, false), forecast.readings_on(1160, false))
}

type Floors = Int where 1 <= it <= 100
type Wait = Int where 0 <= it <= 1500

test "an exaggerated tower is in the picture throughout its life" (
  floors: Floors,
  span: Span,
  paces: [Pace; 3],
  waits: [Wait; 2],
  half_times: [HalfTime; 2],
  shrinkage: Shrinkage,
  target: Day,
) {
  set_time_limit(120s)
  lopsided = Example.lopsided.plan()
  [west, east] = half_times.map(half_time => Figures {
    ..lopsided.design.supports.west,
    half_time,
    shrinkage,
  }) else panic("there are two faces")

  forecast = Forecast(Plan {
    ..lopsided,
    design: Design {
      ..lopsided.design,
      span,
      supports: BySupport { ..lopsided.design.supports, west, east },
    },
    clips: [
      Clip { id: 1, lane: :pour, start: 0, length: floors, pace: paces[0] },
      Clip { id: 2, lane: :west_cladding, start: waits[0], length: floors, pace: paces[1] },
      Clip { id: 3, lane: :east_cladding, start: waits[1], length: floors, pace: paces[2] },
    ],
    target,
  })

  frame = Frame(forecast, 400, false)
  expect frame == Frame(forecast, 400, true)

  // A tower is never drawn smaller than life, even if it would have fallen over.
  if frame.exaggeration == 1 { return }
  schedule = forecast.schedule
  var days = schedule.pours + schedule.west_cladding + schedule.east_cladding
  for day in 0..=last_day by 97 { days.push(day) }
  for day in days {
    expect is_in_view(frame, forecast.readings_on(day, false))
    expect is_in_view(frame, forecast.readings_on(day, true))
  }
}

test "cast heights don't tangle the corrected tower, or change the one as designed" (site: Site) {
  design = Example.office.plan().design
  forecast = Forecast(Plan { ..site.plan(), design })
  none_cast = Forecast(Plan { ..site.sketch.plan(), design })
  expect Frame(forecast, 400, false) == Frame(none_cast, 400, false)

  frame = Frame(forecast, 400, true)
  for day in forecast.schedule.pours + [last_day] {
    readings = forecast.readings_on(day, true)
    slabs = frame.slabs(readings)
    expect is_in_view(frame, readings)
    for floor in 1..slabs.size {
      for at, point in slabs[floor].points() { expect point.y < slabs[floor - 1].points()[at].y }
    }
  }
}

test "a roof that's cast far too high stays in the picture" {
  all_cast = edited(Example.office.plan(), :cast_up_to(40))
  forecast = Forecast(edited(all_cast, :set_cast_height(39, :east, 999)))
  expect is_in_view(
    Frame(forecast, 400, true),
    forecast.readings_on(forecast.schedule.pours[39], true),
  )
}

test "a roof whose correction is rounded up stays in the picture" {
  // Only the west cladding weighs anything. It sinks the roof by 15.1 mm, which is rounded to 20.
  bare = Figures { ..small_plan().design.supports.core, floor_load: 0 }
  west = Figures { ..bare, cladding_load: 4400 }
  forecast = Forecast(Plan {
    ..small_plan(),
    design: Design {
      storey_height: 2.5,
      span: 100,
      supports: BySupport { west, core: bare, east: bare },
    },
    clips: [
      Clip { id: 1, lane: :pour, start: 0, length: 10 },
      Clip { id: 2, lane: :west_cladding, start: 50, length: 10 },
    ],
    tolerance: 10,
    step: 10,
  })

  expect forecast.correction_mm(9).west == 20
  expect is_in_view(Frame(forecast, 400, true), forecast.readings_on(9, true))
  expect Frame(forecast, 400, true) == Frame(forecast, 400, false)
}
