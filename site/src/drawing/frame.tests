import ../examples { Example }
import ../rules/clips { Clip }
import ../rules/plan { Plan }

test "no floor is ever drawn through the one beneath it" {
  forecast = Forecast(Plan { ..each(Example.all).plan(), tolerance: each(1, 25) })
  slabs = Frame(forecast, 1000).slabs(forecast.survey(each(100, 400, last_day), each(false, true)))
  for floor in 1..slabs.size {
    for at, point in slabs[floor].points() { expect point.y < slabs[floor - 1].points()[at].y }
  }
}

fn is_in_view(frame: Frame, readings: [Reading]) -> Bool {
  frame.slabs(readings)
    .all(slab => slab.points().all(point => 0.0 <= point.x <= width and 0.0 <= point.y <= height))
}

test "a tower that leans far over while one face is bare stays in the picture" {
  forecast = Forecast(Plan {
    ..Example.lopsided.plan(),
    clips: [
      Clip { id: 1, lane: :pour, start: 0, length: 60, pace: 9 },
      Clip { id: 2, lane: :west_cladding, start: 670, length: 60, pace: 6 },
      Clip { id: 3, lane: :east_cladding, start: 1190, length: 60, pace: 5 },
    ],
  })

  expect is_in_view(Frame(forecast, 200), forecast.survey(1160, false))
}
