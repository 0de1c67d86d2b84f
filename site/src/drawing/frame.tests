import ../examples { Example }
import ../rules/plan { Plan }

test "no floor is ever drawn through the one beneath it" {
  forecast = Forecast(Plan { ..each(Example.all).plan(), tolerance: each(1, 25) })
  slabs = Frame(forecast, 1000).slabs(forecast.survey(each(100, 400, last_day), each(false, true)))
  for floor in 1..slabs.size {
    for at, point in slabs[floor].points() { expect point.y < slabs[floor - 1].points()[at].y }
  }
}
