// A survey against what the current figures forecast. Lengths are in nanometres.
import ./clips { Day }
import ./corrections { Lengths }
import ./design { Support }
import ./forecast { Forecast }
import ./shaft { nanometres_per_mm }

// One floor's heights above its design level: as it was cast, and on the day of a survey.
pub data Compared { key floor: Size, cast: Lengths, measured: Lengths, expected: Lengths }

// Each floor of this day's survey, from the lowest up.
pub fn compare(forecast: Forecast, day: Day) -> List<Compared> {
  claim result.size == forecast.plan.cast.count(record => record.measured.has(day))
  claim every at in 1..result.size { result[at - 1].floor < result[at].floor }
  claim every each in result { is_true_of(each, forecast, day) }

  var compared = List<Compared>()
  readings = forecast.readings_on(day, true)
  for floor, record in forecast.plan.cast {
    measured = record.measured.get(day) else continue
    compared.push(Compared {
      floor,
      cast: forecast.built_high(floor),
      measured: measured.map(mm => mm.units * (nanometres_per_mm / 10)),
      expected: readings[floor].offsets,
    })
  }

  compared
}

spec fn is_true_of(compared: Compared, forecast: Forecast, day: Day) -> Bool {
  record = forecast.plan.cast.get(compared.floor) else return false
  measured = record.measured.get(day) else return false
  reading = forecast.readings_on(day, true).get(compared.floor) else return false
  every support: Support {
    compared.cast.at(support) == record.heights.at(support) * 1_000_000
      and compared.measured.at(support) == measured.at(support).units * 100_000
      and compared.expected.at(support) == reading.offsets.at(support)
  }
}

// Measured settlement as a percentage of forecast settlement, or none if that's under a millimetre.
pub fn percent_of_forecast(floors: [Compared], support: Support) -> Int? {
  spec sunk = floors.sum(it => it.cast.at(support) - it.measured.at(support))
  spec due = floors.sum(it => it.cast.at(support) - it.expected.at(support))
  claim (result is none) == (due < 1_000_000)
  claim if result is some(percent) { 2 * (percent * due - 100 * sunk).abs() <= due }

  measured = floors.sum(it => it.cast.at(support) - it.measured.at(support))
  expected = floors.sum(it => it.cast.at(support) - it.expected.at(support))
  if expected < nanometres_per_mm { return none }
  (200 * measured + expected).floor_div(2 * expected)
}
