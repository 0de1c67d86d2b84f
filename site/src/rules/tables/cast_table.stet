// The rows of the table of cast floors.
import fields
import ../corrections { out_of_level }
import ../design { Tenths }
import ../forecast { Forecast }
import ../wording { in_mm, rounds }

// A cast floor. `left` is how far it's out of level on the target date.
pub data CastRow {
  floor: Int,
  poured: Int,
  west: Int,
  core: Int,
  east: Int,
  left: Tenths,
  will_miss: Bool,
}

pub CastRow is fields.Fields

pub fn cast_rows(forecast: Forecast) -> List<CastRow> {
  claim never panics

  // Each cast floor has a row with its own record, which is marked just if it will miss.
  claim result.size == forecast.plan.cast.size
  claim every floor, row in result {
    record = forecast.plan.cast[floor]
    row.floor == floor + 1
      and row.poured == record.poured
      and row.west == record.heights.west
      and row.core == record.heights.core
      and row.east == record.heights.east
      and row.will_miss == forecast.will_miss(floor)
      and rounds(
        row.left.units,
        out_of_level(forecast.readings_on(forecast.target, true)[floor].offsets),
      )
  }

  outcomes = forecast.outcomes()
  List.filled_by(forecast.plan.cast.size, floor => {
    record = forecast.plan.cast[floor]
    CastRow {
      floor: floor + 1,
      poured: record.poured,
      west: record.heights.west,
      core: record.heights.core,
      east: record.heights.east,
      left: in_mm(outcomes[floor].out),
      will_miss: outcomes[floor].status == :will_miss,
    }
  })
}
