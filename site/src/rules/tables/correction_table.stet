// The rows of the table of corrections, and the file that it's downloaded as.
import csv
import fields
import ../corrections { bands, out_of_level }
import ../design { Tenths }
import ../forecast { Forecast }
import ../shaft { nanometres_per_mm }
import ../wording { floor_numbers, in_mm }
import ./csv_file { as_csv, headings }

// A run of floors still to cast that share a correction. `left` is the most that any is out on the
// target date.
pub data BandRow { floor: Int, floors: Text, west: Int, core: Int, east: Int, left: Tenths }
pub BandRow is fields.Fields

pub fn band_rows(forecast: Forecast) -> List<BandRow> {
  claim never panics

  // The rows name every floor that's still to cast once, from the lowest up.
  spec roof = forecast.schedule.pours.size
  claim floor_at(result, 0, roof) == forecast.plan.cast.size + 1
  claim every at, row in result {
    last = floor_at(result, at + 1, roof) - 1
    1 <= row.floor <= last <= roof
      and row.floors == if last == row.floor { "{last}" } else { "{row.floor}–{last}" }
  }

  // Each row's figures are the corrections of all the floors that it names, and level them.
  claim every at, row in result {
    every number in row.floor..floor_at(result, at + 1, roof) {
      is_correction(forecast, number - 1, row.west, row.core, row.east)
    }
  }

  claim every row in result { 0 <= row.left.units <= 10 * forecast.plan.tolerance }

  replayed =
    forecast.readings_on(forecast.target, true).map(reading => out_of_level(reading.offsets))
  cast = forecast.plan.cast.size
  bands(forecast.corrections[cast..]).map(band => {
    first_floor = cast + band.first_floor
    mm = forecast.correction_mm(first_floor)
    BandRow {
      floor: first_floor + 1,
      floors: floor_numbers(first_floor, band.floors),
      west: mm.west,
      core: mm.core,
      east: mm.east,
      left: in_mm(replayed[first_floor..first_floor + band.floors].max() else 0),
    }
  })
}

// The number of a row's lowest floor, or past the last row, of the floor above the roof.
spec fn floor_at(rows: [BandRow], at: Int, roof: Int) -> Int {
  if 0 <= at < rows.size { rows[at].floor } else { roof + 1 }
}

// These millimetres are what the replay builds this floor to. They're in the step, and they level
// it.
spec fn is_correction(forecast: Forecast, floor: Int, west: Int, core: Int, east: Int) -> Bool {
  if not (0 <= floor < forecast.corrections.size) { return false }
  built = forecast.built_high(floor)
  (built.west, built.core, built.east) == (west * 1_000_000, core * 1_000_000, east * 1_000_000)
    and min(west, min(core, east)) >= 0
    and west % forecast.step == 0
    and core % forecast.step == 0
    and east % forecast.step == 0
    and forecast.is_levelled_by(floor, west, core, east)
}

pub fn corrections_csv(forecast: Forecast) -> Text {
  claim never panics

  // When the file is read, there's a line for each floor under the headings.
  spec lines = csv.table_of(result, ',')
  claim lines.size == 1 + forecast.schedule.pours.size
  claim every floor in 0..forecast.schedule.pours.size {
    line = lines[floor + 1]
    line.size == 6 and spells_floor(forecast, floor, line[0], line[2], line[3], line[4], line[5])
  }

  outcomes = forecast.outcomes()
  var rows: List<List<Text>> = [["Floor", "Poured"] + headings("above design (mm)") + ["Status"]]
  for floor in 0..forecast.corrections.size {
    invariant rows.size == floor + 1 and every lower in 0..floor {
      row = rows[lower + 1]
      row.size == 6 and spells_floor(forecast, lower, row[0], row[2], row[3], row[4], row[5])
    }

    mm = forecast.built_high(floor).map(length => length / nanometres_per_mm)
    prove if floor >= forecast.plan.cast.size {
      mm == forecast.correction_mm(floor)
        and is_correction(forecast, floor, mm.west, mm.core, mm.east)
    }

    poured = forecast.plan.date(forecast.schedule.pours[floor])
    rows.push([
      "{floor + 1}",
      "{poured}",
      "{mm.west}",
      "{mm.core}",
      "{mm.east}",
      outcomes[floor].status.label,
    ])
  }

  as_csv(rows)
}

spec fn spells_floor(
  forecast: Forecast,
  floor: Int,
  number: [u8],
  west: [u8],
  core: [u8],
  east: [u8],
  status: [u8],
) -> Bool {
  (some(west_mm), some(core_mm), some(east_mm)) =
    (parsed_int(west), parsed_int(core), parsed_int(east)) else return false
  if number != signed_decimal(floor + 1) { return false }
  if not (0 <= floor < forecast.plan.cast.size) {
    return status == "to cast" and is_correction(forecast, floor, west_mm, core_mm, east_mm)
  }

  heights = forecast.plan.cast[floor].heights
  west_mm == heights.west
    and core_mm == heights.core
    and east_mm == heights.east
    and status == if forecast.will_miss(floor) { "cast out of tolerance" } else { "cast" }
}
