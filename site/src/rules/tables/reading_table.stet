// The rows of the table of readings, and the file that it's downloaded as.
import fields
import ../corrections { is_within, out_of_level }
import ../design { Support, Tenths }
import ../forecast { Forecast, Reading }
import ../shaft { nanometres_per_mm }
import ../wording { in_mm, rounds }
import ./csv_file { as_csv, headings }

// What the table of readings gives for each support.
pub table Measure | label: Str   | meaning: Str {
  settlement      | "Settlement" | "Millimetres down since each floor was poured."
  offset          | "Off design" | "Millimetres above the design level, or below it if negative."
  level           | "Level"      | "Metres above the ground."
}

// `west`, `core` and `east` are in tenths of a millimetre. `out` and `lean` are in millimetres.
pub data ReadingRow {
  floor: Int,
  west: Int,
  core: Int,
  east: Int,
  out: Tenths,
  lean: Tenths,
  is_level: Bool,
}

pub ReadingRow is fields.Fields

pub fn reading_rows(forecast: Forecast, readings: [Reading], measure: Measure) -> List<ReadingRow> {
  // Each floor's row has that floor's own readings, to the nearest tenth of a millimetre.
  claim result.size == readings.size
  claim every floor, row in result {
    reading = readings[floor]
    row.floor == floor + 1
      and rounds(row.west, measured(forecast, floor, reading, :west, measure))
      and rounds(row.core, measured(forecast, floor, reading, :core, measure))
      and rounds(row.east, measured(forecast, floor, reading, :east, measure))
      and rounds(row.lean.units, reading.lean)
      and rounds(row.out.units, out_of_level(reading.offsets))
      and row.is_level == is_within(reading.offsets, forecast.plan.tolerance * 1_000_000)
  }

  List.filled_by(readings.size, floor => {
    reading = readings[floor]
    design_level = (floor + 1) * forecast.plan.design.storey_height.units * 10 * nanometres_per_mm
    lengths = match measure {
      :settlement => reading.settled
      :offset => reading.offsets
      :level => reading.offsets.map(offset => design_level + offset)
    }

    tenths = lengths.map(length => in_mm(length).units)
    ReadingRow {
      floor: floor + 1,
      west: tenths.west,
      core: tenths.core,
      east: tenths.east,
      out: in_mm(out_of_level(reading.offsets)),
      lean: in_mm(reading.lean),
      is_level: forecast.is_level(reading),
    }
  })
}

spec fn measured(
  forecast: Forecast,
  floor: Int,
  reading: Reading,
  support: Support,
  measure: Measure,
) -> Int {
  offset = reading.offsets.at(support)
  match measure {
    :settlement => reading.settled.at(support)
    :offset => offset
    :level => offset + (floor + 1) * forecast.plan.design.storey_height.units * 10_000_000
  }
}

type Metres = Decimal(4)

pub fn Measure.write(self, tenths: Int) -> Text {
  if self == :level { "{Metres.units(tenths)}" } else { "{Tenths.units(tenths)}" }
}

pub fn readings_csv(forecast: Forecast, readings: [Reading]) -> Text {
  var rows: List<List<Text>> = [
    ["Floor"]
      + headings("settlement (mm)")
      + headings("level (m)")
      + ["Out of level (mm)", "Lean east (mm)"],
  ]

  levels = reading_rows(forecast, readings, :level)
  for floor, row in reading_rows(forecast, readings, :settlement) {
    rows.push(
      ["{row.floor}"]
        + cells(row, :settlement)
        + cells(levels[floor], :level)
        + ["{row.out}", "{row.lean}"]
    )
  }

  as_csv(rows)
}

fn cells(row: ReadingRow, measure: Measure) -> List<Text> {
  [row.west, row.core, row.east].map(tenths => measure.write(tenths))
}
