// The rows of the two tables, and the files that they're downloaded as.
import csv
import fields
import ../rules/corrections { Lengths, bands, out_of_level }
import ../rules/design { Support, Tenths }
import ../rules/forecast { Forecast, Reading }
import ../rules/shaft { nanometres_per_mm }
import ./wording { floor_numbers, in_mm }

// What the table of readings gives for each support.
pub table Measure | label: Str   | meaning: Str {
  settlement      | "Settlement" | "Millimetres down since each floor was poured."
  offset          | "Off design" | "Millimetres above the design level, or below it if negative."
  level           | "Level"      | "Metres above the ground."
}

// `west`, `core` and `east` are in tenths of a millimetre. `out` and `lean` are in millimetres.
pub data ReadingRow {
  floor: Int,
  west: Int,
  core: Int,
  east: Int,
  out: Tenths,
  lean: Tenths,
  is_level: Bool,
}

pub ReadingRow is fields.Fields

pub fn reading_rows(forecast: Forecast, readings: [Reading], measure: Measure) -> List<ReadingRow> {
  List.filled_by(readings.size, floor => {
    reading = readings[floor]
    design_level = (floor + 1) * forecast.plan.design.storey_height.units * 10 * nanometres_per_mm
    lengths = match measure {
      :settlement => reading.settled
      :offset => reading.offsets
      :level => reading.offsets.map(offset => design_level + offset)
    }

    tenths = lengths.map(length => in_mm(length).units)
    ReadingRow {
      floor: floor + 1,
      west: tenths.west,
      core: tenths.core,
      east: tenths.east,
      out: in_mm(out_of_level(reading.offsets)),
      lean: in_mm(reading.lean),
      is_level: forecast.is_level(reading),
    }
  })
}

type Metres = Decimal(4)

pub fn Measure.write(self, tenths: Int) -> Text {
  if self == :level { "{Metres.units(tenths)}" } else { "{Tenths.units(tenths)}" }
}

// A run of floors that share a correction. `left` is the most that any is out on the target date.
pub data BandRow { floor: Int, floors: Text, west: Int, core: Int, east: Int, left: Tenths }
pub BandRow is fields.Fields

pub fn band_rows(forecast: Forecast) -> List<BandRow> {
  replayed = forecast.survey(forecast.target, true).map(reading => out_of_level(reading.offsets))
  bands(forecast.corrections).map(band => {
    mm = whole_mm(band.correction)
    BandRow {
      floor: band.first_floor + 1,
      floors: floor_numbers(band.first_floor, band.floors),
      west: mm[0],
      core: mm[1],
      east: mm[2],
      left: in_mm(replayed[band.first_floor..band.first_floor + band.floors].max() else 0),
    }
  })
}

fn whole_mm(correction: Lengths) -> List<Int> {
  Support.all.map(support => correction.at(support) / nanometres_per_mm)
}

pub fn readings_csv(forecast: Forecast, readings: [Reading]) -> Text {
  var rows: List<List<Text>> = [
    ["Floor"]
      + headings("settlement (mm)")
      + headings("level (m)")
      + ["Out of level (mm)", "Lean east (mm)"],
  ]

  levels = reading_rows(forecast, readings, :level)
  for floor, row in reading_rows(forecast, readings, :settlement) {
    rows.push(
      ["{row.floor}"]
        + cells(row, :settlement)
        + cells(levels[floor], :level)
        + ["{row.out}", "{row.lean}"]
    )
  }

  as_csv(rows)
}

pub fn corrections_csv(forecast: Forecast) -> Text {
  var rows: List<List<Text>> = [["Floor", "Poured"] + headings("above design (mm)")]
  for floor, correction in forecast.corrections {
    poured = forecast.plan.date(forecast.schedule.pours[floor])
    rows.push(["{floor + 1}", "{poured}"] + whole_mm(correction).map(mm => "{mm}"))
  }

  as_csv(rows)
}

fn headings(quantity: Str) -> List<Text> {
  Support.all.map(support => "{support.label} {quantity}")
}

fn cells(row: ReadingRow, measure: Measure) -> List<Text> {
  [row.west, row.core, row.east].map(tenths => measure.write(tenths))
}

// No cell holds anything that a person typed, so none could be taken for a formula.
fn as_csv(rows: [List<Text>]) -> Text {
  var writer = csv.Writer.for_programs(',')
  for row in rows { writer.write_row(row) }
  writer.take_text()
}
