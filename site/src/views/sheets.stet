// The rows of the tables, and the files that they're downloaded as.
import csv
import fields
import ../rules/comparison { Compared }
import ../rules/corrections { bands, is_within, out_of_level }
import ../rules/design { Support, Tenths }
import ../rules/forecast { Forecast, Reading }
import ../rules/shaft { nanometres_per_mm }
import ./wording { floor_numbers, in_mm, rounds }

// What the table of readings gives for each support.
pub table Measure | label: Str   | meaning: Str {
  settlement      | "Settlement" | "Millimetres down since each floor was poured."
  offset          | "Off design" | "Millimetres above the design level, or below it if negative."
  level           | "Level"      | "Metres above the ground."
}

// `west`, `core` and `east` are in tenths of a millimetre. `out` and `lean` are in millimetres.
pub data ReadingRow {
  floor: Int,
  west: Int,
  core: Int,
  east: Int,
  out: Tenths,
  lean: Tenths,
  is_level: Bool,
}

pub ReadingRow is fields.Fields

pub fn reading_rows(forecast: Forecast, readings: [Reading], measure: Measure) -> List<ReadingRow> {
  // Each floor's row has that floor's own readings, to the nearest tenth of a millimetre.
  claim result.size == readings.size
  claim every floor, row in result {
    reading = readings[floor]
    row.floor == floor + 1
      and rounds(row.west, measured(forecast, floor, reading, :west, measure))
      and rounds(row.core, measured(forecast, floor, reading, :core, measure))
      and rounds(row.east, measured(forecast, floor, reading, :east, measure))
      and rounds(row.lean.units, reading.lean)
      and rounds(row.out.units, out_of_level(reading.offsets))
      and row.is_level == is_within(reading.offsets, forecast.plan.tolerance * 1_000_000)
  }

  List.filled_by(readings.size, floor => {
    reading = readings[floor]
    design_level = (floor + 1) * forecast.plan.design.storey_height.units * 10 * nanometres_per_mm
    lengths = match measure {
      :settlement => reading.settled
      :offset => reading.offsets
      :level => reading.offsets.map(offset => design_level + offset)
    }

    tenths = lengths.map(length => in_mm(length).units)
    ReadingRow {
      floor: floor + 1,
      west: tenths.west,
      core: tenths.core,
      east: tenths.east,
      out: in_mm(out_of_level(reading.offsets)),
      lean: in_mm(reading.lean),
      is_level: forecast.is_level(reading),
    }
  })
}

spec fn measured(
  forecast: Forecast,
  floor: Int,
  reading: Reading,
  support: Support,
  measure: Measure,
) -> Int {
  offset = reading.offsets.at(support)
  match measure {
    :settlement => reading.settled.at(support)
    :offset => offset
    :level => offset + (floor + 1) * forecast.plan.design.storey_height.units * 10_000_000
  }
}

type Metres = Decimal(4)

pub fn Measure.write(self, tenths: Int) -> Text {
  if self == :level { "{Metres.units(tenths)}" } else { "{Tenths.units(tenths)}" }
}

// A run of floors still to cast that share a correction. `left` is the most that any is out on the
// target date.
pub data BandRow { floor: Int, floors: Text, west: Int, core: Int, east: Int, left: Tenths }
pub BandRow is fields.Fields

pub fn band_rows(forecast: Forecast) -> List<BandRow> {
  claim never panics

  // The rows name every floor that's still to cast once, from the lowest up.
  spec roof = forecast.schedule.pours.size
  claim floor_at(result, 0, roof) == forecast.plan.cast.size + 1
  claim every at, row in result {
    last = floor_at(result, at + 1, roof) - 1
    1 <= row.floor <= last <= roof
      and row.floors == if last == row.floor { "{last}" } else { "{row.floor}–{last}" }
  }

  // Each row's figures are the corrections of all the floors that it names, and level them.
  claim every at, row in result {
    every number in row.floor..floor_at(result, at + 1, roof) {
      is_correction(forecast, number - 1, row.west, row.core, row.east)
    }
  }

  claim every row in result { 0 <= row.left.units <= 10 * forecast.plan.tolerance }

  replayed =
    forecast.readings_on(forecast.target, true).map(reading => out_of_level(reading.offsets))
  cast = forecast.plan.cast.size
  bands(forecast.corrections[cast..]).map(band => {
    first_floor = cast + band.first_floor
    mm = forecast.correction_mm(first_floor)
    BandRow {
      floor: first_floor + 1,
      floors: floor_numbers(first_floor, band.floors),
      west: mm.west,
      core: mm.core,
      east: mm.east,
      left: in_mm(replayed[first_floor..first_floor + band.floors].max() else 0),
    }
  })
}

// The number of a row's lowest floor, or past the last row, of the floor above the roof.
spec fn floor_at(rows: [BandRow], at: Int, roof: Int) -> Int {
  if 0 <= at < rows.size { rows[at].floor } else { roof + 1 }
}

// These millimetres are what the replay builds this floor to. They're in the step, and they level
// it.
spec fn is_correction(forecast: Forecast, floor: Int, west: Int, core: Int, east: Int) -> Bool {
  if not (0 <= floor < forecast.corrections.size) { return false }
  built = forecast.built_high(floor)
  (built.west, built.core, built.east) == (west * 1_000_000, core * 1_000_000, east * 1_000_000)
    and min(west, min(core, east)) >= 0
    and west % forecast.step == 0
    and core % forecast.step == 0
    and east % forecast.step == 0
    and forecast.is_levelled_by(floor, west, core, east)
}

// A cast floor. `left` is how far it's out of level on the target date.
pub data CastRow {
  floor: Int,
  poured: Int,
  west: Int,
  core: Int,
  east: Int,
  left: Tenths,
  will_miss: Bool,
}

pub CastRow is fields.Fields

pub fn cast_rows(forecast: Forecast) -> List<CastRow> {
  claim never panics

  // Each cast floor has a row with its own record, which is marked just if it will miss.
  claim result.size == forecast.plan.cast.size
  claim every floor, row in result {
    record = forecast.plan.cast[floor]
    row.floor == floor + 1
      and row.poured == record.poured
      and row.west == record.heights.west
      and row.core == record.heights.core
      and row.east == record.heights.east
      and row.will_miss == forecast.will_miss(floor)
      and rounds(
        row.left.units,
        out_of_level(forecast.readings_on(forecast.target, true)[floor].offsets),
      )
  }

  outcomes = forecast.outcomes()
  List.filled_by(forecast.plan.cast.size, floor => {
    record = forecast.plan.cast[floor]
    CastRow {
      floor: floor + 1,
      poured: record.poured,
      west: record.heights.west,
      core: record.heights.core,
      east: record.heights.east,
      left: in_mm(outcomes[floor].out),
      will_miss: outcomes[floor].status == :will_miss,
    }
  })
}

// One measurement of a survey, in millimetres above the design level.
pub data SurveyRow {
  floor: Int,
  support: Support,
  measured: Tenths,
  expected: Tenths,
  difference: Tenths,
}

pub SurveyRow is fields.Fields

// The difference is of the rounded figures, so that each row adds up as it's shown.
pub fn survey_rows(floors: [Compared]) -> List<SurveyRow> {
  floors.flat_map(it => Support.all.map(support => {
    (measured, expected) = (in_mm(it.measured.at(support)), in_mm(it.expected.at(support)))
    SurveyRow { floor: it.floor + 1, support, measured, expected, difference: measured - expected }
  }))
}

pub fn readings_csv(forecast: Forecast, readings: [Reading]) -> Text {
  var rows: List<List<Text>> = [
    ["Floor"]
      + headings("settlement (mm)")
      + headings("level (m)")
      + ["Out of level (mm)", "Lean east (mm)"],
  ]

  levels = reading_rows(forecast, readings, :level)
  for floor, row in reading_rows(forecast, readings, :settlement) {
    rows.push(
      ["{row.floor}"]
        + cells(row, :settlement)
        + cells(levels[floor], :level)
        + ["{row.out}", "{row.lean}"]
    )
  }

  as_csv(rows)
}

pub fn corrections_csv(forecast: Forecast) -> Text {
  claim never panics

  // When the file is read, there's a line for each floor under the headings.
  spec lines = csv.table_of(result, ',')
  claim lines.size == 1 + forecast.schedule.pours.size
  claim every floor in 0..forecast.schedule.pours.size {
    line = lines[floor + 1]
    line.size == 6 and spells_floor(forecast, floor, line[0], line[2], line[3], line[4], line[5])
  }

  outcomes = forecast.outcomes()
  var rows: List<List<Text>> = [["Floor", "Poured"] + headings("above design (mm)") + ["Status"]]
  for floor in 0..forecast.corrections.size {
    invariant rows.size == floor + 1 and every lower in 0..floor {
      row = rows[lower + 1]
      row.size == 6 and spells_floor(forecast, lower, row[0], row[2], row[3], row[4], row[5])
    }

    mm = forecast.built_high(floor).map(length => length / nanometres_per_mm)
    prove if floor >= forecast.plan.cast.size {
      mm == forecast.correction_mm(floor)
        and is_correction(forecast, floor, mm.west, mm.core, mm.east)
    }

    poured = forecast.plan.date(forecast.schedule.pours[floor])
    rows.push([
      "{floor + 1}",
      "{poured}",
      "{mm.west}",
      "{mm.core}",
      "{mm.east}",
      outcomes[floor].status.label,
    ])
  }

  as_csv(rows)
}

spec fn spells_floor(
  forecast: Forecast,
  floor: Int,
  number: [u8],
  west: [u8],
  core: [u8],
  east: [u8],
  status: [u8],
) -> Bool {
  (some(west_mm), some(core_mm), some(east_mm)) =
    (parsed_int(west), parsed_int(core), parsed_int(east)) else return false
  if number != signed_decimal(floor + 1) { return false }
  if not (0 <= floor < forecast.plan.cast.size) {
    return status == "to cast" and is_correction(forecast, floor, west_mm, core_mm, east_mm)
  }

  heights = forecast.plan.cast[floor].heights
  west_mm == heights.west
    and core_mm == heights.core
    and east_mm == heights.east
    and status == if forecast.will_miss(floor) { "cast out of tolerance" } else { "cast" }
}

fn headings(quantity: Str) -> List<Text> {
  Support.all.map(support => "{support.label} {quantity}")
}

fn cells(row: ReadingRow, measure: Measure) -> List<Text> {
  [row.west, row.core, row.east].map(tenths => measure.write(tenths))
}

// No cell holds anything that a person typed, so none could be taken for a formula.
fn as_csv(rows: [List<Text>]) -> Text {
  proved require every row in rows { row.size > 0 }
  spec lines = csv.table_of(result, ',')
  claim lines.size == rows.size
  claim every at, row in rows {
    lines[at].size == row.size and every column, cell in row { lines[at][column] == cell }
  }

  var writer = csv.Writer.for_programs(',')
  for at, row in rows {
    spec before = writer.pending_text()
    writer.write_row(row)
    proof csv.written_table_grows(writer.pending_text(), before, rows, at, writer)
  }

  proof csv.written_table_reads_back(writer.pending_text(), rows, ',', false)
  writer.take_text()
}
