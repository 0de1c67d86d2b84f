import json
import ../samples { small_cast, small_surveyed }
import ./editing { edited }
import ./forecast { Forecast }

fn entered(text: Str, day: Day = 39) -> Plan {
  edited(small_surveyed(), :add_measurements(day, text))
}

test "lines can have commas or tabs, spaces, either minus sign, and blank lines between them" {
  text = each(
    "1,2,0,-3\n2,2.5,0,-4",
    "2\t2.5\t0\t-4\r\n\t\t\t\r\n1\t2.0\t0\t-3\r\n",
    "\n 1, +2, -0, −3 \n\n2\t2.5\t0\t-4.0\n",
  )

  expect edited(small_cast(3), :add_measurements(39, text)) == small_surveyed()
}

test "the first bad line refuses them all, with its reason" {
  expect entered("1,0,0,0\n4,3,0,0\nx") fails :bad_line(1, :not_cast(3))
  expect entered("1,0,0,0\n\n1,0,0,0") fails :bad_line(2, :repeated(0))
  expect entered("2,0,0,0", day: 18) fails :bad_line(0, :not_poured(1))
  for line in ["1,2,0", "1,2,0,0,", "1 2 0 0", "1\t2\t0"] {
    expect entered(line) fails :bad_line(0, :not_four_values)
  }

  for line in ["1\t2,5\t0\t0", "1\t2,5\t3", "2\t2.5,0,-4.0"] {
    expect entered(line) fails :bad_line(0, :tabs_and_commas)
  }

  for floor in ["0", "-1", "1.5", "Floor", "", "{Int.max_value()}"] {
    expect entered("{floor},0,0,0") fails :bad_line(0, :not_a_floor)
  }

  for number in ["2.55", "2.50", "1000", "-1000", "1e2", "", "-", ".", "NaN", "2 mm"] {
    expect entered("1,{number},0,0") fails :bad_line(0, :bad_measurement(:west))
    expect entered("1,0,{number},0") fails :bad_line(0, :bad_measurement(:core))
    expect entered("1,0,0,{number}") fails :bad_line(0, :bad_measurement(:east))
  }
}

test "any measurement is kept as it's written, and changes no forecast" (measured: Measured) {
  plan = entered("2,{measured.west},{measured.core},{measured.east}", day: 19)
  expect plan.cast[1].measured.get(19) == measured
  expect json.try_decode<Plan>(json.encode(plan)) == plan
  expect Forecast(plan).readings_on(60, true) == Forecast(small_cast(3)).readings_on(60, true)
}

// A spreadsheet's cell, which may be written with a decimal comma.
data Cell { number: Measurement, has_comma: Bool }
type Cells = List<Cell> where it.size <= 4

test "a spreadsheet's row is taken cell for cell, or not at all" (cells: Cells) {
  texts = cells.map(it => "{it.number}".replace(".", if it.has_comma { "," } else { "." }))
  (_, measured) = read_line("1\t{texts.join("\t")}") catch _ {
    expect cells.size != 3 or cells.any(it => it.has_comma)
    return
  }

  expect [measured.west, measured.core, measured.east] == cells.map(it => it.number)
}

expect read_line("1,999.9,-999.9,.5").1 == Measured { west: 999.9, core: -999.9, east: 0.5 }

test "new lines replace only their own floors, in their own day's survey" {
  var expected = small_surveyed()
  expected.cast[1].measured[39] = Measured { west: 3, core: 0, east: 0 }
  expect entered("2,3,0,0") == expected

  two = entered("3,9,3,12\n1,0,0,0", day: 29)
  expect survey_days(two.cast) == [29, 39] and edited(two, :remove_survey(29)) == small_surveyed()
}

test "a survey goes with the last of its floors, and doesn't come back with them" {
  lowered = edited(entered("3,9,3,12", day: 29), :uncast_down_to(2))
  expect survey_days(lowered.cast) == [39] and edited(lowered, :cast_up_to(3)) == small_surveyed()
}

test "a hundred surveys are kept, and can still be added to" {
  var plan = small_cast(3)
  for day in 100..200 {
    plan = edited(plan, :add_measurements(day, "{1 + day % 2},0,0,0"))
  }

  expect edited(plan, :add_measurements(99, "3,0,0,0")) fails :too_many_surveys
  expect survey_days(edited(plan, :add_measurements(100, "3,0,0,0")).cast).size == 100
  with_room = edited(plan, :remove_survey(150))
  expect survey_days(edited(with_room, :add_measurements(99, "3,0,0,0")).cast).first() == 99
}

test "a saved measurement from before its floor's pour isn't read" {
  saved = json.encode(small_surveyed())
  expect json.try_decode<Plan>(saved.replace("[39,", "[18,")) is none
}
