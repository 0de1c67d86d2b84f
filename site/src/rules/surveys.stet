// What a surveyor has measured, and the lines that it's entered as.
import ./casting { CastFloor, Measured, Measurement }
import ./clips { Day }
import ./numbers
import ./plan { Plan }
import ./refusal { Fault, Refusal }

pub const max_surveys = 100

// The days that have a survey, from the earliest.
pub fn survey_days(cast: [CastFloor]) -> List<Day> {
  var days = Set<Day>()
  for record in cast {
    for day, _ in record.measured { days.add(day) }
  }

  days.keys().sorted()
}

// The measurements in some lines for a day's survey, by floor. The first bad line refuses them all.
fn read_lines(text: Str, cast: [CastFloor], day: Day) -> Map<Size, Measured> {
  claim if succeeds {
    every floor, _ in result { floor < cast.size and cast[floor].poured <= day }
  }

  var lines = Map<Size, Measured>()
  for at, line in text.lines() {
    if line.is_blank() { continue }
    (floor, measured) = read_line(line) catch fault { fail Refusal.bad_line(at, fault) }
    if floor >= cast.size { fail Refusal.bad_line(at, :not_cast(floor)) }
    if cast[floor].poured > day { fail Refusal.bad_line(at, :not_poured(floor)) }
    if lines.has(floor) { fail Refusal.bad_line(at, :repeated(floor)) }
    lines[floor] = measured
  }

  lines
}

fn read_line(line: Str) -> (Size, Measured) {
  // Among tabs, a comma could be a decimal mark.
  if line.has('\t') and line.has(',') { fail Fault.tabs_and_commas }
  with_commas = line.replace("\t", ",")
  [first, west, core, east] = with_commas.split_text(",") else fail Fault.not_four_values
  number = first.trim().to_int() else fail Fault.not_a_floor
  if number < 1 { fail Fault.not_a_floor }
  floor = Size.of(number - 1) else fail Fault.not_a_floor
  measured = Measured {
    west: read_measurement(west) else fail Fault.bad_measurement(:west),
    core: read_measurement(core) else fail Fault.bad_measurement(:core),
    east: read_measurement(east) else fail Fault.bad_measurement(:east),
  }

  (floor, measured)
}

fn read_measurement(typed: Str) -> Measurement? { Measurement.of(try numbers.tenths(typed)) }

pub fn with_measurements(take plan: Plan, day: Day, text: Str) -> Plan {
  // New lines replace their own floors, and no others.
  claim if succeeds {
    read_lines(text, plan.cast, day) returns given
      and result.cast.size == plan.cast.size
      and every floor, was in plan.cast {
        result.cast[floor].measured.get(day)
          == if given.has(floor) { given.get(floor) } else { was.measured.get(day) }
      }
  }

  lines = read_lines(text, plan.cast, day)
  cast = List.filled_by(plan.cast.size, floor => {
    var record = plan.cast[floor]
    if lines.get(floor) is some(measured) { record.measured[day] = measured }
    record
  })

  if survey_days(cast).size > max_surveys { fail Refusal.too_many_surveys }
  Plan { ..plan, cast }
}

pub fn without_survey(take plan: Plan, day: Day) -> Plan {
  cast = plan.cast.map(it => {
    var record = it
    _ = record.measured.swap_remove(day)
    record
  })

  Plan { ..plan, cast }
}
