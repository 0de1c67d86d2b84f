// What a plan leads to: its schedule, its corrections, and the readings on any day.
import ./clips { Day }
import ./corrections {
  Lengths, Offsets, Step, are_within, is_a_drop, is_in_steps, is_within, minus, no_lengths,
  out_of_level,
}
import ./design { BySupport, Support }
import ./law { Faces }
import ./lean { Leaning }
import ./plan { Plan }
import ./schedule { Schedule }
import ./settlement { Settling }
import ./shaft { Shaft, nanometres_per_mm }

// One floor on one day, in nanometres. `settled` is downward, `offsets` are upward from the design
// level, and `lean` is eastward.
pub data Reading { settled: Lengths, offsets: Offsets, lean: Int }

pub type Forecast {
  pub readonly plan: Plan,
  pub readonly schedule: Schedule,
  // The plan's target, or the day of the last pour if that's later. The replay can reach any Day.
  pub readonly target: Day,
  // The plan's step, or a finer one if that would leave a floor outside the tolerance.
  pub readonly step: Step,
  // What's suggested for each floor, whether or not it's cast already.
  pub readonly corrections: List<Lengths>,
  supports: BySupport<Settling>,
  leaning: Leaning,
}
  claim every support: Support {
    identical(@supports.at(support).shaft, shaft_of(@plan, @schedule, support))
  }
  claim identical(@leaning.faces.west, @supports.west.shaft)
  claim identical(@leaning.faces.east, @supports.east.shaft)
  claim @leaning.faces.span == @plan.design.span
  claim every poured in @schedule.pours { poured <= @target }
  claim @plan.cast.size <= @schedule.pours.size
  claim every floor, record in @plan.cast { @schedule.pours[floor] == record.poured }
  claim @corrections.size == @schedule.pours.size
  claim every correction in @corrections {
    is_in_steps(correction, @step) and is_a_drop(correction)
  }
  claim every floor, correction in @corrections {
    every support: Support {
      settled = law.settlement(@supports.at(support).shaft, floor, @target)
      2 * (correction.at(support) - settled).abs()
        <= max(@plan.tolerance, @step) * nanometres_per_mm
    }
  }
  claim every floor, correction in @corrections {
    are_within(
      correction.west - law.settlement(@supports.west.shaft, floor, @target),
      correction.core - law.settlement(@supports.core.shaft, floor, @target),
      correction.east - law.settlement(@supports.east.shaft, floor, @target),
      @plan.tolerance * 1_000_000,
    )
  }

pub fn Forecast.new(take plan: Plan) -> Forecast {
  // Every plan has a forecast, so the claims here leave none out.
  claim never panics
  claim terminates

  claim identical(result.plan, plan) and identical(result.schedule, Schedule(plan.clips))
  claim if every poured in result.schedule.pours { poured <= plan.target } {
    result.target == plan.target
  } else {
    result.schedule.pours.last() == result.target
  }

  // The chosen step gives way only to the tolerance, and no further than it must.
  spec on_target = settled_on(result.supports, result.target)
  claim result.step <= plan.step and (result.step == plan.step or plan.step > plan.tolerance)
  claim every it: Step {
    if result.step < it <= plan.step { not corrections.fits(on_target, plan.tolerance, it) }
  }

  schedule = Schedule(plan.clips)
  supports = BySupport {
    west: Settling(shaft_of(plan, schedule, :west)),
    core: Settling(shaft_of(plan, schedule, :core)),
    east: Settling(shaft_of(plan, schedule, :east)),
  }

  target = max(plan.target, schedule.pours.last() else 0)
  settled = settled_on(supports, target)
  step = corrections.fitting_step(settled, plan.tolerance, plan.step)
  suggested = corrections.suggest(settled, plan.tolerance, step)
  leaning =
    Leaning(Faces { west: supports.west.shaft, east: supports.east.shaft, span: plan.design.span })
  Forecast { plan, schedule, target, step, corrections: suggested, supports, leaning }
}

// Nothing that's been cast or measured changes what's suggested.
pub proof fn casting_changes_no_suggestion(plan: Plan, other: Plan) {
  require identical(plan.design, other.design) and identical(plan.clips, other.clips)
  require plan.target == other.target
    and plan.tolerance == other.tolerance
    and plan.step == other.step
  claim Forecast(plan).corrections == Forecast(other).corrections
  claim Forecast(plan).step == Forecast(other).step
}

pub proof fn the_step_changes_no_settlement(plan: Plan, step: Step, day: Day, is_corrected: Bool) {
  spec was = Forecast(plan)
  spec now = Forecast(Plan { ..plan, step })
  claim now.schedule.pours == was.schedule.pours and now.target == was.target
  claim every floor, reading in was.readings_on(day, is_corrected) {
    now.readings_on(day, is_corrected)[floor].settled == reading.settled
  }
}

// How far above its design level a floor of the corrected tower is cast.
pub fn Forecast.built_high(self, floor: Size) -> Lengths {
  require floor < @corrections.size
  claim never panics
  claim every support: Support {
    result.at(support)
      == if floor < @plan.cast.size {
        @plan.cast[floor].heights.at(support) * 1_000_000
      } else {
        @corrections[floor].at(support)
      }
  }

  record = @plan.cast.get(floor) else return @corrections[floor]
  record.heights.map(mm => mm * nanometres_per_mm)
}

// The readings at the end of a day, for each floor that's been poured. The tower is replayed either
// with the cast heights and the corrections, or with each floor cast at its design level.
pub fn Forecast.readings_on(self, day: Day, is_corrected: Bool) -> List<Reading> {
  claim never panics
  claim terminates
  claim result.size == @schedule.floors_on(day)
  claim every floor, reading in result {
    every support: Support {
      settled = law.settlement(shaft_of(@plan, @schedule, support), floor, day)
      built_high = if is_corrected { @built_high(floor).at(support) } else { 0 }
      reading.settled.at(support) == settled and reading.offsets.at(support) == built_high - settled
    }
  }

  // A floor's lean, like its settlement, counts only what happens after its pour.
  spec faces = @leaning.faces
  claim every floor, reading in result { reading.lean == law.lean(faces, floor, day) }
  claim every floor, reading in result {
    law.is_explained(reading.lean, reading.settled.east, faces, floor)
      and law.is_explained(-reading.lean, reading.settled.west, faces, floor)
  }

  // Every floor is there on the target date, and with the corrections, each that's still to cast is
  // within the tolerance.
  claim if is_corrected and day == @target {
    result.size == @schedule.pours.size and every floor in @plan.cast.size..result.size {
      is_within(result[floor].offsets, @plan.tolerance * 1_000_000)
    }
  }

  settled = settled_on(@supports, day)
  leans = @leaning.on(day)
  prove every floor in 0..leans.size {
    law.is_explained(leans[floor], settled[floor].east, faces, floor)
      and law.is_explained(-leans[floor], settled[floor].west, faces, floor)
  } by {
    law.settling_explains_the_lean(faces, floor, day)
  }

  List.filled_by(@schedule.floors_on(day), floor => {
    built_high = if is_corrected { @built_high(floor) } else { no_lengths }
    Reading {
      settled: settled[floor],
      offsets: minus(built_high, settled[floor]),
      lean: leans[floor],
    }
  })
}

pub fn Forecast.is_level(self, reading: Reading) -> Bool {
  claim never panics
  claim result == is_within(reading.offsets, @plan.tolerance * 1_000_000)

  out_of_level(reading.offsets) <= @plan.tolerance * nanometres_per_mm
}

// A floor that's cast these many millimetres above its design level is, by the law, within the
// tolerance on the target date.
pub spec fn Forecast.is_levelled_by(self, floor: Int, west: Int, core: Int, east: Int) -> Bool {
  0 <= floor < @schedule.pours.size
    and are_within(
      west * 1_000_000 - law.settlement(@supports.west.shaft, floor, @target),
      core * 1_000_000 - law.settlement(@supports.core.shaft, floor, @target),
      east * 1_000_000 - law.settlement(@supports.east.shaft, floor, @target),
      @plan.tolerance * 1_000_000,
    )
}

// A floor's correction as the crew is given it, in millimetres.
pub fn Forecast.correction_mm(self, floor: Size) -> BySupport<Int> {
  require floor < @corrections.size

  // The division loses nothing, so these are the very figures that are suggested.
  claim every support: Support {
    result.at(support) * 1_000_000 == @corrections[floor].at(support)
  }

  claim @is_levelled_by(floor, result.west, result.core, result.east)
  claim result.west % @step == 0 and result.core % @step == 0 and result.east % @step == 0

  // The table writes a + before each, and no support ever has to be cast low.
  claim result.west >= 0 and result.core >= 0 and result.east >= 0

  @corrections[floor].map(length => length / nanometres_per_mm)
}

// A cast floor that its own heights won't bring within the tolerance on the target date.
pub spec fn Forecast.will_miss(self, floor: Int) -> Bool {
  if not (0 <= floor < @plan.cast.size) { return false }
  mm = @plan.cast[floor].heights
  not @is_levelled_by(floor, mm.west, mm.core, mm.east)
}

pub table Status | label: Str {
  to_cast        | "to cast"
  cast           | "cast"
  will_miss      | "cast out of tolerance"
}

// How a floor of the corrected tower ends up. `out` is how far out of level it is on the target
// date.
pub data Outcome { status: Status, out: Int }

pub fn Forecast.outcomes(self) -> List<Outcome> {
  claim never panics
  claim result.size == @schedule.pours.size
  claim every floor, outcome in result {
    (outcome.status == :to_cast) == (floor >= @plan.cast.size)
      and (outcome.status == :will_miss) == @will_miss(floor)
      and outcome.out == out_of_level(@readings_on(@target, true)[floor].offsets)
  }

  readings = @readings_on(@target, true)
  List.filled_by(readings.size, floor => {
    status = if floor >= @plan.cast.size {
      Status.to_cast
    } else if @is_level(readings[floor]) {
      Status.cast
    } else {
      Status.will_miss
    }

    Outcome { status, out: out_of_level(readings[floor].offsets) }
  })
}

// How the floors that stand on a day before the target will fare in the corrected tower.
pub type Prospect = level | settling | will_miss

pub fn Forecast.prospects(self, day: Day) -> List<Prospect> {
  claim never panics
  claim result.size == @schedule.floors_on(day)
  claim every floor, prospect in result { (prospect == :will_miss) == @will_miss(floor) }

  // A floor is settling into place just if it's out of level now, and won't be on the target date.
  spec limit = @plan.tolerance * 1_000_000
  claim every floor, prospect in result {
    (prospect == :settling)
      == (not is_within(@readings_on(day, true)[floor].offsets, limit)
        and is_within(@readings_on(@target, true)[floor].offsets, limit))
  }

  (readings, outcomes) = (@readings_on(day, true), @outcomes())
  List.filled_by(readings.size, floor => {
    if outcomes[floor].status == :will_miss {
      Prospect.will_miss
    } else if @is_level(readings[floor]) {
      Prospect.level
    } else {
      Prospect.settling
    }
  })
}

pub fn Forecast.shaft(self, support: Support) -> Shaft { @supports.at(support).shaft }

// Cladding hangs on the columns of its own face, and none of it on the core.
fn shaft_of(plan: Plan, schedule: Schedule, support: Support) -> Shaft {
  claim result.pours == schedule.pours and result.storey_height == plan.design.storey_height
  claim (result.figures, result.claddings) == match support {
    :west => (plan.design.supports.west, schedule.west_cladding)
    :core => (plan.design.supports.core, List<Int>())
    :east => (plan.design.supports.east, schedule.east_cladding)
  }

  Shaft {
    figures: plan.design.supports.at(support),
    storey_height: plan.design.storey_height,
    pours: schedule.pours,
    claddings: match support {
      :west => schedule.west_cladding
      :core => []
      :east => schedule.east_cladding
    },
  }
}

fn settled_on(supports: BySupport<Settling>, day: Day) -> List<Lengths> {
  (west, core, east) = (supports.west.on(day), supports.core.on(day), supports.east.on(day))
  List.filled_by(core.size, floor => Lengths {
    west: west[floor],
    core: core[floor],
    east: east[floor],
  })
}
