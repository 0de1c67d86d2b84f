// A tower that's small enough to work out by hand, for tests of the rules and of the page.
import time { Date }
import ./rules/casting { CastFloor, Measured, TypedHeight }
import ./rules/clips { Clip, Day, Lane, Pace }
import ./rules/corrections { Step, Tolerance }
import ./rules/design { BySupport, Design, Figures }
import ./rules/plan { Plan }
import ./rules/schedule { Schedule }

// A floor squeezes each storey under it by 2 mm in the west, 1 mm at the core and 4 mm in the east,
// and its cladding by 1 mm. Nothing creeps. The four floors are poured on 10, 20 and 30 January and
// 9 February 2030, and the two lowest are clad in the west on 24 February and 1 March.
pub fn small_plan() -> Plan {
  core = Figures {
    stiffness: 40,
    area: 1,
    floor_load: 10_000,
    creep: 0,
    half_time: 100,
    shrinkage: 0,
  }

  west = Figures { ..core, floor_load: 20_000, cladding_load: 10_000 }
  east = Figures { ..west, floor_load: 40_000 }
  Plan {
    first_date: Date { year: 2030, month: 1, day: 1 },
    design: Design { storey_height: 4, span: 20, supports: BySupport { west, core, east } },
    clips: [
      Clip { id: 1, lane: :pour, start: 0, length: 4, pace: 10 },
      Clip { id: 2, lane: :west_cladding, start: 50, length: 2, pace: 5 },
    ],
    target: 100,
    tolerance: 1,
  }
}

// The small tower, with its lowest floors cast at their suggested corrections.
pub fn small_cast(floors: Size) -> Plan {
  cast = [(9, 8, 3, 12), (19, 11, 4, 16), (29, 9, 3, 12), (39, 3, 0, 0)][..floors].map(
    ((poured, west, core, east)) => CastFloor { poured, heights: BySupport { west, core, east } }
  )
  Plan { ..small_plan(), cast }
}

pub type FewFloors = Int where 1 <= it <= 6

// A plan to generate. It always has some floors, and its clips are near enough to get in each
// other's way.
pub data Sketch {
  design: Design,
  work: [(Lane, u8, FewFloors, Pace); 5],
  target: Day,
  tolerance: Tolerance,
  step: Step,
}

pub fn Sketch.plan(self) -> Plan {
  var clips: List<Clip> = [Clip { id: -1, lane: :pour, start: 20, length: 3, pace: 9 }]
  for id, (lane, start, length, pace) in @work {
    clips.push(Clip { id, lane, start, length, pace })
  }

  Plan {
    ..small_plan(),
    design: @design,
    clips,
    target: @target,
    tolerance: @tolerance,
    step: @step,
  }
}

// The small tower with two floors cast, whose east floor load then turns out to be 50,000 kN.
pub fn heavier_east() -> Plan {
  var plan = small_cast(2)
  plan.design.supports.east.floor_load = 50_000
  plan
}

// The small tower with three floors cast, and two of them measured on 9 February.
pub fn small_surveyed() -> Plan {
  var plan = small_cast(3)
  plan.cast[0].measured[39] = Measured { west: 2, core: 0, east: -3 }
  plan.cast[1].measured[39] = Measured { west: 2.5, core: 0, east: -4 }
  plan
}

// The tallest, softest, slowest tower that can be entered.
pub fn softest_plan() -> Plan {
  soft = Figures {
    stiffness: 10,
    area: 0.5,
    floor_load: 50_000,
    cladding_load: 50_000,
    creep: 5,
    half_time: 1,
    shrinkage: 1,
  }

  stiff = Figures { ..soft, stiffness: 250, area: 200, floor_load: 0, creep: 0, shrinkage: 0 }
  Plan {
    ..small_plan(),
    design: Design {
      storey_height: 6,
      span: 10,
      supports: BySupport { west: soft, core: soft, east: stiff },
    },
    clips: [
      Clip { id: 1, lane: :pour, start: 3650, length: 100, pace: 30 },
      Clip { id: 2, lane: :west_cladding, start: 3650, length: 100, pace: 30 },
    ],
    target: 10_957,
  }
}

// A plan to generate, whose lowest floors are cast at any heights that could be typed.
pub data Site { sketch: Sketch, heights: [[TypedHeight; 3]; 2] }

pub fn Site.plan(self) -> Plan {
  plan = @sketch.plan()
  pours = Schedule(plan.clips).pours
  var cast = List<CastFloor>()
  for floor, [west, core, east] in @heights {
    cast.push(CastFloor { poured: pours[floor], heights: BySupport { west, core, east } })
  }

  Plan { ..plan, cast }
}
