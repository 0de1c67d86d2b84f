// Plans to start from. Their figures are plausible, but they aren't those of any real building.
import time { Date }
import ./rules/clips { Clip }
import ./rules/design { BySupport, Design, Figures }
import ./rules/plan { Plan }

pub table Example | label: Str {
  office          | "Office tower"
  lopsided        | "Lopsided tower"
  supertall       | "Supertall with two winters"
  empty           | "Empty site"
}

pub fn Example.plan(self) -> Plan {
  match self {
    :office => office()
    :lopsided => lopsided()
    :supertall => supertall()
    :empty => Plan { ..office(), clips: [] }
  }
}

const columns = Figures {
  stiffness: 36,
  area: 8,
  floor_load: 3000,
  cladding_load: 600,
  creep: 1.8,
  half_time: 240,
  shrinkage: 0.3,
}

const core = Figures {
  stiffness: 38,
  area: 34,
  floor_load: 7000,
  creep: 1.4,
  half_time: 400,
  shrinkage: 0.25,
}

fn office() -> Plan {
  Plan {
    first_date: Date { year: 2027, month: 3, day: 1 },
    design: Design {
      storey_height: 3.6,
      span: 32,
      supports: BySupport {
        west: Figures { ..columns, area: 10 },
        core,
        east: Figures { ..columns, floor_load: 3900 },
      },
    },
    clips: [
      Clip { id: 1, lane: :pour, start: 0, length: 6, pace: 14 },
      Clip { id: 2, lane: :pour, start: 90, length: 20, pace: 8 },
      Clip { id: 3, lane: :pour, start: 260, length: 14, pace: 8 },
      Clip { id: 4, lane: :east_cladding, start: 120, length: 40, pace: 7 },
      Clip { id: 5, lane: :west_cladding, start: 240, length: 40, pace: 5 },
      Clip { id: 6, lane: :pause, start: 292, length: 28 },
    ],
    target: 1096,
    tolerance: 6,
  }
}

// Heavy stone goes up the west face most of a year before the east has any.
const stone_columns = Figures { ..columns, area: 5, floor_load: 2400, cladding_load: 2000 }

fn lopsided() -> Plan {
  Plan {
    ..office(),
    design: Design {
      storey_height: 3.4,
      span: 20,
      supports: BySupport { west: stone_columns, core, east: stone_columns },
    },
    clips: [
      Clip { id: 1, lane: :pour, start: 0, length: 26, pace: 9 },
      Clip { id: 2, lane: :west_cladding, start: 110, length: 26, pace: 6 },
      Clip { id: 3, lane: :east_cladding, start: 400, length: 26, pace: 5 },
    ],
  }
}

const great_columns = Figures { ..columns, stiffness: 44, area: 20, floor_load: 5000, creep: 1.4 }

fn supertall() -> Plan {
  Plan {
    ..office(),
    design: Design {
      storey_height: 4,
      span: 56,
      supports: BySupport {
        west: great_columns,
        core: Figures { ..core, stiffness: 44, area: 90, floor_load: 14_000 },
        east: Figures { ..great_columns, area: 19 },
      },
    },
    clips: [
      Clip { id: 1, lane: :pour, start: 0, length: 10, pace: 14 },
      Clip { id: 2, lane: :pour, start: 140, length: 74, pace: 6 },
      Clip { id: 3, lane: :west_cladding, start: 200, length: 84, pace: 6 },
      Clip { id: 4, lane: :east_cladding, start: 230, length: 84, pace: 6 },
      Clip { id: 5, lane: :pause, start: 280, length: 70 },
      Clip { id: 6, lane: :pause, start: 645, length: 70 },
    ],
    target: 1827,
    tolerance: 10,
  }
}
