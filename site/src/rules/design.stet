// The figures that a surveyor enters for the building.
import json { Json }
import ./limits { Limits }

pub type Tenths = Decimal(1)
pub type Hundredths = Decimal(2)

pub const stiffness_limits = Limits<Int> { low: 10, high: 250 }
pub type Gigapascals = Int where stiffness_limits.low <= it <= stiffness_limits.high

pub const area_limits = Limits<Tenths> { low: 0.5, high: 200 }
pub type SquareMetres = Tenths where area_limits.low <= it <= area_limits.high

pub const load_limits = Limits<Int> { low: 0, high: 50_000 }
pub type Kilonewtons = Int where load_limits.low <= it <= load_limits.high

pub const creep_limits = Limits<Hundredths> { low: 0, high: 5 }
pub type CreepFactor = Hundredths where creep_limits.low <= it <= creep_limits.high

pub const half_time_limits = Limits<Int> { low: 1, high: 2000 }
pub type HalfTime = Int where half_time_limits.low <= it <= half_time_limits.high

pub const shrinkage_limits = Limits<Hundredths> { low: 0, high: 1 }
pub type Shrinkage = Hundredths where shrinkage_limits.low <= it <= shrinkage_limits.high

pub const storey_height_limits = Limits<Hundredths> { low: 2.5, high: 6 }
pub type StoreyHeight = Hundredths where storey_height_limits.low <= it <= storey_height_limits.high

pub const span_limits = Limits<Int> { low: 10, high: 100 }
pub type Span = Int where span_limits.low <= it <= span_limits.high

// Every floor rests on the core, and on a line of columns along each of two opposite faces.
pub table Support | label: Str {
  west            | "West"
  core            | "Core"
  east            | "East"
}

pub fn Support.pick(self, west: Int, core: Int, east: Int) -> Int {
  BySupport { west, core, east }.at(self)
}

pub data BySupport<T> { west: T, core: T, east: T }

pub fn BySupport.at(self, support: Support) -> edit T {
  match support {
    :west => @west
    :core => @core
    :east => @east
  }
}

pub fn BySupport.map<T, R>(self, change: fn(T) -> R) -> BySupport<R> {
  BySupport { west: change(@west), core: change(@core), east: change(@east) }
}

// One support's figures, which hold for all its storeys.
pub data Figures {
  stiffness: Gigapascals,
  area: SquareMetres,
  // What each floor adds when it's poured, and when it's clad.
  floor_load: Kilonewtons,
  cladding_load: Kilonewtons = 0,
  // In the end, creep adds this many times the shortening that a load caused at once.
  creep: CreepFactor,
  // The days that creep and shrinkage take to go half way.
  half_time: HalfTime,
  // What drying takes off in the end, in millimetres for each metre.
  shrinkage: Shrinkage,
}

// The height is in metres, and so is the span, which is from the west columns to the east.
pub data Design { storey_height: StoreyHeight, span: Span, supports: BySupport<Figures> }

pub Figures is Json
pub BySupport<T: Json> is Json
pub Design is Json
