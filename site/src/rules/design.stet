// The figures that a surveyor enters for the building.
import json { Json }

pub type Tenths = Decimal(1)
pub type Hundredths = Decimal(2)

pub type Gigapascals = Int where 10 <= it <= 250
pub type SquareMetres = Tenths where 0.5 <= it <= 200
pub type Kilonewtons = Int where 0 <= it <= 50_000
pub type CreepFactor = Hundredths where 0 <= it <= 5
pub type HalfTime = Int where 1 <= it <= 2000
pub type Shrinkage = Hundredths where 0 <= it <= 1
pub type StoreyHeight = Hundredths where 2.5 <= it <= 6
pub type Span = Int where 10 <= it <= 100, "Enter a whole number from 10 to 100."

// Every floor rests on the core, and on a line of columns along each of two opposite faces.
pub table Support | label: Str {
  west            | "West"
  core            | "Core"
  east            | "East"
}

pub data BySupport<T> { west: T, core: T, east: T }

pub fn BySupport.at(self, support: Support) -> edit T {
  match support {
    :west => @west
    :core => @core
    :east => @east
  }
}

pub fn BySupport.map<T, R>(self, change: fn(T) -> R) -> BySupport<R> {
  BySupport { west: change(@west), core: change(@core), east: change(@east) }
}

// One support's figures, which hold for all its storeys.
pub data Figures {
  stiffness: Gigapascals,
  area: SquareMetres,
  // What each floor adds when it's poured, and when it's clad.
  floor_load: Kilonewtons,
  cladding_load: Kilonewtons = 0,
  // In the end, creep adds this many times the shortening that a load caused at once.
  creep: CreepFactor,
  // The days that creep and shrinkage take to go half way.
  half_time: HalfTime,
  // What drying takes off in the end, in millimetres for each metre.
  shrinkage: Shrinkage,
}

// The height is in metres, and so is the span, which is from the west columns to the east.
pub data Design { storey_height: StoreyHeight, span: Span, supports: BySupport<Figures> }

pub Figures is Json
pub BySupport<T: Json> is Json
pub Design is Json
