// A support's figures by name, so that a form can treat them all alike.
import ./design {
  CreepFactor, Figures, Gigapascals, HalfTime, Hundredths, Kilonewtons, Shrinkage, SquareMetres,
  Tenths,
}

pub table Figure | label: Str      | unit: Str                | range: Str {
  stiffness      | "Stiffness"     | "Young's modulus, GPa"   | "10 to 250"
  area           | "Area"          | "of concrete, m²"        | "0.5 to 200"
  floor_load     | "Floor load"    | "each floor, kN"         | "0 to 50000"
  cladding_load  | "Cladding load" | "each floor, kN"         | "0 to 50000"
  creep          | "Creep"         | "× the instant squeeze"  | "0 to 5"
  half_time      | "Half time"     | "days to creep half way" | "1 to 2000"
  shrinkage      | "Shrinkage"     | "by drying, mm per m"    | "0 to 1"
}

pub fn Figure.among(self, figures: Figures) -> F64 {
  match self {
    :stiffness => F64(figures.stiffness)
    :area => F64(figures.area.units) / 10.0
    :floor_load => F64(figures.floor_load)
    :cladding_load => F64(figures.cladding_load)
    :creep => F64(figures.creep.units) / 100.0
    :half_time => F64(figures.half_time)
    :shrinkage => F64(figures.shrinkage.units) / 100.0
  }
}

// The number is rounded to the places that this figure keeps. Returns none if it's out of range.
pub fn Figure.set(self, figures: Figures, number: F64) -> Figures? {
  whole = try number.round().to_int()
  tenths = Tenths.units(try (number * 10.0).round().to_int())
  hundredths = Hundredths.units(try (number * 100.0).round().to_int())
  match self {
    :stiffness => Figures { ..figures, stiffness: try Gigapascals.of(whole) }
    :area => Figures { ..figures, area: try SquareMetres.of(tenths) }
    :floor_load => Figures { ..figures, floor_load: try Kilonewtons.of(whole) }
    :cladding_load => Figures { ..figures, cladding_load: try Kilonewtons.of(whole) }
    :creep => Figures { ..figures, creep: try CreepFactor.of(hundredths) }
    :half_time => Figures { ..figures, half_time: try HalfTime.of(whole) }
    :shrinkage => Figures { ..figures, shrinkage: try Shrinkage.of(hundredths) }
  }
}

test "a figure takes just the range that it says" (figures: Figures, figure: Figure) {
  [low, high] = figure.range.split_text(" to ").filter_map(end => end.to_float())
    else panic("a range has two ends")
  for end in [low, high] {
    expect figure.set(figures, end).map(it => figure.among(it)) == end
  }

  expect figure.set(figures, low - 1.0) is none and figure.set(figures, high + 1.0) is none
  expect figure.set(figures, figure.among(figures)) == figures
}
