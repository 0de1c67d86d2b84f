// A support's figures by name, so that a form can treat them all alike.
import ./design {
  CreepFactor, Figures, Gigapascals, HalfTime, Kilonewtons, Shrinkage, SquareMetres,
}
import ./numbers

pub table Figure | label: Str      | unit: Str {
  stiffness      | "Stiffness"     | "Young's modulus, GPa"
  area           | "Area"          | "of concrete, m²"
  floor_load     | "Floor load"    | "each floor, kN"
  cladding_load  | "Cladding load" | "each floor, kN"
  creep          | "Creep"         | "× the instant squeeze"
  half_time      | "Half time"     | "days to creep half way"
  shrinkage      | "Shrinkage"     | "by drying, mm per m"
}

pub fn Figure.among(self, figures: Figures) -> F64 {
  match self {
    :stiffness => F64(figures.stiffness)
    :area => F64(figures.area.units) / 10.0
    :floor_load => F64(figures.floor_load)
    :cladding_load => F64(figures.cladding_load)
    :creep => F64(figures.creep.units) / 100.0
    :half_time => F64(figures.half_time)
    :shrinkage => F64(figures.shrinkage.units) / 100.0
  }
}

// Returns none unless the entry is one that `allowed` describes.
pub fn Figure.set(self, figures: Figures, typed: Str) -> Figures? {
  (whole, tenths, hundredths) =
    (numbers.whole(typed), numbers.tenths(typed), numbers.hundredths(typed))
  match self {
    :stiffness => Figures { ..figures, stiffness: try Gigapascals.of(try whole) }
    :area => Figures { ..figures, area: try SquareMetres.of(try tenths) }
    :floor_load => Figures { ..figures, floor_load: try Kilonewtons.of(try whole) }
    :cladding_load => Figures { ..figures, cladding_load: try Kilonewtons.of(try whole) }
    :creep => Figures { ..figures, creep: try CreepFactor.of(try hundredths) }
    :half_time => Figures { ..figures, half_time: try HalfTime.of(try whole) }
    :shrinkage => Figures { ..figures, shrinkage: try Shrinkage.of(try hundredths) }
  }
}

pub table Figure.allowed(self) -> Str {
  :stiffness                    => "a whole number from 10 to 250"
  :area                         => "from 0.5 to 200, with one decimal at most"
  :floor_load or :cladding_load => "a whole number from 0 to 50000, with no thousands separator"
  :creep                        => "from 0 to 5, with two decimals at most"
  :half_time                    => "a whole number from 1 to 2000, with no thousands separator"
  :shrinkage                    => "from 0 to 1, with two decimals at most"
}

test "a figure takes just the range that it says" (figures: Figures, figure: Figure) {
  [low, high] = figure.allowed().replace(",", "").split_text(" ").filter_map(it => it.to_float())
    else panic("a range has two ends")
  for end in [low, high] {
    expect figure.set(figures, "{end}").map(it => figure.among(it)) == end
  }

  expect figure.set(figures, "{low - 1.0}") is none and figure.set(figures, "{high + 1.0}") is none
  expect figure.set(figures, "{figure.among(figures)}") == figures
}
