// A support's figures by name, so that a form can treat them all alike.
import ./design { Figures }

pub table Figure | label: Str      | unit: Str {
  stiffness      | "Stiffness"     | "Young's modulus, GPa"
  area           | "Area"          | "of concrete, m²"
  floor_load     | "Floor load"    | "each floor, kN"
  cladding_load  | "Cladding load" | "each floor, kN"
  creep          | "Creep"         | "× the instant squeeze"
  half_time      | "Half time"     | "days to creep half way"
  shrinkage      | "Shrinkage"     | "by drying, mm per m"
}

pub fn Figure.among(self, figures: Figures) -> F64 {
  match self {
    :stiffness => F64(figures.stiffness)
    :area => F64(figures.area.units) / 10.0
    :floor_load => F64(figures.floor_load)
    :cladding_load => F64(figures.cladding_load)
    :creep => F64(figures.creep.units) / 100.0
    :half_time => F64(figures.half_time)
    :shrinkage => F64(figures.shrinkage.units) / 100.0
  }
}
