// How one support shortens, from the ground to the roof. Storey k stands under floor k, and is cast
// with it. Lengths are whole nanometres and forces are whole newtons, so every sum is exact.
import ./design { Figures, Kilonewtons, StoreyHeight }
import ./law

pub const nanometres_per_mm = 1_000_000

// `pours` and `claddings` have the day on which each floor's loads arrive, from the lowest up.
pub data Shaft {
  figures: Figures,
  storey_height: StoreyHeight,
  pours: List<Int>,
  claddings: List<Int>,
}

// How far each floor's place has dropped by the end of a day, worked out in one pass.
pub fn Shaft.drops(self, day: Int) -> List<Int> {
  claim result.size == @pours.size
  claim every floor in 0..@pours.size { result[floor] == law.drop(self, floor, day) }

  var carried = 0
  for floor in 0..@pours.size {
    invariant carried + law.carried(self, floor, day) == law.carried(self, 0, day)

    carried += @load(floor, day)
  }

  rigidity = 10 * @figures.stiffness * @figures.area.units
  var drops = List<Int>(), total = 0
  for storey in 0..@pours.size {
    invariant carried == law.carried(self, storey, day) and total == law.drop(self, storey - 1, day)
    invariant every floor in 0..storey { drops[floor] == law.drop(self, floor, day) }

    total += carried * @storey_height.units / rigidity + @dried(storey, day)
    drops.push(total)
    carried -= @load(storey, day)
  }

  drops
}

// The stress in the lowest storey when all the work is done, in megapascals.
pub fn Shaft.base_stress(self) -> F64 {
  kilonewtons = @pours.size * @figures.floor_load + @claddings.size * @figures.cladding_load
  F64(kilonewtons) / F64(100 * @figures.area.units)
}

// Past a strain of about a thousandth, concrete no longer shortens in step with its load.
pub fn Shaft.is_overloaded(self) -> Bool { @base_stress() > F64(@figures.stiffness) }

fn Shaft.load(self, floor: Size, day: Int) -> Int {
  require floor < @pours.size
  claim result == law.load(self, floor, day)

  slab = @felt(@figures.floor_load, day - @pours[floor])
  clad = @claddings.get(floor) else return slab
  slab + @felt(@figures.cladding_load, day - clad)
}

fn Shaft.felt(self, weight: Kilonewtons, age: Int) -> Int {
  claim result == law.felt(@figures, weight, age)

  if age < 0 { return 0 }
  1000 * weight + 10 * weight * @figures.creep.units * age / (@figures.half_time + age)
}

fn Shaft.dried(self, storey: Size, day: Int) -> Int {
  require storey < @pours.size
  claim result == law.dried(self, storey, day)

  age = max(day - @pours[storey], 0)
  100 * @figures.shrinkage.units * @storey_height.units * age / (@figures.half_time + age)
}
