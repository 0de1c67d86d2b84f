// How one support shortens, from the ground to the roof. Storey k stands under floor k, and is cast
// with it. Lengths are whole nanometres and forces are whole newtons, so every sum is exact.
import ./clips { Day, last_day, max_floors }
import ./design { Figures, Kilonewtons, StoreyHeight }
import ./law

pub const nanometres_per_mm = 1_000_000

// No figures that can be entered go past these, which is why nothing overflows.
const heaviest_load = 600_000_000
const most_shortening = 73_000_000_000
pub const deepest_drop = max_floors * most_shortening

// `pours` and `claddings` have the day on which each floor's loads arrive, from the lowest up.
pub data Shaft {
  figures: Figures,
  storey_height: StoreyHeight,
  pours: List<Int>,
  claddings: List<Int>,
}
  where pours.size <= max_floors
    and pours.all(day => 0 <= day <= last_day)
    and claddings.all(day => 0 <= day <= last_day)

// How far each floor's place has dropped by the end of a day, worked out in one pass.
pub fn Shaft.drops(self, day: Day) -> List<Int> {
  claim never panics
  claim every drop in result { 0 <= drop <= deepest_drop }
  claim result.size == @pours.size
  claim every floor in 0..@pours.size { result[floor] == law.drop(self, floor, day) }

  var carried = 0
  for floor in 0..@pours.size {
    invariant carried + law.carried(self, floor, day) == law.carried(self, 0, day)
    invariant 0 <= carried <= floor * heaviest_load

    carried += @load(floor, day)
  }

  rigidity = 10 * @figures.stiffness * @figures.area.units
  var drops = List<Int>(), total = 0
  for storey in 0..@pours.size {
    invariant carried == law.carried(self, storey, day) and total == law.drop(self, storey - 1, day)
    invariant carried <= max_floors * heaviest_load and 0 <= total <= storey * most_shortening
    invariant every drop in drops { 0 <= drop <= deepest_drop }
    invariant every floor in 0..storey { drops[floor] == law.drop(self, floor, day) }

    total += carried * @storey_height.units / rigidity + @dried(storey, day)
    drops.push(total)
    carried -= @load(storey, day)
  }

  drops
}

// The stress in the lowest storey when all the work is done, in megapascals.
pub fn Shaft.base_stress(self) -> F64 {
  kilonewtons = @pours.size * @figures.floor_load + @claddings.size * @figures.cladding_load
  F64(kilonewtons) / F64(100 * @figures.area.units)
}

// Past a strain of about a thousandth, concrete no longer shortens in step with its load.
pub fn Shaft.is_overloaded(self) -> Bool { @base_stress() > F64(@figures.stiffness) }

fn Shaft.load(self, floor: Size, day: Day) -> Int {
  require floor < @pours.size
  claim never panics
  claim 0 <= result <= heaviest_load
  claim result == law.load(self, floor, day)

  slab = @felt(@figures.floor_load, day - @pours[floor])
  clad = @claddings.get(floor) else return slab
  slab + @felt(@figures.cladding_load, day - clad)
}

fn Shaft.felt(self, weight: Kilonewtons, age: Int) -> Int {
  require age <= last_day
  claim never panics
  claim 0 <= result <= heaviest_load / 2
  claim result == law.felt(@figures, weight, age)

  if age < 0 { return 0 }
  1000 * weight + 10 * weight * @figures.creep.units * age / (@figures.half_time + age)
}

fn Shaft.dried(self, storey: Size, day: Day) -> Int {
  require storey < @pours.size
  claim never panics
  claim 0 <= result <= 6_000_000
  claim result == law.dried(self, storey, day)

  age = max(day - @pours[storey], 0)
  100 * @figures.shrinkage.units * @storey_height.units * age / (@figures.half_time + age)
}
