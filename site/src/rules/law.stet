// The law that the tower follows, written as plainly as it can be. None of this runs: shaft.stet
// and settlement.stet are proved to agree with it. Lengths are in nanometres, and forces in
// newtons.
import ./design { Figures }
import ./shaft { Shaft }

// A floor's settlement is the sum of its movements on the days after the one when it was poured.
pub spec fn settlement(shaft: Shaft, floor: Int, day: Int) -> Int {
  require 0 <= floor < shaft.pours.size
  decreases day - shaft.pours[floor]

  if day <= shaft.pours[floor] { return 0 }
  settlement(shaft, floor, day - 1) + drop(shaft, floor, day) - drop(shaft, floor, day - 1)
}

// All that the storeys under a floor have lost, some of it before that floor was there.
pub spec fn drop(shaft: Shaft, floor: Int, day: Int) -> Int {
  require floor < shaft.pours.size

  if floor < 0 { 0 } else { drop(shaft, floor - 1, day) + shortening(shaft, floor, day) }
}

// Force × height ÷ (stiffness × area), and then what drying takes. The 10 squares up the units.
pub spec fn shortening(shaft: Shaft, storey: Int, day: Int) -> Int {
  rigidity = 10 * shaft.figures.stiffness * shaft.figures.area.units
  carried(shaft, storey, day) * shaft.storey_height.units / rigidity + dried(shaft, storey, day)
}

// A storey carries its own floor and all those above it.
pub spec fn carried(shaft: Shaft, storey: Int, day: Int) -> Int {
  decreases shaft.pours.size - storey

  if storey < 0 or storey >= shaft.pours.size { return 0 }
  load(shaft, storey, day) + carried(shaft, storey + 1, day)
}

pub spec fn load(shaft: Shaft, floor: Int, day: Int) -> Int {
  figures = shaft.figures
  cladding = if floor < shaft.claddings.size {
    felt(figures, figures.cladding_load, day - shaft.claddings[floor])
  } else {
    0
  }

  felt(figures, figures.floor_load, day - shaft.pours[floor]) + cladding
}

// Creep makes a weight that's been there for `age` days shorten the concrete as a heavier one
// would.
pub spec fn felt(figures: Figures, kilonewtons: Int, age: Int) -> Int {
  if age < 0 { return 0 }
  1000 * kilonewtons + so_far(10 * kilonewtons * figures.creep.units, age, figures.half_time)
}

pub spec fn dried(shaft: Shaft, storey: Int, day: Int) -> Int {
  in_the_end = 100 * shaft.figures.shrinkage.units * shaft.storey_height.units
  so_far(in_the_end, day - shaft.pours[storey], shaft.figures.half_time)
}

// A slow change starts at nothing, is half done at its half time, and never quite ends.
pub spec fn so_far(in_the_end: Int, age: Int, half_time: Int) -> Int {
  if age <= 0 { 0 } else { in_the_end * age / (half_time + age) }
}

proof fn so_far_only_grows(in_the_end: Int, age: Int, half_time: Int) {
  require in_the_end >= 0 and half_time > 0

  about so_far(in_the_end, age, half_time)
  claim 0 <= so_far(in_the_end, age, half_time) <= so_far(in_the_end, age + 1, half_time)
}

// The daily movements add up to the drop since the pour, and none of them is upward.
pub proof fn settles_from_its_pour(shaft: Shaft, floor: Int, day: Int) {
  require 0 <= floor < shaft.pours.size
  decreases day - shaft.pours[floor]

  spec poured = shaft.pours[floor]
  claim settlement(shaft, floor, day) >= 0
  claim if day >= poured {
    settlement(shaft, floor, day) == drop(shaft, floor, day) - drop(shaft, floor, poured)
  }

  if day > poured {
    settles_from_its_pour(shaft, floor, day - 1)
    drop_only_grows(shaft, floor, day - 1)
  }
}

proof fn drop_only_grows(shaft: Shaft, floor: Int, day: Int) {
  require floor < shaft.pours.size
  claim drop(shaft, floor, day) <= drop(shaft, floor, day + 1)

  if floor >= 0 {
    drop_only_grows(shaft, floor - 1, day)
    carried_only_grows(shaft, floor, day)
  }
}

proof fn carried_only_grows(shaft: Shaft, storey: Int, day: Int) {
  decreases shaft.pours.size - storey
  claim 0 <= carried(shaft, storey, day) <= carried(shaft, storey, day + 1)

  if 0 <= storey < shaft.pours.size { carried_only_grows(shaft, storey + 1, day) }
}
