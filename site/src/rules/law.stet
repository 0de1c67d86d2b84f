// The law that the tower follows, written as plainly as it can be. None of this runs: shaft.stet,
// settlement.stet and lean.stet are proved to agree with it. Lengths are in nanometres, and forces
// in newtons.
import ./design { Figures, Span }
import ./shaft { Shaft }

part proofs/law

// A floor's settlement is the sum of its movements on the days after the one when it was poured.
pub spec fn settlement(shaft: Shaft, floor: Int, day: Int) -> Int {
  require 0 <= floor < shaft.pours.size
  decreases day - shaft.pours[floor]

  if day <= shaft.pours[floor] { return 0 }
  settlement(shaft, floor, day - 1) + drop(shaft, floor, day) - drop(shaft, floor, day - 1)
}

// All that the storeys under a floor have lost, some of it before that floor was there.
pub spec fn drop(shaft: Shaft, floor: Int, day: Int) -> Int {
  require floor < shaft.pours.size

  if floor < 0 { 0 } else { drop(shaft, floor - 1, day) + shortening(shaft, floor, day) }
}

// Force × height ÷ (stiffness × area), and then what drying takes. The 10 squares up the units.
pub spec fn shortening(shaft: Shaft, storey: Int, day: Int) -> Int {
  rigidity = 10 * shaft.figures.stiffness * shaft.figures.area.units
  carried(shaft, storey, day) * shaft.storey_height.units / rigidity + dried(shaft, storey, day)
}

// A storey carries its own floor and all those above it.
pub spec fn carried(shaft: Shaft, storey: Int, day: Int) -> Int {
  decreases shaft.pours.size - storey

  if storey < 0 or storey >= shaft.pours.size { return 0 }
  load(shaft, storey, day) + carried(shaft, storey + 1, day)
}

pub spec fn load(shaft: Shaft, floor: Int, day: Int) -> Int {
  figures = shaft.figures
  cladding = if floor < shaft.claddings.size {
    felt(figures, figures.cladding_load, day - shaft.claddings[floor])
  } else {
    0
  }

  felt(figures, figures.floor_load, day - shaft.pours[floor]) + cladding
}

// Creep makes a weight that's been there for `age` days shorten the concrete as a heavier one
// would.
pub spec fn felt(figures: Figures, kilonewtons: Int, age: Int) -> Int {
  if age < 0 { return 0 }
  1000 * kilonewtons + so_far(10 * kilonewtons * figures.creep.units, age, figures.half_time)
}

pub spec fn dried(shaft: Shaft, storey: Int, day: Int) -> Int {
  in_the_end = 100 * shaft.figures.shrinkage.units * shaft.storey_height.units
  so_far(in_the_end, day - shaft.pours[storey], shaft.figures.half_time)
}

// A slow change starts at nothing, is half done at its half time, and never quite ends.
pub spec fn so_far(in_the_end: Int, age: Int, half_time: Int) -> Int {
  if age <= 0 { 0 } else { in_the_end * age / (half_time + age) }
}

// The columns of the two faces, and how many metres apart they are.
pub data Faces { west: Shaft, east: Shaft, span: Span }
  where west.pours == east.pours and west.storey_height == east.storey_height

// A floor's lean is the sum of its moves to the east on the days after the one when it was poured.
pub spec fn lean(faces: Faces, floor: Int, day: Int) -> Int {
  require 0 <= floor < faces.west.pours.size
  decreases day - faces.west.pours[floor]

  if day <= faces.west.pours[floor] { return 0 }
  lean(faces, floor, day - 1) + shift(faces, floor, day) - shift(faces, floor, day - 1)
}

// How far east the storeys under a floor have slanted, some of it before that floor was there. Each
// slants by the mean of the tilts at its foot and at its head. The 100 squares up the units.
pub spec fn shift(faces: Faces, floor: Int, day: Int) -> Int {
  require floor < faces.west.pours.size

  if floor < 0 { return 0 }
  tilts = tilt(faces, floor - 1, day) + tilt(faces, floor, day)
  shift(faces, floor - 1, day) + tilts * faces.west.storey_height.units / (2 * 100 * faces.span)
}

// How much more the east face has dropped than the west.
pub spec fn tilt(faces: Faces, floor: Int, day: Int) -> Int {
  require floor < faces.west.pours.size

  drop(faces.east, floor, day) - drop(faces.west, floor, day)
}

// A floor leans toward a face no further than its own settlement on that face could tip it, over
// its height. So nothing from before its pour can count. Rounding adds 2 nm for each storey.
pub spec fn is_explained(lean: Int, settled: Int, faces: Faces, floor: Int) -> Bool {
  storeys = floor + 1
  (lean - 2 * storeys) * 100 * faces.span <= settled * storeys * faces.west.storey_height.units
}
