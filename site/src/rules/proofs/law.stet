// What follows from the law.
part of law

proof fn so_far_only_grows(in_the_end: Int, age: Int, half_time: Int) {
  require in_the_end >= 0 and half_time > 0

  about so_far(in_the_end, age, half_time)
  claim 0 <= so_far(in_the_end, age, half_time) <= so_far(in_the_end, age + 1, half_time)
}

// The daily movements add up to the drop since the pour, and none of them is upward.
pub proof fn settles_from_its_pour(shaft: Shaft, floor: Int, day: Int) {
  require 0 <= floor < shaft.pours.size
  decreases day - shaft.pours[floor]

  spec poured = shaft.pours[floor]
  claim settlement(shaft, floor, day) >= 0
  claim if day >= poured {
    settlement(shaft, floor, day) == drop(shaft, floor, day) - drop(shaft, floor, poured)
  }

  if day > poured {
    settles_from_its_pour(shaft, floor, day - 1)
    drop_only_grows(shaft, floor, day - 1)
  }
}

proof fn drop_only_grows(shaft: Shaft, floor: Int, day: Int) {
  require floor < shaft.pours.size
  claim drop(shaft, floor, day) <= drop(shaft, floor, day + 1)

  if floor >= 0 {
    drop_only_grows(shaft, floor - 1, day)
    carried_only_grows(shaft, floor, day)
  }
}

proof fn carried_only_grows(shaft: Shaft, storey: Int, day: Int) {
  decreases shaft.pours.size - storey
  claim 0 <= carried(shaft, storey, day) <= carried(shaft, storey, day + 1)

  if 0 <= storey < shaft.pours.size { carried_only_grows(shaft, storey + 1, day) }
}

// The daily moves add up to the shift since the pour.
pub proof fn leans_from_its_pour(faces: Faces, floor: Int, day: Int) {
  require 0 <= floor < faces.west.pours.size
  decreases day - faces.west.pours[floor]

  spec poured = faces.west.pours[floor]
  claim if day >= poured {
    lean(faces, floor, day) == shift(faces, floor, day) - shift(faces, floor, poured)
  }

  if day > poured { leans_from_its_pour(faces, floor, day - 1) }
}

pub proof fn settling_explains_the_lean(faces: Faces, floor: Int, day: Int) {
  require 0 <= floor < faces.west.pours.size
  claim is_explained(lean(faces, floor, day), settlement(faces.east, floor, day), faces, floor)
  claim is_explained(-lean(faces, floor, day), settlement(faces.west, floor, day), faces, floor)

  spec poured = faces.west.pours[floor]
  if day >= poured {
    leans_from_its_pour(faces, floor, day)
    settles_from_its_pour(faces.west, floor, day)
    settles_from_its_pour(faces.east, floor, day)
    dropping_explains_the_shift(faces, floor, poured, day)
  }
}

proof fn dropping_explains_the_shift(faces: Faces, floor: Int, from: Int, day: Int) {
  require -1 <= floor < faces.west.pours.size and from <= day
  decreases floor + 1

  spec moved = shift(faces, floor, day) - shift(faces, floor, from)
  spec west = drop(faces.west, floor, day) - drop(faces.west, floor, from)
  spec east = drop(faces.east, floor, day) - drop(faces.east, floor, from)
  claim west >= 0 and east >= 0
  claim is_explained(moved, east, faces, floor) and is_explained(-moved, west, faces, floor)

  if floor >= 0 {
    dropping_explains_the_shift(faces, floor - 1, from, day)
    shortening_only_grows(faces.west, floor, from, day)
    shortening_only_grows(faces.east, floor, from, day)
  }
}

proof fn shortening_only_grows(shaft: Shaft, storey: Int, from: Int, day: Int) {
  require 0 <= storey < shaft.pours.size and from <= day
  decreases day - from
  claim shortening(shaft, storey, from) <= shortening(shaft, storey, day)

  if from < day {
    shortening_only_grows(shaft, storey, from, day - 1)
    carried_only_grows(shaft, storey, day - 1)
  }
}

// Two faces that are alike, and are clad on the same days, keep the tower plumb.
pub proof fn like_faces_stay_plumb(faces: Faces, floor: Int, day: Int) {
  require 0 <= floor < faces.west.pours.size and identical(faces.west, faces.east)
  claim lean(faces, floor, day) == 0
}
