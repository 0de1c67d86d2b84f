// When one face of the tower shortens more than the other, the floors tilt, and each tilted floor
// carries the storey above it to one side. Each floor is cast plumb over its place on the ground,
// so as with settlement, its lean is only what happens afterward.
import ./clips { Day, max_floors }
import ./law { Faces }
import ./shaft { deepest_drop }

// The two faces, with how far each floor's place had already shifted when that floor was poured.
pub type Leaning { pub readonly faces: Faces, before_pour: List<Int> }
  claim @before_pour.size == @faces.west.pours.size
  claim every floor, poured in @faces.west.pours {
    @before_pour[floor] == law.shift(@faces, floor, poured)
  }
  claim every shift in @before_pour { shift.abs() <= max_floors * deepest_drop }

pub fn Leaning.new(take faces: Faces) -> Leaning {
  claim never panics
  claim identical(result.faces, faces)

  var before_pour = List<Int>()
  for floor, poured in faces.west.pours { before_pour.push(shifts(faces, poured)[floor]) }
  Leaning { faces, before_pour }
}

// How far east each floor has moved since it was poured, in nanometres.
pub fn Leaning.on(self, day: Day) -> List<Int> {
  claim never panics
  claim result.size == @faces.west.pours.size
  claim every floor in 0..result.size { result[floor] == law.lean(@faces, floor, day) }

  // A floor is plumb until the day after it's poured.
  claim every floor, poured in @faces.west.pours {
    if day <= poured { result[floor] == 0 }
  }

  now = shifts(@faces, day)
  var leans = List<Int>()
  for floor, poured in @faces.west.pours {
    proof law.leans_from_its_pour(@faces, floor, day)
    leans.push(if day < poured { 0 } else { now[floor] - @before_pour[floor] })
  }

  leans
}

// A storey slants by the mean of the tilts at its foot and at its head.
fn shifts(faces: Faces, day: Day) -> List<Int> {
  claim never panics
  claim every shift in result { shift.abs() <= max_floors * deepest_drop }
  claim result.size == faces.west.pours.size
  claim every floor in 0..result.size { result[floor] == law.shift(faces, floor, day) }

  (west_drops, east_drops) = (faces.west.drops(day), faces.east.drops(day))
  var shifts = List<Int>(), shift = 0, at_foot = 0
  for floor, west_drop in west_drops {
    invariant shift == law.shift(faces, floor - 1, day)
      and at_foot == law.tilt(faces, floor - 1, day)
    invariant at_foot.abs() <= deepest_drop and shift.abs() <= floor * deepest_drop

    at_head = east_drops[floor] - west_drop
    shift += (at_foot + at_head) * faces.west.storey_height.units / (2 * 100 * faces.span)
    shifts.push(shift)
    at_foot = at_head
  }

  shifts
}
