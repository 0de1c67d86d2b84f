// When one face of the tower shortens more than the other, the floors tilt, and each tilted floor
// carries the storey above it to one side. Each floor is cast plumb over its place on the ground,
// so as with settlement, its lean is only what happens afterward.
import ./design { Span }
import ./shaft { Shaft }

pub type Leaning { west: Shaft, east: Shaft, span: Span, before_pour: List<Int> }

pub fn Leaning.new(take west: Shaft, take east: Shaft, span: Span) -> Leaning {
  var before_pour = List<Int>()
  for floor, poured in west.pours { before_pour.push(shifts(west, east, span, poured)[floor]) }
  Leaning { west, east, span, before_pour }
}

// How far east each floor has moved since it was poured, in nanometres.
pub fn Leaning.on(self, day: Int) -> List<Int> {
  now = shifts(@west, @east, @span, day)
  List.filled_by(now.size, floor => {
    if day < @west.pours[floor] { 0 } else { now[floor] - @before_pour[floor] }
  })
}

// A storey slants by the mean of the tilts at its foot and at its head.
fn shifts(west: Shaft, east: Shaft, span: Span, day: Int) -> List<Int> {
  (west_drops, east_drops) = (west.drops(day), east.drops(day))
  var shifts = List<Int>(), shift = 0, at_foot = 0
  for floor, west_drop in west_drops {
    at_head = east_drops[floor] - west_drop
    shift += (at_foot + at_head) * west.storey_height.units / (2 * 100 * span)
    shifts.push(shift)
    at_foot = at_head
  }

  shifts
}
