// Whether a press on the timeline is a drag. A mouse's always is, but a finger may be scrolling.

// How many pixels a finger can stray and still be tapping.
const wobble = 10.0

// It goes by the furthest that the pointer has been each way, so that a drag can come back to where
// it began.
pub type Stroke {
  pub readonly x: F64,
  y: F64,
  can_scroll: Bool,
  widest: F64 = 0.0,
  tallest: F64 = 0.0,
}

pub fn Stroke.new(event: PointerEvent) -> Stroke {
  Stroke { x: event.client_x, y: event.client_y, can_scroll: event.touch or event.pen }
}

pub fn Stroke.reach(edit self, x: F64, y: F64) {
  @widest = max(@widest, (x - @x).abs())
  @tallest = max(@tallest, (y - @y).abs())
}

pub fn Stroke.is_drag(self) -> Bool { not @can_scroll or @widest > max(@tallest, wobble) }
