// A drag on the timeline. The page shows where it would lead, and the plan changes only at the
// drop.
import page
import extra/sortable/dragging
import ../rules/editing { Edit }
import ../rules/schedule { Placed }
import ./project
import ./selection

// What was taken hold of, as it was at that moment.
pub type Grip = body(Placed) | right_edge(Placed) | target(day: Int)

data Hold { grip: Grip, x: F64 }

var hold: Hold? = none

live drag = dragging.drag<Hold>(
  on.lift: lift(value),
  on.follow: follow(),
  on.drop: put_down(),
  on.cancel: let_go(),
)

pub live is_dragging = @hold is not none

pub fn begin(grip: Grip, event: PointerEvent) {
  @drag.begin(Hold { grip, x: event.client_x }, event.handle, on_handle: true)
}

pub fn call_off() {
  @drag.stop()
  let_go()
}

fn lift(held: Hold) {
  @hold = held
  if held.grip is :body(placed) | :right_edge(placed) { selection.choose(placed.clip.id) }
  follow()
}

fn follow() {
  held = @hold else return
  tracks = page.rect("#tracks") else return
  project.show_preview(edit_for(held.grip, (@drag.pointer.x - held.x) / tracks.width))
}

// `share` is how far the pointer has gone, out of the timeline's width. A thing that's brought back
// to where it was is left alone.
fn edit_for(grip: Grip, share: F64) -> Edit? {
  days = project.axis.days_across(share)
  if days == 0 { return none }
  match grip {
    :body(placed) => :move_clip(placed.clip.id, placed.from + days)
    :right_edge(placed) => :stretch_clip(placed.clip.id, placed.until + days)
    :target(day) => :set_target(project.axis.day_at(project.axis.position(day) + share))
  }
}

fn put_down() {
  if project.preview is some(change) { project.apply(change) }
  let_go()
}

fn let_go() {
  @hold = none
  project.show_preview(none)
}
