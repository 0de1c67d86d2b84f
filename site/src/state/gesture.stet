// A drag on the timeline. The page shows where it would lead, and the plan changes only at the
// drop.
import page
import extra/sortable/dragging
import ../rules/editing { Edit }
import ../rules/schedule { Placed }
import ./project
import ./selection
import ./stroke { Stroke }

// What was taken hold of, as it was at that moment.
pub type Grip = body(Placed) | right_edge(Placed) | target(day: Int)

data Hold { grip: Grip, stroke: Stroke }

var hold: Hold? = none

live drag = dragging.drag<Hold>(
  on.lift: lift(value),
  on.follow: follow(),
  on.drop: put_down(),
  on.cancel: let_go(),
)

pub live is_dragging = @hold is not none

pub fn begin(grip: Grip, event: PointerEvent) {
  @drag.begin(Hold { grip, stroke: Stroke(event) }, event.handle, on_handle: true)
}

pub fn call_off() {
  @drag.stop()
  let_go()
}

fn lift(held: Hold) {
  @hold = held
  follow()
}

fn follow() {
  pointer = @drag.pointer
  if edit @hold is some(held) { held.stroke.reach(pointer.x, pointer.y) }
  Hold { grip, stroke } = @hold else return
  if not stroke.is_drag() { return project.show_preview(none) }
  if grip is :body(placed) | :right_edge(placed) { take_up(placed.clip.id) }
  tracks = page.rect("#tracks") else return
  project.show_preview(edit_for(grip, (pointer.x - stroke.x) / tracks.width))
}

// A finger's drag doesn't move the focus, and choosing its clip would remove another clip's field
// with the entry still in it.
action take_up(id: Int) {
  skip if running

  Window.focus("clip-{id}")
  await next_draw()
  selection.choose(id)
}

// `share` is how far the pointer has gone, out of the timeline's width. A thing that's brought back
// to where it was is left alone.
fn edit_for(grip: Grip, share: F64) -> Edit? {
  days = project.axis.days_across(share)
  if days == 0 { return none }
  match grip {
    :body(placed) => :move_clip(placed.clip.id, placed.from + days)
    :right_edge(placed) => :stretch_clip(placed.clip.id, placed.until + days)
    :target(day) => :set_target(project.axis.day_at(project.axis.position(day) + share))
  }
}

fn put_down() {
  if project.preview is some(change) { project.apply(change) }
  let_go()
}

fn let_go() {
  @hold = none
  project.show_preview(none)
}
