// The clip that's being worked on.
import ../rules/clips { Lane }
import ../rules/placing { new_clip }
import ./project
import ./viewer

var chosen_id: Int? = none

pub live chosen =
  project.forecast.schedule.placed.first_where(placed => placed.clip.id == @chosen_id)

pub fn choose(id: Int?) { @chosen_id = id }

pub fn add(lane: Lane) {
  clip = new_clip(project.plan, lane, viewer.day)
  if not project.apply(:add_clip(clip)) { return }
  @chosen_id = clip.id

  // The first pour would otherwise seem to do nothing, since the survey day is before it.
  if lane == :pour and viewer.readings.is_empty() { viewer.go_to(viewer.opening_day()) }
}
