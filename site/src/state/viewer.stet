// What the surveyor is looking at. None of this changes the plan.
import ../rules/clips { Day, last_day }
import ../rules/comparison { compare }
import ./project

// How long it takes to play the whole width of the timeline.
const playing_ms = 14_000.0

pub var day: Day = opening_day()
pub var is_playing = false
pub var is_corrected = false

// A replay has to start the playing afresh, even if that's already going.
var replays = 0

var chosen_floor: Size? = none

// The floor that's followed over time. Until one is chosen, it's two thirds of the way up.
pub live floor: Size? = {
  floors = project.forecast.schedule.pours.size
  if floors == 0 { none } else { min(@chosen_floor else floors * 2 / 3, floors - 1) }
}

pub live readings = project.forecast.readings_on(@day, @is_corrected)
pub live compared = compare(project.forecast, @day)

// The page opens near the end of the pouring, when there's most to see.
pub fn opening_day() -> Day {
  pours = project.forecast.schedule.pours
  if pours.is_empty() { 0 } else { pours[pours.size * 9 / 10].clamp(0, last_day) }
}

pub fn stop_playing() { @is_playing = false }

pub fn go_to(wanted: Int) {
  stop_playing()
  @day = wanted.clamp(0, last_day)
}

pub fn follow(floor: Size?) { @chosen_floor = floor }

pub fn set_corrected(is_corrected: Bool) { @is_corrected = is_corrected }

pub fn play_or_stop() {
  if @day == last_day and not @is_playing { @day = 0 }
  @is_playing = not @is_playing
}

// If the target is the first day, the replay is there already.
pub fn replay_corrected() {
  (@is_corrected, @day, @is_playing) = (true, 0, project.forecast.target > 0)
  @replays += 1
}

// Playing stops on the target date, and goes on from there to the end.
task play {
  run while @is_playing
  restart on project.axis, @replays

  var position = project.axis.position(@day)
  var last_frame = await Window.next_frame()
  loop {
    now = await Window.next_frame()

    // A hidden tab gets no frames, so the gap is limited.
    position += min(now - last_frame, 250.0) / playing_ms
    last_frame = now
    stop = if @day < project.forecast.target { project.forecast.target } else { last_day }
    reached = project.axis.day_at(position)
    if reached >= stop { go_to(stop) } else { @day = reached }
  }
}
