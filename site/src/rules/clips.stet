// The clips that a surveyor lays on the timeline. They say what's wanted, and schedule.stet works
// out when it can really happen.
import json { Json }
import ./limits { Limits }

pub const max_floors = 100
pub const max_pause_days = 365
pub const latest_start = 3650

// The days of a project count from 0, and are followed for thirty years.
pub const last_day = 10_957
pub type Day = Int where 0 <= it <= last_day

pub type Start = Int where 0 <= it <= latest_start

pub const pace_limits = Limits<Int> { low: 1, high: 30 }
pub type Pace = Int where pace_limits.low <= it <= pace_limits.high

// Each kind of clip has a lane of its own.
pub table Lane  | label: Str      | unit: Str | longest: Int {
  pour          | "Pouring"       | "floor"   | max_floors
  west_cladding | "West cladding" | "floor"   | max_floors
  east_cladding | "East cladding" | "floor"   | max_floors
  pause         | "Pause"         | "day"     | max_pause_days
}

pub fn Lane.length_limits(self) -> Limits<Int> { Limits { low: 1, high: @longest } }

pub fn Lane.length_label(self) -> Str {
  if self == :pause { "Days" } else { "Floors" }
}

// `length` is in the lane's unit. `pace` is the working days that each floor takes, which a pause
// doesn't use. A clip doesn't name its floors: it takes the lowest that are left when its turn
// comes. A lane's clips go in the order of their `turn`, and then of their `start`.
pub data Clip { key id: Int, lane: Lane, start: Start, length: Int, pace: Pace = 1, turn: Int = 0 }
  where 1 <= length <= lane.longest

pub Lane is Json
pub Clip is Json

pub fn Clip.pauses(self, day: Int) -> Bool { @lane == :pause and @start <= day < @start + @length }

pub spec fn is_working_day(clips: [Clip], day: Int) -> Bool {
  every clip in clips {
    if clip.lane == :pause { day < clip.start or day - clip.start >= clip.length }
  }
}

pub fn is_paused(clips: [Clip], day: Int) -> Bool {
  claim result == not is_working_day(clips, day)

  clips.any(clip => clip.pauses(day))
}
