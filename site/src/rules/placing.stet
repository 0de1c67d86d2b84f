// Where a clip goes when it's added, moved or stretched. Nothing here is refused: editing.stet
// decides whether the plan can take the new clips.
import ./clips { Clip, Day, Lane, Pace, Start, latest_start, max_floors, max_pause_days }
import ./editing { Edit }
import ./plan { Plan }
import ./schedule { Placed, Schedule }

// A pause begins on the survey day. Other work carries on from the end of its lane, at the same
// pace.
pub fn new_clip(plan: Plan, lane: Lane, survey_day: Day) -> Clip {
  var id = 1
  while plan.clips.any(clip => clip.id == id) { id += 1 }

  schedule = Schedule(plan.clips)
  if lane == :pause {
    start = if survey_day < schedule.end() { survey_day } else { schedule.end() }
    return Clip { id, lane, start: as_start(start), length: 14 }
  }

  last = schedule.placed.last_where(placed => placed.clip.lane == lane)
  done = schedule.placed.filter(placed => placed.clip.lane == lane).sum(placed => placed.floors)
  length = if lane != :pour and done < schedule.pours.size {
    schedule.pours.size - done
  } else {
    10
  }

  Clip {
    id,
    lane,
    start: as_start(last?.until else 0),
    length,
    pace: last?.clip.pace else 7,
    turn: last?.clip.turn else 0,
  }
}

// A clip that's waiting asked for an earlier day than the one where it's drawn. So the turns go by
// where the others are drawn, or the moved one could pass them without reaching them.
pub fn moved(clips: [Clip], id: Int, wanted: Int) -> List<Clip> {
  clip = clips.first_where(it => it.id == id) else return clips
  restarted = altered(clips, id, it => Clip { ..it, start: as_start(wanted) })
  if clip.lane == :pause { return restarted }

  others = in_turn(clips, clip.lane).filter(it => it.clip.id != id)
  var order = others.map(it => it.clip.id)
  order.insert(others.count(it => it.from < wanted), id)
  if order == in_turn(restarted, clip.lane).map(it => it.clip.id) { return restarted }

  restarted.map(it => Clip { ..it, turn: order.find(it.id) else it.turn })
}

fn in_turn(clips: [Clip], lane: Lane) -> List<Placed> {
  Schedule(clips).placed.filter(it => it.clip.lane == lane)
}

// A step by the arrow keys. Steps to the left add up from the day that the clip asked for, so that
// it can get past a pause or another clip. But one step never jumps it over a whole clip.
pub fn nudge(schedule: Schedule, placed: Placed, days: Int) -> Edit {
  clip = placed.clip
  was_pushed =
    schedule.placed.any(it => it.clip.lane == clip.lane and clip.start <= it.from < placed.from)
  :move_clip(clip.id, days + if days > 0 or was_pushed { placed.from } else { clip.start })
}

fn as_start(day: Int) -> Start { day.clamp(0, latest_start) }

// A clip's floors may wait for pours and pauses, so its pace doesn't say where it would end. This
// lets it do all the floors that are left, and then stops it at the one that ends nearest `until`.
pub fn stretched(clips: [Clip], id: Int, until: Int) -> List<Clip> {
  placed = Schedule(clips).placed.first_where(it => it.clip.id == id) else return clips
  longest = Schedule(resized(clips, id, max_floors))
  days = match placed.clip.lane {
    :pour => longest.pours
    :west_cladding => longest.west_cladding
    :east_cladding => longest.east_cladding
    :pause => return resized(clips, id, (until - placed.from).clamp(1, max_pause_days))
  }

  misses = days[placed.first_floor..].map(day => (day + 1 - until).abs())
  floors = 1 + (misses.find(misses.min() else return clips) else panic("the least is among them"))

  // A clip that has run out of floors goes on asking for more, unless it's seen to get shorter.
  if floors == placed.floors { clips } else { resized(clips, id, floors) }
}

pub fn resized(clips: [Clip], id: Int, length: Int) -> List<Clip> {
  altered(clips, id, clip => Clip { ..clip, length })
}

pub fn paced(clips: [Clip], id: Int, pace: Pace) -> List<Clip> {
  altered(clips, id, clip => Clip { ..clip, pace })
}

fn altered(clips: [Clip], id: Int, change: fn(Clip) -> Clip) -> List<Clip> {
  clips.map(clip => if clip.id == id { change(clip) } else { clip })
}
