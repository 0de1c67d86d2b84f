// The ways to change a plan, and what every one of them has to keep. An edit is a value, so a drag
// can show one before it's made.
import ./casting { CastFloor, TypedHeight, is_poured_on, lowest_disturbed, with_cast, with_height }
import ./clips { Clip, Day, Pace, latest_start }
import ./corrections { Step, Tolerance }
import ./design { Design, Support }
import ./placing { moved, paced, resized, stretched }
import ./plan { FirstDate, Plan, max_clips }
import ./refusal { Refusal }
import ./schedule { Schedule }
import ./surveys { with_measurements, without_survey }

pub type Edit =
  | add_clip(Clip)
  | move_clip(id: Int, start: Int)
  | resize_clip(id: Int, length: Int)
  | stretch_clip(id: Int, until: Int)
  | set_pace(id: Int, pace: Pace)
  | remove_clip(id: Int)
  | set_target(Day)
  | set_tolerance(Tolerance)
  | set_step(Step)
  | set_design(Design)
  | set_first_date(FirstDate)
  | cast_up_to(count: Size)
  | uncast_down_to(count: Size)
  | set_cast_height(floor: Size, support: Support, height: TypedHeight)
  | add_measurements(day: Day, lines: Text)
  | remove_survey(Day)
  | start_over(Plan)

// A move or a stretch stops at its limit, and an edit to a clip or a record that has gone does
// nothing. A length that's out of range is refused, and so is an edit that disturbs a cast floor.
pub fn edited(take plan: Plan, change: Edit) -> Plan {
  // An edit loses nothing that was entered for another clip.
  claim if succeeds {
    every clip in plan.clips {
      is_about(change, clip) or any kept in result.clips { asks_the_same(kept, clip) }
    }
  }

  // An edit that's made saves the very number or date that it was given.
  claim if succeeds { has_what_was_given(result, change) }

  // A cast floor keeps its pour date, its heights and its measurements, unless the edit is to that
  // very record.
  claim if succeeds {
    every floor, record in plan.cast {
      drops(change, floor)
        or floor < result.cast.size and is_kept(record, result.cast[floor], change, floor)
    }
  }

  claim if succeeds and not plan.cast.is_empty() and change is not :start_over(_) {
    result.first_date == plan.first_date
      and result.design.storey_height == plan.design.storey_height
  }

  // The figures, the target, the tolerance and the step can always change.
  claim if change is :set_target(_) | :set_tolerance(_) | :set_step(_) { succeeds }
  claim if change is :set_design(design) and design.storey_height == plan.design.storey_height {
    succeeds
  }

  // A change of step changes nothing else, so no cast height or measurement.
  claim if change is :set_step(step) and succeeds { identical(result, Plan { ..plan, step }) }

  clips = plan.clips
  match change {
    :add_clip(clip) if clips.size < max_clips => with_clips(plan, clips + [clip])
    :add_clip(_) => plan
    :move_clip(id, start) => with_clips(plan, moved(clips, id, start))
    :resize_clip(id, length) => with_length(plan, id, length)
    :stretch_clip(id, until) => with_clips(plan, stretched(clips, id, until))
    :set_pace(id, pace) => with_clips(plan, paced(clips, id, pace))
    :remove_clip(id) => with_clips(plan, clips.filter(clip => clip.id != id))
    :set_target(target) => Plan { ..plan, target }
    :set_tolerance(tolerance) => Plan { ..plan, tolerance }
    :set_step(step) => Plan { ..plan, step }
    :set_design(design)
      if plan.cast.is_empty() or design.storey_height == plan.design.storey_height => Plan {
        ..plan,
        design,
      }
    :set_design(_) => fail Refusal.changes_storey_height
    :set_first_date(first_date) if plan.cast.is_empty() or first_date == plan.first_date => Plan {
      ..plan,
      first_date,
    }
    :set_first_date(_) => fail Refusal.changes_first_date
    :cast_up_to(count) => with_cast(plan, count)
    :uncast_down_to(count) => Plan { ..plan, cast: plan.cast[..min(count, plan.cast.size)] }
    :set_cast_height(floor, support, height) => with_height(plan, floor, support, height)
    :add_measurements(day, lines) => with_measurements(plan, day, lines)
    :remove_survey(day) => without_survey(plan, day)
    :start_over(other) => other
  }
}

spec fn is_about(change: Edit, clip: Clip) -> Bool {
  match change {
    :move_clip(id, _) | :resize_clip(id, _) | :stretch_clip(id, _) => id == clip.id
    :set_pace(id, _) | :remove_clip(id) => id == clip.id
    :start_over(_) => true
    else => false
  }
}

// A drag can ask for a start that's out of range, which no field passes on.
spec fn has_what_was_given(plan: Plan, change: Edit) -> Bool {
  match change {
    :move_clip(id, start) if 0 <= start <= latest_start => every clip in plan.clips {
      clip.id != id or clip.start == start
    }
    :resize_clip(id, length) => every clip in plan.clips { clip.id != id or clip.length == length }
    :set_pace(id, pace) => every clip in plan.clips { clip.id != id or clip.pace == pace }
    :set_target(target) => plan.target == target
    :set_tolerance(tolerance) => plan.tolerance == tolerance
    :set_design(design) => identical(plan.design, design)
    :set_first_date(first_date) => plan.first_date == first_date
    :set_cast_height(floor, support, height) =>
      floor >= plan.cast.size or plan.cast[floor].heights.at(support) == height
    else => true
  }
}

spec fn drops(change: Edit, floor: Int) -> Bool {
  change is :start_over(_) or change is :uncast_down_to(count) and floor >= count
}

spec fn is_kept(was: CastFloor, now: CastFloor, change: Edit, floor: Int) -> Bool {
  keeps_heights = every support: Support {
    now.heights.at(support) == was.heights.at(support)
      or change is :set_cast_height(its_floor, its_support, _)
        and its_floor == floor
        and its_support == support
  }

  // with_measurements says which of a day's measurements new lines replace.
  keeps_surveys = every day: Day {
    now.measured.get(day) == was.measured.get(day)
      or change is :remove_survey(its_day) | :add_measurements(its_day, _) and its_day == day
  }

  now.poured == was.poured and keeps_heights and keeps_surveys
}

spec fn asks_the_same(a: Clip, b: Clip) -> Bool {
  (a.id, a.lane, a.start, a.length, a.pace) == (b.id, b.lane, b.start, b.length, b.pace)
}

fn with_clips(take plan: Plan, take clips: List<Clip>) -> Plan {
  // Clips are refused only for the sake of a cast floor, and it's the lowest that's named.
  claim succeeds == every at, record in plan.cast { is_poured_on(clips, at, record.poured) }
  claim if fails :moves_floor(named) | :removes_floor(named) {
    lowest_disturbed(plan.cast, clips) == named
  }

  floor = lowest_disturbed(plan.cast, clips) else return Plan { ..plan, clips }
  if floor < Schedule(clips).pours.size { fail Refusal.moves_floor(floor) }
  fail Refusal.removes_floor(floor)
}

fn with_length(take plan: Plan, id: Int, length: Int) -> Plan {
  // A length is refused as out of range just if it is.
  claim (fails :length_outside(_))
    == any clip in plan.clips { clip.id == id and (length < 1 or length > clip.lane.longest) }

  for clip in plan.clips {
    if clip.id == id and not (1 <= length <= clip.lane.longest) {
      fail Refusal.length_outside(clip.lane)
    }
  }

  with_clips(plan, resized(plan.clips, id, length))
}
