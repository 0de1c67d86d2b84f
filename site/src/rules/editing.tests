import json
import ../samples { Sketch, small_cast, small_plan }
import ./corrections

// The second and third both ask for an early day, and are drawn from days 40 and 50.
fn queued_pours() -> Plan {
  Plan {
    ..small_plan(),
    clips: [
      Clip { id: 1, lane: :pour, start: 0, length: 4, pace: 10 },
      Clip { id: 2, lane: :pour, start: 5, length: 2, pace: 5 },
      Clip { id: 3, lane: :pour, start: 8, length: 1, pace: 3 },
    ],
  }
}

fn order(plan: Plan) -> List<Int> { Schedule(plan.clips).placed.map(placed => placed.clip.id) }

test "a clip changes places only when it's moved past where another is drawn" {
  expect order(edited(queued_pours(), :move_clip(2, 39))) == [1, 2, 3]
  expect order(edited(queued_pours(), :move_clip(1, 20))) == [1, 2, 3]
  expect order(edited(queued_pours(), :move_clip(1, 41))) == [2, 1, 3]
}

test "a clip that's moved to the very start goes ahead of the one that's there" {
  expect order(edited(queued_pours(), :move_clip(3, -9))) == [3, 1, 2]
}

test "steps to the left take a clip past the one before it, and no sooner" {
  var plan = queued_pours()
  for _ in 0..10 {
    expect order(plan) == [1, 2, 3]
    schedule = Schedule(plan.clips)
    plan = edited(plan, nudge(schedule, schedule.placed[2], -1))
  }

  expect order(plan) == [1, 3, 2]
}

test "an edit to a clip that has gone does nothing" {
  change = each(
    Edit.move_clip(9, 5),
    :resize_clip(9, 5),
    :stretch_clip(9, 5),
    :set_pace(9, 5),
    :remove_clip(9),
  )
  expect edited(small_plan(), change) == small_plan()
}

test "a length that's out of range is refused, but a stretch stops at the limit" {
  plan = edited(small_plan(), pause_from(20))
  expect edited(plan, :resize_clip(1, each(0, 101))) fails :length_outside(:pour)
  expect edited(plan, :resize_clip(3, 366)) fails :length_outside(:pause)
  expect [0, 900].map(until => edited(plan, :stretch_clip(3, until)).clips[2].length) == [1, 365]
}

test "a move never adds or loses a clip or a floor" (id: u8, start: Int) {
  plan = edited(queued_pours(), :move_clip(id % 4, start))
  expect order(plan).sorted() == [1, 2, 3] and Schedule(plan.clips).pours.size == 7
}

test "new cladding takes the floors that are still bare" {
  expect new_clip(small_plan(), :west_cladding, 0)
    == Clip { id: 3, lane: :west_cladding, start: 60, length: 2, pace: 5 }
}

test "clips can be added up to the limit" {
  var plan = small_plan()
  for turn in 0..max_clips + 5 {
    plan = edited(plan, :add_clip(new_clip(plan, Lane.all[turn % 4], 30)))
  }

  expect plan.clips.size == max_clips
}

test "a clip that has been pushed past the latest start keeps its turn when it's nudged" {
  plan = Plan {
    ..small_plan(),
    clips: [
      Clip { id: 1, lane: :pour, start: latest_start, length: 4, pace: 10 },
      Clip { id: 2, lane: :pour, start: latest_start, length: 2, pace: 5 },
    ],
  }

  schedule = Schedule(plan.clips)
  expect order(edited(plan, nudge(schedule, schedule.placed[1], each(-1, 1, 7)))) == [1, 2]
  expect order(edited(plan, :move_clip(2, latest_start))) == [2, 1]
  expect order(edited(plan, :move_clip(1, latest_start + 41))) == [2, 1]
}

test "a clip that's put back where it's drawn changes no floor's day" (
  sketch: Sketch,
  is_late: Bool,
) {
  early = sketch.plan()
  delay = if is_late { latest_start - 255 } else { 0 }
  plan = Plan {
    ..early,
    clips: early.clips.map(clip => Clip { ..clip, start: clip.start + delay }),
  }

  before = Schedule(plan.clips)
  for placed in before.placed {
    after = Schedule(edited(plan, :move_clip(placed.clip.id, placed.from)).clips)
    expect after.pours == before.pours
    expect after.west_cladding == before.west_cladding
      and after.east_cladding == before.east_cladding
  }
}

test "a clip that was pushed along comes back when there's room" {
  pushed = edited(queued_pours(), :move_clip(1, 30))
  expect Schedule(pushed.clips).pours == [39, 49, 59, 69, 74, 79, 82]
  expect Schedule(edited(pushed, :remove_clip(1)).clips).pours == [9, 14, 17]
}

test "new work goes last in its lane, however the others have been moved" (
  sketch: Sketch,
  moves: List<(u8, u8)>,
) {
  var plan = sketch.plan()
  for (id, start) in moves { plan = edited(plan, :move_clip(id % 5, start)) }
  lane = each(Lane.pour, Lane.west_cladding)
  clip = new_clip(plan, lane, 0)
  expect in_turn(edited(plan, :add_clip(clip)).clips, lane).last()?.clip == clip
}

fn end_of(plan: Plan, id: Int) -> Int {
  Schedule(plan.clips).placed.first_where(it => it.clip.id == id)?.until else panic("it's placed")
}

test "a stretch ends as near to its day as any length would, and changes nothing unseen" (
  sketch: Sketch,
  which: u8,
  days: i8,
) {
  plan = sketch.plan()
  clip = plan.clips[which % 6]
  wanted = end_of(plan, clip.id) + days
  after = edited(plan, :stretch_clip(clip.id, wanted))
  miss = (end_of(after, clip.id) - wanted).abs()
  for length in 1..=clip.lane.longest {
    expect miss <= (end_of(edited(plan, :resize_clip(clip.id, length)), clip.id) - wanted).abs()
  }

  expect after == plan or end_of(after, clip.id) != end_of(plan, clip.id)
}

fn pause_from(start: Start) -> Edit { :add_clip(Clip { id: 3, lane: :pause, start, length: 14 }) }

test "an edit that would disturb cast floors is refused, naming the lowest" {
  plan = small_cast(2)
  expect edited(plan, pause_from(14)) fails :moves_floor(1)
  expect edited(plan, pause_from(19)) fails :moves_floor(1)
  expect edited(plan, :resize_clip(1, 1)) fails :removes_floor(1)
  expect edited(plan, :stretch_clip(1, 10)) fails :removes_floor(1)
  expect edited(plan, :remove_clip(1)) fails :removes_floor(0)
  expect edited(plan, :set_pace(1, 9)) fails :moves_floor(0)
  expect edited(plan, :move_clip(1, 1)) fails :moves_floor(0)
}

test "later pours and cladding can change while floors are cast" {
  plan = small_cast(2)
  expect Schedule(edited(plan, pause_from(20)).clips).pours.map(day => "{plan.date(day)}")
    == ["2030-01-10", "2030-01-20", "2030-02-13", "2030-02-23"]
  expect Schedule(edited(plan, :resize_clip(1, 2)).clips).pours == [9, 19]
  expect Schedule(edited(plan, :move_clip(2, 0)).clips).west_cladding == [14, 24]
}

test "whatever is edited or refused, a cast floor stays on its date and the plan can be saved" (
  sketch: Sketch,
  steps: [(u8, u8, u8); 20],
) {
  var plan = edited(sketch.plan(), :cast_up_to(2))
  dates = plan.cast.map(record => plan.date(record.poured))
  for (kind, which, amount) in steps {
    id = Int(which % 7) - 1
    change: Edit = match kind % 10 {
      0 => :move_clip(id, amount)
      1 => :stretch_clip(id, amount)
      2 => :remove_clip(id)
      3 => :add_clip(new_clip(plan, Lane.all[which % 4], amount))
      4 => :cast_up_to(which % 8)
      5 => :uncast_down_to(2 + which % 4)
      6 => :set_cast_height(which % 8, :east, amount)
      7 => :add_measurements(amount / 60 * 60, "{1 + which % 4},0,0,{amount}")
      8 => :set_step(corrections.all_steps[which % 4])
      else => :remove_survey(amount / 60 * 60)
    }

    plan = edited(copy plan, change) catch _ { continue }
    expect Schedule(plan.clips).pours[..2].map(day => plan.date(day)) == dates
    expect json.try_decode<Plan>(json.encode(plan)) == plan
  }
}
