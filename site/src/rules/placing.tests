import ../samples { Sketch, small_plan }
import ./editing { edited }

// The second and third both ask for an early day, and are drawn from days 40 and 50.
fn queued_pours() -> Plan {
  Plan {
    ..small_plan(),
    clips: [
      Clip { id: 1, lane: :pour, start: 0, length: 4, pace: 10 },
      Clip { id: 2, lane: :pour, start: 5, length: 2, pace: 5 },
      Clip { id: 3, lane: :pour, start: 8, length: 1, pace: 3 },
    ],
  }
}

fn order(plan: Plan) -> List<Int> { Schedule(plan.clips).placed.map(placed => placed.clip.id) }

test "a clip changes places only when it's moved past where another is drawn" {
  expect order(edited(queued_pours(), :move_clip(2, 39))) == [1, 2, 3]
  expect order(edited(queued_pours(), :move_clip(1, 20))) == [1, 2, 3]
  expect order(edited(queued_pours(), :move_clip(1, 41))) == [2, 1, 3]
}

test "a clip that's moved to the very start goes ahead of the one that's there" {
  expect order(edited(queued_pours(), :move_clip(3, -9))) == [3, 1, 2]
}

test "steps to the left take a clip past the one before it, and no sooner" {
  var plan = queued_pours()
  for _ in 0..10 {
    expect order(plan) == [1, 2, 3]
    schedule = Schedule(plan.clips)
    plan = edited(plan, nudge(schedule, schedule.placed[2], -1))
  }

  expect order(plan) == [1, 3, 2]
}

test "a move never adds or loses a clip or a floor" (id: u8, start: Int) {
  plan = edited(queued_pours(), :move_clip(id % 4, start))
  expect order(plan).sorted() == [1, 2, 3] and Schedule(plan.clips).pours.size == 7
}

test "new cladding takes the floors that are still bare" {
  expect new_clip(small_plan(), :west_cladding, 0)
    == Clip { id: 3, lane: :west_cladding, start: 60, length: 2, pace: 5 }
}

test "a clip that has been pushed past the latest start keeps its turn when it's nudged" {
  plan = Plan {
    ..small_plan(),
    clips: [
      Clip { id: 1, lane: :pour, start: latest_start, length: 4, pace: 10 },
      Clip { id: 2, lane: :pour, start: latest_start, length: 2, pace: 5 },
    ],
  }

  schedule = Schedule(plan.clips)
  expect order(edited(plan, nudge(schedule, schedule.placed[1], each(-1, 1, 7)))) == [1, 2]
  expect order(edited(plan, :move_clip(2, latest_start))) == [2, 1]
  expect order(edited(plan, :move_clip(1, latest_start + 41))) == [2, 1]
}

test "a clip that's put back where it's drawn changes no floor's day" (
  sketch: Sketch,
  is_late: Bool,
) {
  early = sketch.plan()
  delay = if is_late { latest_start - 255 } else { 0 }
  plan = Plan {
    ..early,
    clips: early.clips.map(clip => Clip { ..clip, start: clip.start + delay }),
  }

  before = Schedule(plan.clips)
  for placed in before.placed {
    after = Schedule(edited(plan, :move_clip(placed.clip.id, placed.from)).clips)
    expect after.pours == before.pours
    expect after.west_cladding == before.west_cladding
      and after.east_cladding == before.east_cladding
  }
}

test "a clip that was pushed along comes back when there's room" {
  pushed = edited(queued_pours(), :move_clip(1, 30))
  expect Schedule(pushed.clips).pours == [39, 49, 59, 69, 74, 79, 82]
  expect Schedule(edited(pushed, :remove_clip(1)).clips).pours == [9, 14, 17]
}

test "new work goes last in its lane, however the others have been moved" (
  sketch: Sketch,
  moves: List<(u8, u8)>,
) {
  var plan = sketch.plan()
  for (id, start) in moves { plan = edited(plan, :move_clip(id % 5, start)) }
  lane = each(Lane.pour, Lane.west_cladding)
  clip = new_clip(plan, lane, 0)
  expect in_turn(edited(plan, :add_clip(clip)).clips, lane).last()?.clip == clip
}

fn end_of(plan: Plan, id: Int) -> Int {
  Schedule(plan.clips).placed.first_where(it => it.clip.id == id)?.until else panic("it's placed")
}

test "a stretch ends as near to its day as any length would, and changes nothing unseen" (
  sketch: Sketch,
  which: u8,
  days: i8,
) {
  plan = sketch.plan()
  clip = plan.clips[which % 6]
  wanted = end_of(plan, clip.id) + days
  after = edited(plan, :stretch_clip(clip.id, wanted))
  miss = (end_of(after, clip.id) - wanted).abs()
  for length in 1..=clip.lane.longest {
    expect miss <= (end_of(edited(plan, :resize_clip(clip.id, length)), clip.id) - wanted).abs()
  }

  expect after == plan or end_of(after, clip.id) != end_of(plan, clip.id)
}
