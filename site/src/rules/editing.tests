import json
import ../samples { Sketch, small_cast, small_plan }
import ./clips { Lane, Start }
import ./corrections
import ./placing { new_clip }

test "an edit to a clip that has gone does nothing" {
  change = each(
    Edit.move_clip(9, 5),
    :resize_clip(9, 5),
    :stretch_clip(9, 5),
    :set_pace(9, 5),
    :remove_clip(9),
  )
  expect edited(small_plan(), change) == small_plan()
}

test "a length that's out of range is refused, but a stretch stops at the limit" {
  plan = edited(small_plan(), pause_from(20))
  expect edited(plan, :resize_clip(1, each(0, 101))) fails :length_outside(:pour)
  expect edited(plan, :resize_clip(3, 366)) fails :length_outside(:pause)
  expect [0, 900].map(until => edited(plan, :stretch_clip(3, until)).clips[2].length) == [1, 365]
}

test "clips can be added up to the limit" {
  var plan = small_plan()
  for turn in 0..max_clips + 5 {
    plan = edited(plan, :add_clip(new_clip(plan, Lane.all[turn % 4], 30)))
  }

  expect plan.clips.size == max_clips
}

fn pause_from(start: Start) -> Edit { :add_clip(Clip { id: 3, lane: :pause, start, length: 14 }) }

test "an edit that would disturb cast floors is refused, naming the lowest" {
  plan = small_cast(2)
  expect edited(plan, pause_from(14)) fails :moves_floor(1)
  expect edited(plan, pause_from(19)) fails :moves_floor(1)
  expect edited(plan, :resize_clip(1, 1)) fails :removes_floor(1)
  expect edited(plan, :stretch_clip(1, 10)) fails :removes_floor(1)
  expect edited(plan, :remove_clip(1)) fails :removes_floor(0)
  expect edited(plan, :set_pace(1, 9)) fails :moves_floor(0)
  expect edited(plan, :move_clip(1, 1)) fails :moves_floor(0)
}

test "later pours and cladding can change while floors are cast" {
  plan = small_cast(2)
  expect Schedule(edited(plan, pause_from(20)).clips).pours.map(day => "{plan.date(day)}")
    == ["2030-01-10", "2030-01-20", "2030-02-13", "2030-02-23"]
  expect Schedule(edited(plan, :resize_clip(1, 2)).clips).pours == [9, 19]
  expect Schedule(edited(plan, :move_clip(2, 0)).clips).west_cladding == [14, 24]
}

test "whatever is edited or refused, a cast floor stays on its date and the plan can be saved" (
  sketch: Sketch,
  steps: [(u8, u8, u8); 20],
) {
  var plan = edited(sketch.plan(), :cast_up_to(2))
  dates = plan.cast.map(record => plan.date(record.poured))
  for (kind, which, amount) in steps {
    id = Int(which % 7) - 1
    change: Edit = match kind % 10 {
      0 => :move_clip(id, amount)
      1 => :stretch_clip(id, amount)
      2 => :remove_clip(id)
      3 => :add_clip(new_clip(plan, Lane.all[which % 4], amount))
      4 => :cast_up_to(which % 8)
      5 => :uncast_down_to(2 + which % 4)
      6 => :set_cast_height(which % 8, :east, amount)
      7 => :add_measurements(amount / 60 * 60, "{1 + which % 4},0,0,{amount}")
      8 => :set_step(corrections.all_steps[which % 4])
      else => :remove_survey(amount / 60 * 60)
    }

    plan = edited(copy plan, change) catch _ { continue }
    expect Schedule(plan.clips).pours[..2].map(day => plan.date(day)) == dates
    expect json.try_decode<Plan>(json.encode(plan)) == plan
  }
}
