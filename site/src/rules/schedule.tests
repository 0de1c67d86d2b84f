import ./clips { Pace, Start, last_day, latest_start, max_pause_days }

fn clip(lane: Lane, start: Start, length: Int, pace: Pace = 1) -> Clip {
  Clip { id: start, lane, start, length, pace }
}

fn spans(schedule: Schedule) -> List<(Int, Int)> {
  schedule.placed.map(placed => (placed.from, placed.until))
}

test "a floor is poured on the last day of its cycle" {
  schedule = Schedule([clip(:pour, 10, 3, pace: 5)])
  expect schedule.pours == [14, 19, 24]
  expect spans(schedule) == [(10, 25)]
  expect [13, 14, 23, 24].map(day => schedule.floors_on(day)) == [0, 1, 2, 3]
}

test "a pour that overlaps another waits for it, whatever order they're listed in" {
  schedule = Schedule([clip(:pour, 3, 2, pace: 1), clip(:pour, 0, 2, pace: 5)])
  expect schedule.pours == [4, 9, 10, 11]
  expect spans(schedule) == [(0, 10), (10, 12)]
  expect schedule.placed.map(placed => placed.first_floor) == [0, 2]
}

test "pauses that overlap stop the work just once" {
  schedule = Schedule([clip(:pour, 0, 3, pace: 2), clip(:pause, 3, 4), clip(:pause, 5, 5)])
  expect schedule.pours == [1, 10, 12]
}

test "cladding that catches up with the pouring waits, and stops at the roof" {
  schedule = Schedule([clip(:pour, 0, 3, pace: 10), clip(:west_cladding, 0, 5, pace: 2)])
  expect schedule.west_cladding == [11, 21, 31]
  expect schedule.east_cladding == []
  expect spans(schedule) == [(0, 30), (10, 32)]
}

test "cladding with no tower does nothing" {
  schedule = Schedule([clip(:east_cladding, 7, 5)])
  expect schedule.east_cladding == [] and spans(schedule) == [(7, 7)]
}

test "a clip that would pass the hundredth floor stops there, and the next does nothing" {
  schedule = Schedule([clip(:pour, 0, 99), clip(:pour, 200, 5), clip(:pour, 300, 1)])
  expect schedule.pours.size == 100 and schedule.pours[98..] == [98, 200]
  expect schedule.placed.map(placed => placed.floors) == [99, 1, 0]
}

test "the slowest work, begun as late as it can be, ends within the thirty years" {
  schedule = Schedule([
    clip(:pause, latest_start, max_pause_days),
    clip(:pour, latest_start, max_floors, pace: 30),
    clip(:pour, latest_start, max_floors, pace: 30),
    clip(:west_cladding, latest_start, max_floors, pace: 30),
  ])

  expect schedule.pours.size == max_floors and schedule.end() <= last_day
}

// This model lives through the days one by one, as the crew would.
fn days_worked(clips: [Clip], lane: Lane, ready: [Int]) -> List<Int> {
  var jobs = List<Clip>(), days = List<Int>(), worked = 0
  for each in clips.filter(it => it.lane == lane).sorted_by(it => (it.turn, it.start)) {
    jobs.append(List.filled(each.length, each))
  }

  for day in 0..=last_day {
    job = jobs.get(days.size) else break
    ready_on = ready.get(days.size) else break
    is_stopped =
      clips.any(it => it.lane == :pause and day - it.start >= 0 and day - it.start < it.length)
    if is_stopped or day < job.start or day <= ready_on { continue }
    worked += 1
    if worked == job.pace {
      days.push(day)
      worked = 0
    }
  }

  days
}

test "the schedule is what a crew would do, day by day" (clips: List<Clip>) {
  schedule = Schedule(clips)
  expect schedule.pours == days_worked(clips, :pour, List.filled(100, -1))
  expect schedule.west_cladding == days_worked(clips, :west_cladding, schedule.pours)
  expect schedule.east_cladding == days_worked(clips, :east_cladding, schedule.pours)
  expect schedule.placed.size == clips.size
}

test "each clip's bar spans the floors that it does, and a lane's bars never overlap" (
  clips: List<Clip>,
) {
  schedule = Schedule(clips)
  for (lane, days) in [
    (Lane.pour, schedule.pours),
    (Lane.west_cladding, schedule.west_cladding),
    (Lane.east_cladding, schedule.east_cladding),
  ] {
    var done = 0, free = 0
    for bar in schedule.placed.filter(it => it.clip.lane == lane) {
      expect bar.first_floor == done and bar.floors == min(bar.clip.length, days.size - done)
      expect bar.from >= max(free, bar.clip.start)
      if bar.floors > 0 {
        first_cycle = List.filled_by(days[done] - bar.from + 1, it => bar.from + it)
        expect first_cycle.count(day => not is_paused(clips, day)) == bar.clip.pace
        expect not is_paused(clips, bar.from) and bar.until == days[done + bar.floors - 1] + 1
      }

      (done, free) = (done + bar.floors, bar.until)
    }

    expect done == days.size
  }
}
