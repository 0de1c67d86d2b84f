import ../samples { small_plan }

test "a day is found again at its own position" (works_end: Day, day: Day) {
  axis = Axis(works_end)
  expect axis.day_at(axis.position(day)) == day
  expect axis.position(day) < axis.position(day + 1)
}

test "the ends of the axis are the first day and the last" (works_end: Day) {
  expect Axis(works_end).day_at(-0.2) == 0 and Axis(works_end).day_at(1.2) == last_day
  expect Axis(works_end).position(last_day).is_near(1.0, 1e-9)
}

test "ticks are months among the works, and years after them" {
  expect Axis(300).ticks(small_plan()).map(tick => "{tick.date}")[..8] == [
    "2030-01-01", "2030-03-01", "2030-05-01", "2030-07-01", "2030-09-01", "2030-11-01",
    "2031-01-01", "2033-01-01",
  ]
}
