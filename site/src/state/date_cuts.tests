const first = Date { year: 2030, month: 1, day: 3 }

// Whether a date is taken as cut, when this key has just made it from `first`.
fn is_cut_by(key: Str, made: Date) -> Bool {
  var cuts = Cuts()
  cuts.key_down(key, first)
  cuts.notice(made)
  cuts.key_up()
  cuts.are_in(made)
}

test "a month of 12 or a day of 31 is cut just if another digit made it" {
  (december, last) = (Date { ..first, month: 12 }, Date { ..first, day: 31 })
  expect is_cut_by("5", december) and is_cut_by("2", last)
  expect not is_cut_by("2", december) and not is_cut_by("1", last)
  expect not is_cut_by("ArrowDown", december)
}
