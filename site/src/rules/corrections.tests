fn mm(west: F64, core: F64 = 0.0, east: F64 = 0.0) -> Lengths {
  BySupport { west, core, east }.map(length => (length * 1e6).round().to_int_clamped())
}

expect out_of_level(mm(-3.0, core: -5.0, east: -4.0)) == 5_000_000
expect out_of_level(mm(2.0, core: -1.0)) == 3_000_000
expect suggest([], 5) == [] and bands([]) == []

test "the tightest tolerance rounds each settlement to the nearest millimetre" {
  expect suggest([mm(1.4, core: 0.6, east: 7.5), mm(2.6)], 1)
    == [mm(1.0, core: 1.0, east: 8.0), mm(3.0)]
}

test "floors share a correction until one of their supports would miss" {
  settled = [mm(1.0), mm(3.0), mm(5.0), mm(6.0), mm(7.0, east: 9.0)]
  expect bands(suggest(settled, 4)) == [
    Band { first_floor: 0, floors: 3, correction: mm(3.0) },
    Band { first_floor: 3, floors: 1, correction: mm(6.0) },
    Band { first_floor: 4, floors: 1, correction: mm(7.0, east: 9.0) },
  ]
}

// Generated steps, in tenths of a millimetre, make floors that are close enough to share.
fn settlements(steps: [(u8, u8, u8)]) -> List<Lengths> {
  steps.map(((west, core, east)) => BySupport { west, core, east }.map(step => Int(step) * 100_000))
}

test "the bands spell out the corrections, which are whole millimetres" (
  steps: List<(u8, u8, u8)>,
  tolerance: Tolerance,
) {
  corrections = suggest(settlements(steps), tolerance)
  var spelled = List<Lengths>()
  for band in bands(corrections) {
    expect band.first_floor == spelled.size
    expect Support.all.all(support => band.correction.at(support) % nanometres_per_mm == 0)
    spelled.grow_by(band.floors, band.correction)
  }

  expect spelled == corrections
}

test "no correction would let a band take in the next floor" (
  steps: List<(u8, u8, u8)>,
  tolerance: Tolerance,
) {
  settled = settlements(steps)
  for band in bands(suggest(settled, tolerance)) {
    end = band.first_floor + band.floors
    if end == settled.size { break }
    longer = settled[band.first_floor..end + 1]
    expect not Support.all.all(support => can_share(longer.map(it => it.at(support)), tolerance))
  }
}

fn can_share(lengths: [Int], tolerance: Tolerance) -> Bool {
  for whole in 0..=26 {
    if lengths.all(length => (whole * 1_000_000 - length).abs() <= tolerance * 500_000) {
      return true
    }
  }

  false
}
