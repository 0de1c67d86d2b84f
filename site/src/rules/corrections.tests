fn mm(west: F64, core: F64 = 0.0, east: F64 = 0.0) -> Lengths {
  BySupport { west, core, east }.map(length => (length * 1e6).round().to_int_clamped())
}

expect out_of_level(mm(-3.0, core: -5.0, east: -4.0)) == 5_000_000
expect out_of_level(mm(2.0, core: -1.0)) == 3_000_000
expect suggest([], 5, 1) == [] and bands([]) == []

test "the tightest tolerance rounds each settlement to the nearest millimetre" {
  expect suggest([mm(1.4, core: 0.6, east: 7.5), mm(2.6)], 1, 1)
    == [mm(1.0, core: 1.0, east: 8.0), mm(3.0)]
}

test "floors share a correction until one of their supports would miss" {
  settled = [mm(1.0), mm(3.0), mm(5.0), mm(6.0), mm(7.0, east: 9.0)]
  expect bands(suggest(settled, 4, 1)) == [
    Band { first_floor: 0, floors: 3, correction: mm(3.0) },
    Band { first_floor: 3, floors: 1, correction: mm(6.0) },
    Band { first_floor: 4, floors: 1, correction: mm(7.0, east: 9.0) },
  ]
}

// Generated settlements, in tenths of a millimetre, make floors that are close enough to share.
fn settlements(tenths: [(u8, u8, u8)]) -> List<Lengths> {
  tenths.map(((west, core, east)) => BySupport { west, core, east }.map(it => Int(it) * 100_000))
}

test "the bands spell out the corrections, which are multiples of the step" (
  tenths: List<(u8, u8, u8)>,
  tolerance: Tolerance,
  step: Step,
) {
  corrections = suggest(settlements(tenths), tolerance, step)
  var spelled = List<Lengths>()
  for band in bands(corrections) {
    expect band.first_floor == spelled.size
    expect Support.all.all(support => band.correction.at(support) % (step * nanometres_per_mm) == 0)
    spelled.grow_by(band.floors, band.correction)
  }

  expect spelled == corrections
}

test "no correction would let a band take in the next floor" (
  tenths: List<(u8, u8, u8)>,
  tolerance: Tolerance,
  step: Step,
) {
  settled = settlements(tenths)
  for band in bands(suggest(settled, tolerance, step)) {
    end = band.first_floor + band.floors
    if end == settled.size { break }
    longer = settled[band.first_floor..end + 1]
    expect not Support.all.all(
      support => can_share(longer.map(it => it.at(support)), tolerance, step)
    )
  }
}

fn can_share(lengths: [Int], tolerance: Tolerance, step: Step) -> Bool {
  for whole in 0..=30 by step {
    if lengths.all(length => (whole * 1_000_000 - length).abs() <= tolerance * 500_000) {
      return true
    }
  }

  false
}

test "a half goes up, and anything less goes down" {
  expect suggest([mm(2.5, core: 2.499_999, east: 7.5)], 5, 5) == [mm(5.0, east: 10.0)]

  // These floors' middles are 5 mm, and half a nanometre less.
  expect suggest([mm(4.0, core: 4.0), mm(6.0, core: 5.999_999)], 12, 10) == [mm(10.0), mm(10.0)]
}

test "a step over the tolerance is kept just if it levels every floor" {
  expect fitting_step([mm(8.0, core: 3.0, east: 12.0)], 5, 10) == 10
  expect fitting_step([mm(8.0, core: 3.000_001, east: 12.0)], 5, 10) == 5
  expect fitting_step([mm(0.0), mm(8.0, core: 3.0, east: 12.0)], 3, 10) == 2
  expect fitting_step([mm(1.0, core: 0.5)], 1, 10) == 10
  expect fitting_step([mm(2.4, core: 2.6)], 3, 10) == 10
  expect fitting_step([mm(2.4, core: 2.6)], 3, 5) == 2
  expect fitting_step([], 1, 10) == 10
}

// This model follows the README's words. It tries every run from the longest down, and every
// multiple of the step.
fn slowly_suggested(settled: [Lengths], tolerance: Int, step: Int) -> List<Lengths> {
  for floors in reverse 1..=settled.size {
    run = settled[..floors]
    figures = BySupport { west: Support.west, core: Support.core, east: Support.east }.map(
      support => {
        lengths = run.map(floor => floor.at(support)).sorted()
        multiples = List.filled_by(31, count => count * step * 1_000_000)
        multiples.sorted_by(it => ((2 * it - lengths[0] - lengths[floors - 1]).abs(), -it))[0]
      }
    )

    is_shared = run.all(
      floor => Support.all.all(
        support => (figures.at(support) - floor.at(support)).abs() <= tolerance * 500_000
      )
    )

    if is_shared or floors == 1 {
      return List.filled(floors, figures) + slowly_suggested(settled[floors..], tolerance, step)
    }
  }

  []
}

fn is_slowly_level(settled: [Lengths], tolerance: Int, step: Int) -> Bool {
  for floor, built in slowly_suggested(settled, tolerance, step) {
    heights = Support.all.map(support => built.at(support) - settled[floor].at(support)) + [0]
    if heights.any(high => heights.any(low => high - low > tolerance * 1_000_000)) { return false }
  }

  true
}

test "the step and the corrections agree with a slow model" (
  tenths: [(u8, u8, u8); 6],
  tolerance: Tolerance,
) {
  (settled, chosen) = (settlements(tenths), each(all_steps))
  expect suggest(settled, tolerance, chosen) == slowly_suggested(settled, tolerance, chosen)
  expect [10, 5, 2, 1].first_where(
    step => step <= chosen and is_slowly_level(settled, tolerance, step)
  ) == fitting_step(settled, tolerance, chosen)
}
