// How much higher to build each support. A crew wants multiples of its packers' thickness, and as
// few different figures as possible, so neighbouring floors share a correction for as long as the
// tolerance allows.
import ./design { BySupport, Support }
import ./limits { Limits }
import ./shaft { deepest_drop, nanometres_per_mm }

// In millimetres.
pub const tolerance_limits = Limits<Int> { low: 1, high: 25 }
pub type Tolerance = Int where tolerance_limits.low <= it <= tolerance_limits.high

// The millimetres that corrections come in multiples of.
pub type Step = Int where it is 1 | 2 | 5 | 10

pub const all_steps: List<Step> = [1, 2, 5, 10]

// One floor's length at each support, in nanometres.
pub type Lengths = BySupport<Int>

// A support can be cast nearly a metre low, and sink from there.
const lowest_offset = -deepest_drop - 1000 * nanometres_per_mm

// How far each support is above its design level.
pub type Offsets = Lengths
  where lowest_offset <= it.west <= deepest_drop
    and lowest_offset <= it.core <= deepest_drop
    and lowest_offset <= it.east <= deepest_drop

pub const no_lengths = Lengths { west: 0, core: 0, east: 0 }

pub fn minus(a: Lengths, b: Lengths) -> Lengths {
  Lengths { west: a.west - b.west, core: a.core - b.core, east: a.east - b.east }
}

pub spec fn is_within(offsets: Lengths, limit: Int) -> Bool {
  are_within(offsets.west, offsets.core, offsets.east, limit)
}

// No support is further than the limit from the design level, or from another support.
pub spec fn are_within(west: Int, core: Int, east: Int, limit: Int) -> Bool {
  every gap in [west, core, east, west - core, core - east, east - west] { gap.abs() <= limit }
}

pub spec fn is_in_steps(lengths: Lengths, step: Step) -> Bool {
  every length in [lengths.west, lengths.core, lengths.east] { length % (step * 1_000_000) == 0 }
}

// No support rises, and none sinks further than the softest tower could.
pub spec fn is_a_drop(lengths: Lengths) -> Bool {
  every length in [lengths.west, lengths.core, lengths.east] { 0 <= length <= deepest_drop }
}

// How far a floor is out of level, which is the least limit that it's within.
pub fn out_of_level(offsets: Offsets) -> Int {
  claim never panics
  claim is_within(offsets, result) and not is_within(offsets, result - 1)

  highest = max(max(offsets.west, offsets.core), max(offsets.east, 0))
  lowest = min(min(offsets.west, offsets.core), min(offsets.east, 0))
  highest - lowest
}

// A correction for each floor, given how far each will have settled.
pub fn suggest(settled: [Lengths], tolerance: Tolerance, step: Step) -> List<Lengths> {
  proved require every floor in settled { is_a_drop(floor) }
  claim never panics
  claim terminates
  claim result.size == settled.size

  // Floors that share a correction are within half the tolerance, and one that can't share is
  // within half a step.
  claim every floor in 0..settled.size {
    is_within_half(result[floor], settled[floor], max(tolerance, step))
  }

  claim every correction in result { is_in_steps(correction, step) and is_a_drop(correction) }

  var corrections = List<Lengths>()
  while corrections.size < settled.size {
    (floors, correction) = longest_run(settled[corrections.size..], tolerance, step)
    corrections.grow_by(floors, correction)
  }

  corrections
}

// The chosen step, or if that would leave a floor out of level, the largest finer one that doesn't.
pub fn fitting_step(settled: [Lengths], tolerance: Tolerance, chosen: Step) -> Step {
  proved require every floor in settled { is_a_drop(floor) }
  claim never panics
  claim terminates
  claim result <= chosen and (result <= tolerance or fits(settled, tolerance, result))
  claim every step: Step {
    if result < step <= chosen { not fits(settled, tolerance, step) }
  }

  // Rounding misses by half a step at most, so one that's within the tolerance needs no trying.
  for step in reverse all_steps {
    if step <= chosen and (step <= tolerance or fits(settled, tolerance, step)) { return step }
  }

  panic("no tolerance is finer than a step of 1")
}

// Whether the corrections in this step bring every floor within the tolerance.
pub fn fits(settled: [Lengths], tolerance: Tolerance, step: Step) -> Bool {
  proved require every floor in settled { is_a_drop(floor) }
  claim never panics
  claim terminates
  claim result == every floor, correction in suggest(settled, tolerance, step) {
    is_within(minus(correction, settled[floor]), tolerance * 1_000_000)
  }

  for floor, correction in suggest(settled, tolerance, step) {
    if out_of_level(minus(correction, settled[floor])) > tolerance * nanometres_per_mm {
      return false
    }
  }

  true
}

// Each support's correction is within half of `mm` of its settlement, so no two supports end up
// more than `mm` apart.
fn is_within_half(correction: Lengths, settled: Lengths, mm: Size) -> Bool {
  claim result == every support: Support {
    2 * (correction.at(support) - settled.at(support)).abs() <= mm * 1_000_000
  }

  allowed = mm * nanometres_per_mm / 2
  miss = minus(correction, settled)
  miss.west.abs() <= allowed and miss.core.abs() <= allowed and miss.east.abs() <= allowed
}

// How many of the first floors can share one correction, and what that is.
fn longest_run(settled: [Lengths], tolerance: Tolerance, step: Step) -> (Size, Lengths) {
  require settled.size > 0
  proved require every floor in settled { is_a_drop(floor) }
  claim never panics
  claim terminates
  claim 1 <= result.0 <= settled.size
  claim every floor in 0..result.0 {
    is_within_half(result.1, settled[floor], max(tolerance, step))
  }

  claim is_in_steps(result.1, step) and is_a_drop(result.1)
  claim if result.0 > 1 {
    every floor in 0..result.0 { is_within_half(result.1, settled[floor], tolerance) }
  }

  var floors = 1
  var best = settled[0].map(length => nearest(length, step))
  while floors < settled.size {
    run = settled[..floors + 1]
    shared = Lengths {
      west: middle(run, :west, step),
      core: middle(run, :core, step),
      east: middle(run, :east, step),
    }

    if not run.all(floor => is_within_half(shared, floor, tolerance)) { break }
    (floors, best) = (floors + 1, shared)
  }

  (floors, best)
}

// If any multiple of the step suits all these floors, this one does.
fn middle(run: [Lengths], support: Support, step: Step) -> Int {
  lengths = run.map(floor => floor.at(support))
  (some(least), some(most)) = (lengths.min(), lengths.max()) else panic("a run has a floor")
  nearest((least + most) / 2, step)
}

// Halves go up.
fn nearest(length: Int, step: Step) -> Int {
  packer = step * nanometres_per_mm
  (length + packer / 2).floor_div(packer) * packer
}

// Floors that are next to each other and have the same correction.
pub data Band { floors: Size, first_floor: Size, correction: Lengths }

// The bands run from the lowest floor to the highest, with no gap and no overlap.
pub spec fn cover(bands: [Band], floors: Int) -> Bool {
  first_floor_of(bands, 0, floors) == 0 and every at, band in bands {
    band.floors > 0
      and band.first_floor + band.floors == first_floor_of(bands, at + 1, floors) <= floors
  }
}

spec fn first_floor_of(bands: [Band], at: Int, floors: Int) -> Int {
  if 0 <= at < bands.size { bands[at].first_floor } else { floors }
}

pub fn bands(corrections: [Lengths]) -> List<Band> {
  claim never panics
  claim cover(result, corrections.size)
  claim every band in result {
    every floor in band.first_floor..band.first_floor + band.floors {
      corrections[floor] == band.correction
    }
  }

  claim every at in 1..result.size { result[at - 1].correction != result[at].correction }

  var bands = List<Band>()
  for floor, correction in corrections {
    invariant cover(bands, floor)
    invariant every band in bands {
      every it in band.first_floor..band.first_floor + band.floors {
        corrections[it] == band.correction
      }
    }

    if floor > 0 and corrections[floor - 1] == correction {
      bands[bands.size - 1].floors += 1
    } else {
      bands.push(Band { first_floor: floor, floors: 1, correction })
    }
  }

  bands
}
