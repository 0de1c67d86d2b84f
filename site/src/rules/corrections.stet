// How much higher to build each support. A crew wants whole millimetres, and as few different
// figures as possible, so neighbouring floors share a correction for as long as the tolerance
// allows.
import ./design { BySupport, Support }
import ./shaft { nanometres_per_mm }

// In millimetres.
pub type Tolerance = Int where 1 <= it <= 25, "Enter a whole number from 1 to 25."

// One floor's length at each support, in nanometres.
pub type Lengths = BySupport<Int>

pub const no_lengths = Lengths { west: 0, core: 0, east: 0 }

pub fn minus(a: Lengths, b: Lengths) -> Lengths {
  Lengths { west: a.west - b.west, core: a.core - b.core, east: a.east - b.east }
}

// `offsets` are how far a floor's supports are above its design level. None is further than the
// limit from that level, or from another support.
pub spec fn is_within(offsets: Lengths, limit: Int) -> Bool {
  (west, core, east) = (offsets.west, offsets.core, offsets.east)
  west.abs() <= limit
    and core.abs() <= limit
    and east.abs() <= limit
    and (west - core).abs() <= limit
    and (core - east).abs() <= limit
    and (east - west).abs() <= limit
}

// How far a floor is out of level, which is the least limit that it's within.
pub fn out_of_level(offsets: Lengths) -> Int {
  claim is_within(offsets, result) and not is_within(offsets, result - 1)

  highest = max(max(offsets.west, offsets.core), max(offsets.east, 0))
  lowest = min(min(offsets.west, offsets.core), min(offsets.east, 0))
  highest - lowest
}

// A correction for each floor, given how far each will have settled.
pub fn suggest(settled: [Lengths], tolerance: Tolerance) -> List<Lengths> {
  claim result.size == settled.size
  claim every floor in 0..settled.size { suits(result[floor], settled[floor], tolerance) }

  var corrections = List<Lengths>()
  while corrections.size < settled.size {
    (floors, correction) = longest_run(settled[corrections.size..], tolerance)
    corrections.grow_by(floors, correction)
  }

  corrections
}

// Each support may miss by half the tolerance, so that no two differ by more than all of it.
fn suits(correction: Lengths, settled: Lengths, tolerance: Tolerance) -> Bool {
  allowed = tolerance * nanometres_per_mm / 2
  miss = minus(correction, settled)
  miss.west.abs() <= allowed and miss.core.abs() <= allowed and miss.east.abs() <= allowed
}

// How many of the first floors can share one correction, and what that is.
fn longest_run(settled: [Lengths], tolerance: Tolerance) -> (Size, Lengths) {
  require settled.size > 0
  claim 1 <= result.0 <= settled.size
  claim every floor in 0..result.0 { suits(result.1, settled[floor], tolerance) }

  var floors = 1
  var best = settled[0].map(length => nearest_mm(length))
  while floors < settled.size {
    run = settled[..floors + 1]
    shared = Lengths {
      west: middle(run, :west),
      core: middle(run, :core),
      east: middle(run, :east),
    }

    if not run.all(floor => suits(shared, floor, tolerance)) { break }
    (floors, best) = (floors + 1, shared)
  }

  (floors, best)
}

// If any whole number of millimetres suits all these floors, this one does.
fn middle(run: [Lengths], support: Support) -> Int {
  lengths = run.map(floor => floor.at(support))
  (some(least), some(most)) = (lengths.min(), lengths.max()) else panic("a run has a floor")
  nearest_mm((least + most) / 2)
}

fn nearest_mm(length: Int) -> Int {
  (length + nanometres_per_mm / 2).floor_div(nanometres_per_mm) * nanometres_per_mm
}

// Floors that are next to each other and have the same correction.
pub data Band { floors: Size, first_floor: Size, correction: Lengths }

pub fn bands(corrections: [Lengths]) -> List<Band> {
  var bands = List<Band>()
  for floor, correction in corrections {
    if floor > 0 and corrections[floor - 1] == correction {
      bands[bands.size - 1].floors += 1
    } else {
      bands.push(Band { first_floor: floor, floors: 1, correction })
    }
  }

  bands
}
