// Where the tower goes in its picture. Its movement is drawn larger than life, and its size isn't.
import ../rules/clips { Day, last_day }
import ../rules/corrections { Lengths, minus, no_lengths }
import ../rules/forecast { Forecast, Reading }
import ../rules/schedule { Schedule }

pub const width = 400.0
pub const height = 520.0
pub const middle = 200.0
pub const ground = 484.0

const tallest_tower = 400.0
const tallest_storey = 40.0

// There's just room over the tallest tower for a roof that's cast this much too high.
const furthest_movement = 80.0

pub data Point { x: F64, y: F64 }

pub fn Point.toward(self, other: Point, share: F64) -> Point {
  Point { x: @x + (other.x - @x) * share, y: @y + (other.y - @y) * share }
}

// Points as SVG lists them.
pub fn listed(points: [Point]) -> Text {
  points.map(point => "{point.x.to_fixed(2)},{point.y.to_fixed(2)}").join(" ")
}

// `storey` and `half_width` are in the picture's units, and `scale` turns nanometres of movement
// into those.
pub data Frame { storey: F64, half_width: F64, exaggeration: Int, scale: F64 }

// The exaggeration is less than what's `wanted` if that would tangle the tower or push it out of
// view. It's the same for both towers, unless the corrected one's cast heights need it to be less.
pub fn Frame.new(forecast: Forecast, wanted: Int, is_corrected: Bool) -> Frame {
  design = forecast.plan.design
  storey = min(tallest_tower / F64(max(forecast.schedule.pours.size, 1)), tallest_storey)
  per_metre = storey * 100.0 / F64(design.storey_height.units)
  true_scale = per_metre / 1e9
  (squeeze, movement) = extremes(forecast, is_corrected)
  most_scale = min(0.8 * storey / F64(squeeze), furthest_movement / F64(movement))
  exaggeration = (most_scale / true_scale).floor().to_int_clamped(1, wanted)
  Frame {
    storey,
    half_width: (F64(design.span) * per_metre / 2.0).clamp(62.0, 100.0),
    exaggeration,
    scale: true_scale * F64(exaggeration),
  }
}

// The most that two floors ever close up, and the furthest that one gets from its place.
fn extremes(forecast: Forecast, is_corrected: Bool) -> (Int, Int) {
  // Storeys only get shorter, so the last day is the worst for sinking and closing up.
  readings = forecast.readings_on(last_day, false)
  var squeeze = 1, movement = 1
  for built_high in towers_to_fit(forecast, is_corrected) {
    var beneath = no_lengths
    for floor, reading in readings {
      offsets = minus(built_high[floor], reading.settled)
      squeeze = max(squeeze, greatest(minus(beneath, offsets)))
      movement = max(movement, greatest(minus(no_lengths, offsets)))
      beneath = offsets
    }
  }

  for heights in heights_to_fit(forecast, is_corrected) {
    movement = max(movement, greatest(heights))
  }

  for day in days_to_try(forecast.schedule) {
    for reading in forecast.readings_on(day, false) { movement = max(movement, reading.lean.abs()) }
  }

  (squeeze, movement)
}

fn greatest(lengths: Lengths) -> Int { max(lengths.west, max(lengths.core, lengths.east)) }

// How high each floor is built, in each tower that the frame has room for: as designed, as
// suggested, and if it's showing, as cast.
fn towers_to_fit(forecast: Forecast, is_corrected: Bool) -> List<List<Lengths>> {
  floors = forecast.corrections.size
  var towers: List<List<Lengths>> = [List.filled(floors, no_lengths), forecast.corrections]
  if is_corrected {
    towers.push(List.filled_by(floors, floor => forecast.built_high(floor)))
  }

  towers
}

// The heights that may put a floor further above its place than it ever sinks. A plain suggestion
// only makes up for settlement, so these are suggestions that are rounded to a step, and cast
// heights that aren't the suggested ones.
fn heights_to_fit(forecast: Forecast, is_corrected: Bool) -> List<Lengths> {
  var heights = List<Lengths>()
  if forecast.step > 1 { heights.extend(forecast.corrections) }
  if is_corrected {
    for floor in 0..forecast.plan.cast.size {
      cast = forecast.built_high(floor)
      if cast != forecast.corrections[floor] { heights.push(cast) }
    }
  }

  heights
}

// A lean comes and goes as the faces are loaded and creep. Trying every day would slow a drag, so
// these are where it turns, and the room at the picture's sides takes up what falls between them.
fn days_to_try(schedule: Schedule) -> List<Day> {
  end = schedule.end()
  var days = Set.of([last_day])
  for placed in schedule.placed.filter(it => it.floors > 0) {
    days.add(placed.from)
    days.add(placed.until)
  }

  for step in 1..=16 { days.add(end * step / 16) }
  for later in [10, 30, 100, 300, 1000, 3000] { days.add(min(end + later, last_day)) }
  days.keys().map(day => Day.of(day) else panic("the works end within the thirty years"))
}

// Where the design puts a floor. The ground is floor -1.
pub fn Frame.level(self, floor: Int) -> F64 { ground - F64(floor + 1) * @storey }

// A floor as it's drawn, from the west columns, across the core's two walls, to the east columns.
pub data Slab { west: Point, core_west: Point, core_east: Point, east: Point }

pub fn Slab.points(self) -> List<Point> { [@west, @core_west, @core_east, @east] }

// The ground, and then each floor that's been read.
pub fn Frame.slabs(self, readings: [Reading]) -> List<Slab> {
  var slabs: List<Slab> = [@slab(-1, Reading { settled: no_lengths, offsets: no_lengths, lean: 0 })]
  for floor, reading in readings { slabs.push(@slab(floor, reading)) }
  slabs
}

fn Frame.slab(self, floor: Int, reading: Reading) -> Slab {
  x = middle + F64(reading.lean) * @scale
  y = reading.offsets.map(offset => @level(floor) - F64(offset) * @scale)
  half_core = @half_width / 5.0
  Slab {
    west: Point { x: x - @half_width, y: y.west },
    core_west: Point { x: x - half_core, y: y.core },
    core_east: Point { x: x + half_core, y: y.core },
    east: Point { x: x + @half_width, y: y.east },
  }
}
