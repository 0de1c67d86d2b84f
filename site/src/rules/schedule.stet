// Turns clips into the day on which each floor is poured and clad. No arrangement of clips is
// refused. Work that can't begin yet just waits.
import ./clips {
  Clip, Lane, Pace, is_paused, last_day, latest_start, max_floors, max_pause_days,
}

// By this day every clip has started, and every pause is over.
const all_clear = latest_start + max_pause_days
const slowest_pace: Pace = 30

// Where a clip ends up. It runs from the day `from` until just before the day `until`, and works on
// `floors` floors from `first_floor` up. The lowest floor is 0.
pub data Placed { clip: Clip, from: Int, until: Int, first_floor: Size = 0, floors: Size = 0 }

// Each list of days has one for each floor that's reached, from the lowest up.
pub type Schedule {
  pub readonly pours: List<Int>,
  pub readonly west_cladding: List<Int>,
  pub readonly east_cladding: List<Int>,
  pub readonly placed: List<Placed>,
}
  // No floor is poured before the one beneath it, or even on the same day.
  claim is_rising(@pours)
  claim @pours.size <= max_floors
  // No cladding is hung on a floor that isn't there yet.
  claim comes_after(@west_cladding, @pours) and comes_after(@east_cladding, @pours)
  // All the work is done within the thirty years that the page follows.
  claim are_before(@pours, last_day)
  claim are_before(@west_cladding, last_day) and are_before(@east_cladding, last_day)
  claim every each in @placed { 0 <= each.from <= each.until <= last_day }

pub spec fn is_rising(days: [Int]) -> Bool {
  every upper in 0..days.size {
    every lower in 0..upper { days[lower] < days[upper] }
  }
}

spec fn comes_after(days: [Int], earlier: [Int]) -> Bool {
  days.size <= earlier.size and every floor in 0..days.size { earlier[floor] < days[floor] }
}

spec fn are_before(days: [Int], end: Int) -> Bool {
  every day in days { 0 <= day < end }
}

spec fn avoids_pauses(days: [Int], clips: [Clip]) -> Bool {
  every day in days { not is_paused(clips, day) }
}

// How many floors a lane's clips ask for.
pub spec fn floors_asked(clips: [Clip], lane: Lane) -> Int {
  clips.filter(clip => clip.lane == lane).sum(clip => clip.length)
}

// On no day have more floors been done than the clips that have started by then ask for.
pub spec fn waits_for_clips(days: [Int], clips: [Clip], lane: Lane) -> Bool {
  every floor, day in days {
    floor < clips.filter(clip => clip.lane == lane).sum(clip => asked_by(clip, day))
  }
}

spec fn asked_by(clip: Clip, day: Int) -> Int {
  if clip.start <= day { clip.length } else { 0 }
}

pub fn Schedule.new(clips: [Clip]) -> Schedule {
  // Every floor that's asked for is poured, up to the limit, and is clad if it's there to clad.
  claim result.pours.size == min(floors_asked(clips, :pour), max_floors)
  claim result.west_cladding.size == min(floors_asked(clips, :west_cladding), result.pours.size)
  claim result.east_cladding.size == min(floors_asked(clips, :east_cladding), result.pours.size)

  // Nothing is poured or clad before its clip starts.
  claim waits_for_clips(result.pours, clips, :pour)
  claim waits_for_clips(result.west_cladding, clips, :west_cladding)
  claim waits_for_clips(result.east_cladding, clips, :east_cladding)

  // Nothing is poured or clad during a pause.
  claim avoids_pauses(result.pours, clips)
  claim avoids_pauses(result.west_cladding, clips) and avoids_pauses(result.east_cladding, clips)

  // Pouring waits for no other lane, so every floor is ready before the first day.
  pouring = lay_out(clips, :pour, List.filled(max_floors, -1))
  west = lay_out(clips, :west_cladding, pouring.days)
  east = lay_out(clips, :east_cladding, pouring.days)
  pauses = clips
    .filter(clip => clip.lane == :pause)
    .map(clip => Placed { clip, from: clip.start, until: clip.start + clip.length })

  Schedule {
    pours: pouring.days,
    west_cladding: west.days,
    east_cladding: east.days,
    placed: pouring.placed + west.placed + east.placed + pauses,
  }
}

// How many floors have been poured by the end of this day.
pub fn Schedule.floors_on(self, day: Int) -> Size {
  claim result <= @pours.size
  claim every floor in 0..@pours.size { (floor < result) == (@pours[floor] <= day) }

  @pours.find_where(poured => poured > day) else @pours.size
}

// The day after the last clip ends.
pub fn Schedule.end(self) -> Int {
  claim 0 <= result <= last_day

  @placed.map(placed => placed.until).max() else 0
}

data LaidOut { days: List<Int>, placed: List<Placed> }

// One crew works through a lane's clips in order, a floor at a time. It can't begin a floor until
// the day after that floor's `ready`, and it stops when those run out.
fn lay_out(clips: [Clip], lane: Lane, ready: [Int]) -> LaidOut {
  claim is_rising(result.days) and comes_after(result.days, ready)
  claim avoids_pauses(result.days, clips)
  claim result.days.size == min(floors_asked(clips, lane), ready.size)
  claim waits_for_clips(result.days, clips, lane)

  // Once there's nothing left to wait for, the crew does a floor at least every thirty days.
  spec unhindered = max(all_clear, (ready.max() else 0) + 1)
  spec end = unhindered + slowest_pace * ready.size
  claim are_before(result.days, end)
  claim every each in result.placed { 0 <= each.from <= each.until <= end }

  queue = clips.filter(clip => clip.lane == lane).sorted_by(clip => clip.start)
  var days = List<Int>(), placed = List<Placed>(), free = 0
  for turn, clip in queue {
    invariant days.size == min(queue[..turn].sum(it => it.length), ready.size)
    invariant every floor, day in days { floor < queue.sum(it => asked_by(it, day)) }
    invariant 0 <= free <= unhindered + slowest_pace * days.size and are_before(days, free)
    invariant every each in placed { 0 <= each.from <= each.until <= free }

    first_floor = days.size
    floors = min(clip.length, ready.size - first_floor)
    var from = max(free, clip.start)
    if floors > 0 {
      from = next_working_day(clips, max(from, ready[first_floor] + 1))
    }

    free = from
    for floor in first_floor..first_floor + floors {
      invariant is_rising(days) and comes_after(days, ready) and avoids_pauses(days, clips)
      invariant days.size == floor and are_before(days, free)
      invariant from <= free <= unhindered + slowest_pace * floor
      invariant every lower, day in days { lower < queue.sum(it => asked_by(it, day)) }

      done = last_working_day(clips, max(free, ready[floor] + 1), clip.pace)
      proof earlier_clips_have_started(queue, turn, done)
      days.push(done)
      free = done + 1
    }

    placed.push(Placed { clip, from, until: free, first_floor, floors })
  }

  LaidOut { days, placed }
}

proof fn earlier_clips_have_started(queue: [Clip], turn: Int, day: Int) {
  require 0 <= turn < queue.size and every clip in queue[..turn + 1] { clip.start <= day }
  claim queue[..turn + 1].sum(it => it.length) <= queue.sum(it => asked_by(it, day))

  sum_same(queue[..turn + 1], it => it.length, it => asked_by(it, day))
  sum_join(queue[..turn + 1], queue[turn + 1..], it => asked_by(it, day))
}

// The day on which a job ends, if it can begin on `from` and takes `count` working days.
fn last_working_day(clips: [Clip], from: Int, count: Pace) -> Int {
  claim from <= result < max(from, all_clear) + count and not is_paused(clips, result)

  var day = next_working_day(clips, from)
  for _ in 1..count { day = next_working_day(clips, day + 1) }
  day
}

fn next_working_day(clips: [Clip], from: Int) -> Int {
  claim from <= result <= max(from, all_clear) and not is_paused(clips, result)

  var day = from
  while is_paused(clips, day) { day += 1 }
  day
}
