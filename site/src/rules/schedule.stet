// Turns clips into the day on which each floor is poured and clad. No arrangement of clips is
// refused. Work that can't begin yet just waits.
import ./clips {
  Clip, Lane, Pace, is_paused, is_working_day, last_day, latest_start, max_floors, max_pause_days,
  pace_limits,
}

part proofs/schedule

// By this day every clip has started, and every pause is over.
const all_clear = latest_start + max_pause_days
const slowest_pace: Pace = pace_limits.high

// Where a clip ends up. It runs from the day `from` until just before the day `until`, and works on
// `floors` floors from `first_floor` up. The lowest floor is 0.
pub data Placed { clip: Clip, from: Int, until: Int, first_floor: Size = 0, floors: Size = 0 }

// Each list of days has one for each floor that's reached, from the lowest up.
pub type Schedule {
  pub readonly pours: List<Int>,
  pub readonly west_cladding: List<Int>,
  pub readonly east_cladding: List<Int>,
  pub readonly placed: List<Placed>,
}
  // No floor is poured before the one beneath it, or even on the same day.
  claim is_rising(@pours)
  claim @pours.size <= max_floors
  // No cladding is hung on a floor that isn't there yet.
  claim comes_after(@west_cladding, @pours) and comes_after(@east_cladding, @pours)
  // All the work is done within the thirty years that the page follows.
  claim are_before(@pours, last_day)
  claim are_before(@west_cladding, last_day) and are_before(@east_cladding, last_day)
  claim every each in @placed { 0 <= each.from <= each.until <= last_day }

pub spec fn is_rising(days: [Int]) -> Bool {
  every upper in 0..days.size {
    every lower in 0..upper { days[lower] < days[upper] }
  }
}

spec fn comes_after(days: [Int], earlier: [Int]) -> Bool {
  days.size <= earlier.size and every floor in 0..days.size { earlier[floor] < days[floor] }
}

spec fn are_before(days: [Int], end: Int) -> Bool {
  every day in days { 0 <= day < end }
}

spec fn avoids_pauses(days: [Int], clips: [Clip]) -> Bool {
  every day in days { is_working_day(clips, day) }
}

// How many floors a lane's clips ask for.
pub spec fn floors_asked(clips: [Clip], lane: Lane) -> Int {
  clips.filter(clip => clip.lane == lane).sum(clip => clip.length)
}

// On no day have more floors been done than the clips that have started by then ask for.
pub spec fn waits_for_clips(days: [Int], clips: [Clip], lane: Lane) -> Bool {
  every floor, day in days {
    floor < clips.filter(clip => clip.lane == lane).sum(clip => asked_by(clip, day))
  }
}

spec fn asked_by(clip: Clip, day: Int) -> Int {
  if clip.start <= day { clip.length } else { 0 }
}

// Each floor is begun as soon as its clip has started, it's ready, and the one beneath is done.
// From then it takes just its clip's pace, in working days.
pub spec fn keeps_pace(days: [Int], jobs: [Clip], clips: [Clip], ready: [Int]) -> Bool {
  days.size <= min(jobs.size, ready.size) and every floor in 0..days.size {
    beneath = if floor == 0 { -1 } else { days[floor - 1] }
    begun = max(jobs[floor].start, max(ready[floor], beneath) + 1)
    working_days(clips, begun, days[floor] + 1) == jobs[floor].pace
  }
}

// The clip that does each floor.
pub spec fn jobs_in(clips: [Clip], lane: Lane) -> [Clip] { jobs_of(queue_for(clips, lane)) }

spec fn jobs_of(queue: [Clip]) -> [Clip] { queue.flat_map(clip => List.filled(clip.length, clip)) }

spec fn working_days(clips: [Clip], from: Int, until: Int) -> Int {
  decreases until - from

  if until <= from { return 0 }
  working_days(clips, from + 1, until) + if is_working_day(clips, from) { 1 } else { 0 }
}

pub fn Schedule.new(clips: [Clip]) -> Schedule {
  claim never panics
  claim terminates

  // Every floor that's asked for is poured, up to the limit, and is clad if it's there to clad.
  claim result.pours.size == min(floors_asked(clips, :pour), max_floors)
  claim result.west_cladding.size == min(floors_asked(clips, :west_cladding), result.pours.size)
  claim result.east_cladding.size == min(floors_asked(clips, :east_cladding), result.pours.size)

  // Nothing is poured or clad before its clip starts.
  claim waits_for_clips(result.pours, clips, :pour)
  claim waits_for_clips(result.west_cladding, clips, :west_cladding)
  claim waits_for_clips(result.east_cladding, clips, :east_cladding)

  // Nor is anything later than it has to be.
  claim keeps_pace(result.pours, jobs_in(clips, :pour), clips, List.filled(max_floors, -1))
  claim keeps_pace(result.west_cladding, jobs_in(clips, :west_cladding), clips, result.pours)
  claim keeps_pace(result.east_cladding, jobs_in(clips, :east_cladding), clips, result.pours)

  // Nothing is poured or clad during a pause.
  claim avoids_pauses(result.pours, clips)
  claim avoids_pauses(result.west_cladding, clips) and avoids_pauses(result.east_cladding, clips)

  // Pouring waits for no other lane, so every floor is ready before the first day.
  pouring = lay_out(clips, :pour, List.filled(max_floors, -1))
  west = lay_out(clips, :west_cladding, pouring.days)
  east = lay_out(clips, :east_cladding, pouring.days)
  pauses = clips
    .filter(clip => clip.lane == :pause)
    .map(clip => Placed { clip, from: clip.start, until: clip.start + clip.length })

  Schedule {
    pours: pouring.days,
    west_cladding: west.days,
    east_cladding: east.days,
    placed: pouring.placed + west.placed + east.placed + pauses,
  }
}

// How many floors have been poured by the end of this day.
pub fn Schedule.floors_on(self, day: Int) -> Size {
  claim result <= @pours.size
  claim every floor in 0..@pours.size { (floor < result) == (@pours[floor] <= day) }

  @pours.find_where(poured => poured > day) else @pours.size
}

// The day after the last clip ends.
pub fn Schedule.end(self) -> Int {
  claim 0 <= result <= last_day and every each in @placed { each.until <= result }
  claim result == 0 or any each in @placed { each.until == result }

  @placed.map(placed => placed.until).max() else 0
}

data LaidOut { days: List<Int>, placed: List<Placed> }

// One crew works through a lane's clips in order, a floor at a time. It can't begin a floor until
// the day after that floor's `ready`, and it stops when those run out.
fn lay_out(clips: [Clip], lane: Lane, ready: [Int]) -> LaidOut {
  proved require ready.size <= max_floors and every day in ready { day < last_day }
  claim never panics
  claim terminates
  claim is_rising(result.days) and comes_after(result.days, ready)
  claim avoids_pauses(result.days, clips)
  claim result.days.size == min(floors_asked(clips, lane), ready.size)
  claim waits_for_clips(result.days, clips, lane)
  claim keeps_pace(result.days, jobs_in(clips, lane), clips, ready)

  // Once there's nothing left to wait for, the crew does a floor at least every thirty days.
  spec unhindered = max(all_clear, (ready.max() else 0) + 1)
  spec end = unhindered + slowest_pace * ready.size
  claim are_before(result.days, end)
  claim every each in result.placed { 0 <= each.from <= each.until <= end }

  queue = queue_for(clips, lane)
  var days = List<Int>(), placed = List<Placed>(), free = 0
  for turn, clip in queue {
    invariant days.size == min(queue[..turn].sum(it => it.length), ready.size)
    invariant keeps_pace(days, jobs_of(queue), clips, ready)
    invariant every earlier in queue[..turn] { earlier.start <= free }
    invariant days.size == ready.size or free == (days.last() else -1) + 1

    // This is why the work ends in time: each floor adds at most the slowest pace.
    invariant 0 <= free <= unhindered + slowest_pace * days.size and are_before(days, free)

    proof clip_has_its_floors(queue, turn)

    first_floor = days.size
    floors = min(clip.length, ready.size - first_floor)
    free = max(free, clip.start)
    from = if floors == 0 {
      free
    } else {
      next_working_day(clips, max(free, ready[first_floor] + 1))
    }

    for floor in first_floor..first_floor + floors {
      invariant is_rising(days) and comes_after(days, ready) and avoids_pauses(days, clips)
      invariant days.size == floor and are_before(days, free)
      invariant clip.start <= free <= unhindered + slowest_pace * floor
      invariant if floor > first_floor or floors == 0 {
        from <= free
      } else {
        every day in max(free, ready[floor] + 1)..from { not is_working_day(clips, day) }
      }

      invariant every lower, day in days { lower < queue.sum(it => asked_by(it, day)) }
      invariant floors == 0 or free == max(clip.start, (days.last() else -1) + 1)

      done = last_working_day(clips, max(free, ready[floor] + 1), clip.pace)
      proof earlier_clips_have_started(queue, turn, done)
      days.push(done)
      free = done + 1
    }

    placed.push(Placed { clip, from, until: free, first_floor, floors })
  }

  LaidOut { days, placed }
}

fn queue_for(clips: [Clip], lane: Lane) -> List<Clip> {
  claim never panics
  claim is_permutation(result, clips.filter(clip => clip.lane == lane))
  claim every later in 0..result.size {
    every earlier in 0..later {
      (first, second) = (result[earlier], result[later])
      first.turn < second.turn or first.turn == second.turn and first.start <= second.start
    }
  }

  clips.filter(clip => clip.lane == lane).sorted_by(clip => (clip.turn, clip.start))
}

// The day on which a job ends, if it can begin on `from` and takes `count` working days.
fn last_working_day(clips: [Clip], from: Int, count: Pace) -> Int {
  proved require from <= 2 * last_day
  claim never panics
  claim terminates
  claim from <= result < max(from, all_clear) + count and is_working_day(clips, result)
  claim working_days(clips, from, result + 1) == count

  var day = next_working_day(clips, from)
  for worked in 1..count {
    invariant day >= from and working_days(clips, from, day + 1) == worked

    day = next_working_day(clips, day + 1)
  }

  day
}

fn next_working_day(clips: [Clip], from: Int) -> Int {
  claim never panics
  claim terminates
  claim from <= result <= max(from, all_clear) and is_working_day(clips, result)
  claim every day in from..result { not is_working_day(clips, day) }

  var day = from
  while is_paused(clips, day) {
    decreases all_clear - day

    day += 1
  }

  day
}
