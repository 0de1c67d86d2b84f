// The lemmas behind the claims of schedule.stet.
part of schedule

// On a day when a clip and all those ahead of it have started, all their floors have been asked
// for.
proof fn earlier_clips_have_started(queue: [Clip], turn: Int, day: Int) {
  require 0 <= turn < queue.size and every clip in queue[..turn + 1] { clip.start <= day }
  claim queue[..turn + 1].sum(it => it.length) <= queue.sum(it => asked_by(it, day))
}

// A clip's floors follow those of the clips ahead of it.
proof fn clip_has_its_floors(queue: [Clip], turn: Int) {
  require 0 <= turn < queue.size

  spec first_floor = queue[..turn].sum(it => it.length)
  claim 0 <= first_floor <= jobs_of(queue).size - queue[turn].length
  claim every floor in first_floor..first_floor + queue[turn].length {
    jobs_of(queue)[floor] == queue[turn]
  }

  prove jobs_of(queue[..turn]).size == first_floor
  prove jobs_of(queue)
    == jobs_of(queue[..turn])
      + List.filled(queue[turn].length, queue[turn])
      + jobs_of(queue[turn + 1..])
}
