// The lemmas behind the claims of schedule.stet.
part of schedule

proof fn earlier_clips_have_started(queue: [Clip], turn: Int, day: Int) {
  require 0 <= turn < queue.size and every clip in queue[..turn + 1] { clip.start <= day }
  claim queue[..turn + 1].sum(it => it.length) <= queue.sum(it => asked_by(it, day))

  sum_same(queue[..turn + 1], it => it.length, it => asked_by(it, day))
  sum_join(queue[..turn + 1], queue[turn + 1..], it => asked_by(it, day))
}

proof fn clip_has_its_floors(queue: [Clip], turn: Int) {
  require 0 <= turn < queue.size

  spec first_floor = queue[..turn].sum(it => it.length)
  claim 0 <= first_floor <= jobs_of(queue).size - queue[turn].length
  claim every floor in first_floor..first_floor + queue[turn].length {
    jobs_of(queue)[floor] == queue[turn]
  }

  prove jobs_of(queue[..turn]).size == first_floor
  prove jobs_of(queue)
    == jobs_of(queue[..turn])
      + List.filled(queue[turn].length, queue[turn])
      + jobs_of(queue[turn + 1..])
}

proof fn paused_days_dont_count(clips: [Clip], from: Int, resumed: Int, until: Int) {
  require from <= resumed and every day in from..resumed { not is_working_day(clips, day) }
  decreases resumed - from
  claim working_days(clips, from, until) == working_days(clips, resumed, until)

  if from < resumed { paused_days_dont_count(clips, from + 1, resumed, until) }
}

proof fn working_days_add_up(clips: [Clip], from: Int, middle: Int, until: Int) {
  require from <= middle <= until
  decreases middle - from
  claim working_days(clips, from, until)
    == working_days(clips, from, middle) + working_days(clips, middle, until)

  if from < middle { working_days_add_up(clips, from + 1, middle, until) }
}

proof fn one_more_keeps_pace(days: [Int], done: Int, jobs: [Clip], clips: [Clip], ready: [Int]) {
  require keeps_pace(days, jobs, clips, ready) and days.size < min(jobs.size, ready.size)
  require working_days(
    clips,
    max(jobs[days.size].start, max(ready[days.size], days.last() else -1) + 1),
    done + 1,
  ) == jobs[days.size].pace
  claim keeps_pace(days + [done], jobs, clips, ready)
}
