// Why adding a sample keeps a Timeline's claims true.
part of timeline

spec fn plus(samples: Samples, sample: Sample) -> Samples {
  Samples { ..samples, all: samples.all + [sample] }
}

spec fn last_time(samples: Samples) -> Int { samples.all.last()?.at else -1 }

spec fn are_in_order(samples: Samples) -> Bool {
  every later in 0..samples.all.size {
    every earlier in 0..later { samples.all[earlier].at < samples.all[later].at }
  }
}

spec fn is_last_due(due: Int, samples: Samples) -> Bool {
  samples.is_unbroken(samples.all.size - 1) and due == samples.due(samples.all.size - 1)
}

// The position of the first sample of the wait that the thread is in at `index`.
spec fn wait_start(samples: Samples, thread: Int, index: Int) -> Int {
  decreases index
  claim result <= index and (index < 0 or result >= 0)

  if samples.is_unbroken(index) and samples.all[index - 1].waiting.has(thread) {
    wait_start(samples, thread, index - 1)
  } else {
    index
  }
}

// When the thread's wait began, if it's waiting at the last sample.
spec fn wait_began(samples: Samples, thread: Int) -> Int? {
  last = samples.all.last() else return none
  if not last.waiting.has(thread) { return none }
  samples.all[wait_start(samples, thread, samples.all.size - 1)].at
}

spec fn tracks_waits(waiting_since: Map<Int, Time>, samples: Samples) -> Bool {
  every thread: Int { waiting_since.get(thread) == wait_began(samples, thread) }
}

spec fn is_oldest(oldest: Int?, waiting_since: Map<Int, Time>) -> Bool {
  match oldest {
    none => waiting_since.is_empty()
    some(time) => (any _, since in waiting_since { since == time })
      and every _, since in waiting_since { time <= since }
  }
}

spec fn is_behind(stall: Stall, waiting_since: Map<Int, Time>, samples: Samples) -> Bool {
  stall.to <= last_time(samples) and every _, since in waiting_since { stall.from <= since }
}

// The last stall has been lengthened to take in this wait, or else a new one has been added for it.
spec fn is_marked(before: [Stall], after: [Stall], from: Int, to: Int) -> Bool {
  last = after.last() else return false
  last.to == to
    and if before.last() is some(stall) and from <= stall.to {
      last.from == stall.from and after[..after.size - 1] == before[..before.size - 1]
    } else {
      last.from == from and after[..after.size - 1] == before
    }
}

proof fn adding_keeps_the_past(samples: Samples, sample: Sample) {
  claim every time: Int {
    if samples.was_working_at(time) { plus(samples, sample).was_working_at(time) }
  }
}

proof fn adding_keeps_past_waits(samples: Samples, sample: Sample) {
  claim every time: Int {
    if samples.was_stalled_at(time) { plus(samples, sample).was_stalled_at(time) }
  }

  claim every wait: Wait {
    if wait.last < samples.all.size {
      plus(samples, sample).shows_stall(wait) == samples.shows_stall(wait)
    }
  }
}

proof fn adding_keeps_starts(samples: Samples, sample: Sample, thread: Int, index: Int) {
  require index < samples.all.size
  decreases index
  claim wait_start(plus(samples, sample), thread, index) == wait_start(samples, thread, index)

  if index > 0 { adding_keeps_starts(samples, sample, thread, index - 1) }
}

proof fn wait_is_shown(samples: Samples, thread: Int, last: Int) {
  require 0 <= last < samples.all.size, samples.all[last].waiting.has(thread)
  decreases last
  claim samples.shows(Wait { thread, first: wait_start(samples, thread, last), last })

  if samples.is_unbroken(last) and samples.all[last - 1].waiting.has(thread) {
    wait_is_shown(samples, thread, last - 1)
  }
}

proof fn no_wait_starts_sooner(samples: Samples, wait: Wait) {
  require samples.shows(wait)
  decreases wait.last
  claim wait_start(samples, wait.thread, wait.last) <= wait.first

  if wait.first < wait.last {
    no_wait_starts_sooner(samples, Wait { ..wait, last: wait.last - 1 })
  }
}

proof fn no_wait_is_work(waiting_since: Map<Int, Time>, samples: Samples) {
  require tracks_waits(waiting_since, samples), waiting_since.is_empty(), samples.all.size > 0
  claim samples.was_working_at(last_time(samples))

  if samples.all[samples.all.size - 1].waiting.first() is some(thread) {
    prove waiting_since.get(thread) == wait_began(samples, thread)
  }
}

proof fn a_turn_is_work(waiting_since: Map<Int, Time>, samples: Samples, sample: Sample, due: Int) {
  require tracks_waits(waiting_since, samples), are_in_order(samples), is_last_due(due, samples)
  require sample.at - last_time(samples) <= samples.thresholds.max_gap
  require every thread, since in waiting_since {
    since == last_time(samples) and not sample.waiting.has(thread)
  }

  claim plus(samples, sample).was_working_at(due)

  last = samples.all.size - 1
  prove every thread in samples.all[last].waiting {
    not samples.all[last - 1].waiting.has(thread) and not sample.waiting.has(thread)
  } by {
    prove waiting_since.get(thread) == wait_began(samples, thread)
    prove wait_start(samples, thread, last) == last
  }

  prove plus(samples, sample).shows_turn(last)
  prove plus(samples, sample).due(last) == due
}

proof fn waits_stay_tracked(
  before: Map<Int, Time>,
  after: Map<Int, Time>,
  samples: Samples,
  sample: Sample,
) {
  require tracks_waits(before, samples), last_time(samples) < sample.at
  require every thread: Int {
    after.has(thread) == sample.waiting.has(thread)
      and if after.get(thread) is some(since) {
        since
          == if plus(samples, sample).is_unbroken(samples.all.size)
              and before.get(thread) is some(time) {
                time
              } else {
                sample.at
              }
      }
  }

  claim tracks_waits(after, plus(samples, sample))

  prove every thread: Int {
    after.get(thread) == wait_began(plus(samples, sample), thread)
  } by {
    adding_keeps_starts(samples, sample, thread, samples.all.size - 1)
    prove before.get(thread) == wait_began(samples, thread)
  }
}

proof fn stalls_stay_exact(
  before: [Stall],
  after: [Stall],
  waiting_since: Map<Int, Time>,
  oldest: Int?,
  samples: Samples,
  sample: Sample,
) {
  require has_every_long_wait(before, samples), every stall in before { is_real(stall, samples) }
  require are_in_order(plus(samples, sample)), tracks_waits(waiting_since, plus(samples, sample))
  require every stall in before { is_behind(stall, waiting_since, plus(samples, sample)) }
  require is_oldest(oldest, waiting_since)
  require if oldest is some(since) and sample.at - since >= samples.thresholds.min_stall {
    is_marked(before, after, since, sample.at)
  } else {
    after == before
  }

  claim has_every_long_wait(after, plus(samples, sample))
  claim every stall in after { is_real(stall, plus(samples, sample)) }

  now = plus(samples, sample)
  last = samples.all.size
  adding_keeps_past_waits(samples, sample)
  prove every stall in before {
    any longer in after { longer.from <= stall.from and stall.to <= longer.to }
  }

  prove every wait: Wait {
    if now.shows_stall(wait) and wait.last == last {
      after.size > 0
        and after[after.size - 1].from <= now.all[wait.first].at
        and after[after.size - 1].to == sample.at
    }
  } by {
    no_wait_starts_sooner(now, wait)
    prove waiting_since.get(wait.thread) == wait_began(now, wait.thread)
  }

  prove every thread, since in waiting_since {
    if sample.at - since >= samples.thresholds.min_stall {
      every time in since..sample.at { now.was_stalled_at(time) }
    }
  } by {
    prove waiting_since.get(thread) == wait_began(now, thread)
    wait_is_shown(now, thread, last)
    prove now.shows_stall(Wait { thread, first: wait_start(now, thread, last), last })
  }
}
