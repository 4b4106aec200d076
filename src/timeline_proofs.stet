// Why adding a sample keeps a Timeline's claims true.
part of timeline

spec fn plus(samples: Samples, sample: Sample) -> Samples {
  Samples { ..samples, all: samples.all + [sample] }
}

spec fn last_time(samples: Samples) -> Int { samples.all.last()?.at else -1 }

spec fn are_in_order(samples: Samples) -> Bool {
  every later in 0..samples.all.size {
    every earlier in 0..later { samples.all[earlier].at < samples.all[later].at }
  }
}

spec fn is_last_due(due: Int, samples: Samples) -> Bool {
  samples.is_unbroken(samples.all.size - 1) and due == samples.due(samples.all.size - 1)
}

// The position of the first sample of the wait that the thread is in at `index`.
spec fn wait_start(samples: Samples, thread: Int, index: Int) -> Int {
  decreases index
  claim result <= index and (index < 0 or result >= 0)

  if samples.is_unbroken(index) and samples.all[index - 1].waiting.has(thread) {
    wait_start(samples, thread, index - 1)
  } else {
    index
  }
}

// When the thread's wait began, if it's waiting at the last sample.
spec fn wait_began(samples: Samples, thread: Int) -> Int? {
  last = samples.all.last() else return none
  if not last.waiting.has(thread) { return none }
  samples.all[wait_start(samples, thread, samples.all.size - 1)].at
}

spec fn tracks_waits(waiting_since: Map<Int, Time>, samples: Samples) -> Bool {
  every thread: Int { waiting_since.get(thread) == wait_began(samples, thread) }
}

spec fn is_oldest(oldest: Int?, waiting_since: Map<Int, Time>) -> Bool {
  match oldest {
    none => waiting_since.is_empty()
    some(time) => (any _, since in waiting_since { since == time })
      and every _, since in waiting_since { time <= since }
  }
}

spec fn is_behind(stall: Stall, waiting_since: Map<Int, Time>, samples: Samples) -> Bool {
  stall.to <= last_time(samples) and every _, since in waiting_since { stall.from <= since }
}

// The last stall has been lengthened to take in this wait, or else a new one has been added for it.
spec fn is_marked(before: [Stall], after: [Stall], from: Int, to: Int) -> Bool {
  last = after.last() else return false
  last.to == to
    and if before.last() is some(stall) and from <= stall.to {
      last.from == stall.from and after[..after.size - 1] == before[..before.size - 1]
    } else {
      last.from == from and after[..after.size - 1] == before
    }
}

proof fn adding_keeps_the_past(samples: Samples, sample: Sample) {
  claim every time: Int {
    if samples.was_working_at(time) { plus(samples, sample).was_working_at(time) }
  }
}

proof fn adding_keeps_past_waits(samples: Samples, sample: Sample) {
  claim every time: Int {
    if samples.was_stalled_at(time) { plus(samples, sample).was_stalled_at(time) }
  }

  claim every wait: Wait {
    if wait.last < samples.all.size {
      plus(samples, sample).shows_stall(wait) == samples.shows_stall(wait)
    }
  }
}

proof fn wait_is_shown(samples: Samples, thread: Int, last: Int) {
  require 0 <= last < samples.all.size, samples.all[last].waiting.has(thread)
  decreases last
  claim samples.shows(Wait { thread, first: wait_start(samples, thread, last), last })

  if samples.is_unbroken(last) and samples.all[last - 1].waiting.has(thread) {
    wait_is_shown(samples, thread, last - 1)
  }
}

proof fn no_wait_starts_sooner(samples: Samples, wait: Wait) {
  require samples.shows(wait)
  decreases wait.last
  claim wait_start(samples, wait.thread, wait.last) <= wait.first

  if wait.first < wait.last {
    no_wait_starts_sooner(samples, Wait { ..wait, last: wait.last - 1 })
  }
}

proof fn no_wait_is_work(waiting_since: Map<Int, Time>, samples: Samples) {
  require tracks_waits(waiting_since, samples), waiting_since.is_empty(), samples.all.size > 0
  claim samples.was_working_at(last_time(samples))
}

proof fn a_turn_is_work(waiting_since: Map<Int, Time>, samples: Samples, sample: Sample, due: Int) {
  require tracks_waits(waiting_since, samples), are_in_order(samples), is_last_due(due, samples)
  require sample.at - last_time(samples) <= samples.thresholds.max_gap
  require every thread, since in waiting_since {
    since == last_time(samples) and not sample.waiting.has(thread)
  }

  claim plus(samples, sample).was_working_at(due)
}

proof fn stalls_stay_exact(
  before: [Stall],
  after: [Stall],
  waiting_since: Map<Int, Time>,
  oldest: Int?,
  samples: Samples,
  sample: Sample,
) {
  require has_every_long_wait(before, samples), every stall in before { is_real(stall, samples) }
  require are_in_order(plus(samples, sample)), tracks_waits(waiting_since, plus(samples, sample))
  require every stall in before { is_behind(stall, waiting_since, plus(samples, sample)) }
  require is_oldest(oldest, waiting_since)
  require if oldest is some(since) and sample.at - since >= samples.thresholds.min_stall {
    is_marked(before, after, since, sample.at)
  } else {
    after == before
  }

  claim has_every_long_wait(after, plus(samples, sample))
  claim every stall in after { is_real(stall, plus(samples, sample)) }

  now = plus(samples, sample)
  last = samples.all.size
  adding_keeps_past_waits(samples, sample)

  // A long wait that ends at the new sample is inside the last stall.
  prove every wait: Wait {
    if now.shows_stall(wait) and wait.last == last {
      after.size > 0
        and after[after.size - 1].from <= now.all[wait.first].at
        and after[after.size - 1].to == sample.at
    }
  } by {
    no_wait_starts_sooner(now, wait)
  }

  // What was added to the stalls is one thread's long wait.
  prove every thread, since in waiting_since {
    if sample.at - since >= samples.thresholds.min_stall {
      every time in since..sample.at { now.was_stalled_at(time) }
    }
  } by {
    wait_is_shown(now, thread, last)
  }
}
