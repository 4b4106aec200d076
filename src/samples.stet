// What a program's samples show, as README.md and NOTES.md word it. Only claims use these.
import ./spans { Time }
import ./timeline { Thresholds }

// `waiting` has the threads that were in an uninterruptible wait.
pub data Sample { at: Time, waiting: List<Int> }

pub spec data Samples { all: List<Sample>, thresholds: Thresholds }

// A thread, and the positions of two samples.
pub spec data Wait { thread: Int, first: Int, last: Int }

// No gap comes between this sample and the one before it.
pub spec fn Samples.is_unbroken(self, index: Int) -> Bool {
  0 < index < @all.size and @all[index].at - @all[index - 1].at <= @thresholds.max_gap
}

// The thread is waiting at both samples and at all those between, and there's no gap.
pub spec fn Samples.shows(self, wait: Wait) -> Bool {
  0 <= wait.first <= wait.last < @all.size and every index in wait.first..=wait.last {
    @all[index].waiting.has(wait.thread) and (index == wait.first or @is_unbroken(index))
  }
}

pub spec fn Samples.shows_stall(self, wait: Wait) -> Bool {
  @shows(wait) and @all[wait.last].at - @all[wait.first].at >= @thresholds.min_stall
}

pub spec fn Samples.was_stalled_at(self, time: Int) -> Bool {
  any wait: Wait {
    @shows_stall(wait) and @all[wait.first].at <= time < @all[wait.last].at
  }
}

// The samples on either side show that each wait in this one was short.
pub spec fn Samples.shows_turn(self, index: Int) -> Bool {
  @is_unbroken(index) and @is_unbroken(index + 1) and every thread in @all[index].waiting {
    not @all[index - 1].waiting.has(thread) and not @all[index + 1].waiting.has(thread)
  }
}

// A reading begins no sooner than the first tick after the sample before it.
pub spec fn Samples.due(self, index: Int) -> Int {
  if not 0 < index < @all.size { return 0 }
  tick = (@all[index - 1].at / @thresholds.period + 1) * @thresholds.period
  min(tick, @all[index].at)
}

pub spec fn Samples.was_working_at(self, time: Int) -> Bool {
  any index in 0..@all.size {
    (@all[index].waiting.is_empty() and time == @all[index].at)
      or (@shows_turn(index) and time == @due(index))
  }
}
