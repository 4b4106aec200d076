// Folds one program's samples into stalls and stretches of work, so that a quiet day takes no more
// memory than a quiet second.
import ./episodes { Stall }
import ./spans { Span, Time }
import ./work { Work }

pub type Milliseconds = Int where it >= 1

pub data Thresholds {
  // A shorter wait is ordinary input or output.
  min_stall: Milliseconds,
  // A reading is due at each multiple of this.
  period: Milliseconds,
  // Nothing is assumed about the time between samples that are further apart than this.
  max_gap: Milliseconds,
}

// Samples of work that are this close have no room between them for an episode, or else none was
// missed, with half a period to spare for a late wake-up.
fn Thresholds.max_unseen(self) -> Int { max(@min_stall, @period * 3 / 2) }

pub type Timeline {
  pid: Int,
  thresholds: Thresholds,
  pub readonly stalls: List<Stall> = [],
  pub readonly last_sample: Time? = none,
  // The time that the samples account for, which leaves out the gaps.
  pub readonly sampled: Int = 0,
  pub readonly work: Work,
  waiting_since: Map<Int, Time> = Map(),
  // The earliest that the last reading can have begun. It's none if a gap came before it.
  last_due: Time? = none,
}

pub fn Timeline.new(pid: Int, thresholds: Thresholds) -> Timeline {
  Timeline { pid, thresholds, work: Work.new(thresholds.max_gap, thresholds.max_unseen()) }
}

// `waiting` has the threads that were in an uninterruptible wait.
pub fn Timeline.add_sample(edit self, at: Time, waiting: [Int]) {
  require at > (@last_sample else -1)

  if @last_sample is some(last) and at - last <= @thresholds.max_gap {
    @sampled += at - last

    // A wait that follows a gap may have lasted all through it. One that's seen by a slow reading
    // is dated from the end of that, which would be too late for work.
    if @last_due is some(due) and @have_taken_turns(last, waiting) { @work.add(due) }
    @waiting_since.retain((thread, _) => waiting.has(thread))
    @last_due = min((last / @thresholds.period + 1) * @thresholds.period, at)
  } else {
    @waiting_since.clear()
    @last_due = none
  }

  @last_sample = at
  for thread in waiting { _ = @waiting_since.get_or_insert(thread, at) }
  match @waiting_since.values().min() {
    none => @work.add(at)
    some(since) => if at - since >= @thresholds.min_stall { @mark_stalled(since, at) }
  }
}

// A busy database always has some thread waiting. It's working so long as the threads change.
fn Timeline.have_taken_turns(self, last: Time, waiting: [Int]) -> Bool {
  not waiting.is_empty()
    and not @waiting_since.is_empty()
    and @waiting_since.all((thread, since) => since == last and not waiting.has(thread))
}

fn Timeline.mark_stalled(edit self, from: Time, to: Time) {
  if edit @stalls.last() is some(stall) and from <= stall.to {
    stall.to = to
  } else {
    @stalls.push(Stall { pid: @pid, from, to, last_working: @work.latest() })
  }
}

// Whether it was seen working for most of the span, with too little left over to hide a stall.
pub fn Timeline.kept_working(self, span: Span) -> Bool {
  claim if result { @work.was_seen_during(span) }

  @work.fills(span, @thresholds.min_stall)
}
