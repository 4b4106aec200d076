// Folds one program's samples into stalls and stretches of work, so that a quiet day takes no more
// memory than a quiet second.
import ./episodes { Stall }
import ./spans { Span, Time }

pub type Milliseconds = Int where it >= 1

pub data Thresholds {
  // A shorter wait is ordinary input or output.
  min_stall: Milliseconds,
  // Nothing is assumed about the time between samples that are further apart than this.
  max_gap: Milliseconds,
}

// A run of samples that all showed an uninterruptible wait.
data Wait { from: Time, is_stall: Bool = false }

pub type Timeline {
  pid: Int,
  thresholds: Thresholds,
  pub readonly stalls: List<Stall> = [],
  pub readonly last_sample: Time? = none,
  // The time that the samples account for, which leaves out the gaps.
  pub readonly sampled: Int = 0,
  working: List<Span> = [],
  wait: Wait? = none,
}

pub fn Timeline.new(pid: Int, thresholds: Thresholds) -> Timeline { Timeline { pid, thresholds } }

pub fn Timeline.add_working(edit self, at: Time) {
  require at > (@last_sample else -1)

  @advance(at)
  @wait = none
  if edit @working.last() is some(stretch) and at - stretch.to <= @thresholds.max_gap {
    stretch.to = at
  } else {
    @working.push(Span { from: at, to: at })
  }
}

pub fn Timeline.add_waiting(edit self, at: Time) {
  require at > (@last_sample else -1)

  @advance(at)
  var wait = @wait else Wait { from: at }
  if wait.is_stall {
    @stalls[@stalls.size - 1].to = at
  } else if at - wait.from >= @thresholds.min_stall {
    @stalls.push(Stall { pid: @pid, from: wait.from, to: at, last_working: @working.last()?.to })
    wait.is_stall = true
  }

  @wait = wait
}

fn Timeline.advance(edit self, at: Time) {
  if @last_sample is some(last) and at - last <= @thresholds.max_gap {
    @sampled += at - last
  } else {
    @wait = none
  }

  @last_sample = at
}

// Whether it was seen working for most of the span, with too little left over to hide a stall.
pub fn Timeline.kept_working(self, span: Span) -> Bool {
  seen = spans.overlapping(@working, span)
    .sum(stretch => min(stretch.to, span.to) - max(stretch.from, span.from))
  span.length() - seen < min(seen, @thresholds.min_stall)
}
