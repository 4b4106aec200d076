// Times and stretches of time within a recording.

// Milliseconds since the recording began.
pub type Time = Int where it >= 0

pub data Span { from: Time, to: Time } where from <= to

pub fn Span.length(self) -> Int { @to - @from }

// Spans that only touch don't overlap.
pub fn Span.overlaps(self, other: Span) -> Bool { @from < other.to and other.from < @to }

pub spec fn are_in_order(spans: [Span]) -> Bool {
  every later in 0..spans.size {
    every earlier in 0..later { spans[earlier].to <= spans[later].from }
  }
}

// Returns those that overlap `window`.
pub fn overlapping(spans: [Span], window: Span) -> [Span] {
  claim if are_in_order(spans) {
    every span in result {
      spans.has(span) and span.from < window.to and window.from < span.to
    }
  }

  claim if are_in_order(spans) {
    every span in spans {
      if span.from < window.to and window.from < span.to { result.has(span) }
    }
  }

  rest = spans[spans.partition_point(span => span.to <= window.from)..]
  rest[..rest.partition_point(span => span.from < window.to)]
}
