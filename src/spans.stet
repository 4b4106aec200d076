// Times and stretches of time within a recording.

// Milliseconds since the recording began.
pub type Time = Int where it >= 0

pub data Span { from: Time, to: Time } where from <= to

pub fn Span.length(self) -> Int { @to - @from }

// Spans that only touch don't overlap.
pub fn Span.overlaps(self, other: Span) -> Bool { @from < other.to and other.from < @to }

// Returns those that overlap `window`, of spans that are in order and don't overlap each other.
pub fn overlapping(spans: [Span], window: Span) -> [Span] {
  rest = spans[spans.partition_point(span => span.to <= window.from)..]
  rest[..rest.partition_point(span => span.from < window.to)]
}
