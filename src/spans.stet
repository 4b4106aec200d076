// Times and stretches of time within a recording.

// Milliseconds since the recording began.
pub type Time = Int where it >= 0

pub data Span { from: Time, to: Time } where from <= to

pub fn Span.length(self) -> Int { @to - @from }

// Spans that only touch don't overlap.
pub fn Span.overlaps(self, other: Span) -> Bool { @from < other.to and other.from < @to }
