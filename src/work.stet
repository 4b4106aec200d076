// Folds the times at which one program was seen working into stretches of work.
import ./spans { Span, Time, are_in_order }

pub type Work {
  // Rule 8: work is only taken to go on between two sightings that are this close.
  pub readonly max_work_gap: Int,
  pub readonly seen: ProofOnly<List<Time>> = proof_only([]),
  stretches: List<Span> = [],
}
  claim are_in_order(@stretches)
  claim every stretch in @stretches { @seen.has(stretch.from) and @seen.has(stretch.to) }
  claim every stretch in @stretches { is_unbroken(stretch, @seen, @max_work_gap) }

spec fn is_between_close(seen: [Time], time: Int, limit: Int) -> Bool {
  any before in seen {
    any after in seen { before <= time < after and after - before <= limit }
  }
}

spec fn is_unbroken(stretch: Span, seen: [Time], limit: Int) -> Bool {
  every time in stretch.from..stretch.to { is_between_close(seen, time, limit) }
}

// How much of the time from `from` until `to` is between sightings that are at most `limit` apart.
pub spec fn time_worked(seen: [Time], from: Int, to: Int, limit: Int) -> Int {
  range_list(from, to).count(time => is_between_close(seen, time, limit))
}

// No unbroken `length` of the time from `from` until `to` is without work.
pub spec fn has_no_break(seen: [Time], from: Int, to: Int, limit: Int, length: Int) -> Bool {
  every start in from..=to - length {
    any time in start..start + length { is_between_close(seen, time, limit) }
  }
}

pub fn Work.new(max_work_gap: Int) -> Work { Work { max_work_gap } }

pub fn Work.latest(self) -> Time? {
  claim if result is some(time) { @seen.has(time) }

  @stretches.last()?.to
}

pub fn Work.add(edit self, at: Time) {
  require at > (@latest() else -1)
  claim @seen == old @seen + [at] and @latest() == at

  @seen = proof_only(@seen + [at])
  if edit @stretches.last() is some(stretch) and at - stretch.to <= @max_work_gap {
    stretch.to = at
  } else {
    @stretches.push(Span { from: at, to: at })
  }
}

// Whether it fills most of the span, and no unbroken part of the rest is as long as `min_stall`.
// The rest also has to be shorter than that in all, or else be under a tenth of the span.
pub fn Work.fills(self, span: Span, min_stall: Int) -> Bool {
  claim if result {
    worked = time_worked(@seen, span.from, span.to, @max_work_gap)
    rest = span.to - span.from - worked
    rest < min(worked, min_stall) or rest * 10 < span.to - span.from
  }

  claim if result {
    has_no_break(@seen, span.from, span.to, @max_work_gap, min_stall)
  }

  during = spans.overlapping(@stretches, span)
  filled = during.sum(stretch => min(stretch.to, span.to) - max(stretch.from, span.from))
  proof stretches_are_work(during, @seen, span.from, span.to, @max_work_gap)

  rest = span.length() - filled
  longest_break(during, span) < min_stall
    and (rest < min(filled, min_stall) or rest * 10 < span.length())
}

// Some of the time from `start` to `wait` after it, inclusive, is in one of the stretches.
spec fn has_work_within(stretches: [Span], start: Int, wait: Int) -> Bool {
  any stretch in stretches {
    max(stretch.from, start) < stretch.to and stretch.from <= start + wait
  }
}

// The longest part of the span that's in none of the stretches, which all overlap it.
fn longest_break(stretches: [Span], span: Span) -> Int {
  claim result >= 0
  claim every start in span.from..span.to - result { has_work_within(stretches, start, result) }

  var longest = 0, since = span.from
  for stretch in stretches {
    invariant every start in span.from..since { has_work_within(stretches, start, longest) }

    if stretch.length() == 0 { continue }  // A lone sighting doesn't end a break.
    longest = max(longest, stretch.from - since)
    since = stretch.to
  }

  max(longest, span.to - since)
}

proof fn time_worked_adds_up(seen: [Time], from: Int, middle: Int, to: Int, limit: Int) {
  require from <= middle <= to
  claim time_worked(seen, from, to, limit)
    == time_worked(seen, from, middle, limit) + time_worked(seen, middle, to, limit)
}

proof fn stretches_are_work(stretches: [Span], seen: [Time], from: Int, to: Int, limit: Int) {
  require from <= to, are_in_order(stretches)
  require every stretch in stretches {
    is_unbroken(stretch, seen, limit) and stretch.from <= to and from <= stretch.to
  }

  decreases stretches.size
  claim stretches.sum(stretch => min(stretch.to, to) - max(stretch.from, from))
    <= time_worked(seen, from, to, limit)

  if stretches.last() is some(last) {
    start = max(last.from, from)
    end = min(last.to, to)
    earlier = stretches[..stretches.size - 1]
    stretches_are_work(earlier, seen, from, start, limit)

    // The earlier stretches are all before `start`, so no time is counted twice.
    time_worked_adds_up(seen, from, start, to, limit)
    prove time_worked(seen, start, end, limit) == end - start
  }
}
