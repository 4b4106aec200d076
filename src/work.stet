// Folds the times at which one program was seen working into stretches of work.
import ./spans { Span, Time, are_in_order }

pub type Work {
  // Work is taken to go on between two times that are this close.
  pub readonly max_gap: Int,
  // But if they're further apart than this, a whole episode could hide between them.
  pub readonly max_unseen: Int,
  pub readonly seen: ProofOnly<List<Time>> = proof_only([]),
  stretches: List<Span> = [],
  blind_spots: List<Span> = [],
}
  claim are_in_order(@stretches) and are_in_order(@blind_spots)
  claim every stretch in @stretches { @seen.has(stretch.from) and @seen.has(stretch.to) }
  claim every spot in @blind_spots { @stretches.last() is some(last) and spot.to <= last.to }
  claim every stretch in @stretches {
    every time in stretch.from..stretch.to {
      is_between_close(@seen, time, @max_unseen) or is_in_blind_spot(@seen, time, @blind_spots)
    }
  }

spec fn is_between_close(seen: [Time], time: Int, limit: Int) -> Bool {
  any before in seen {
    any after in seen { before <= time < after and after - before <= limit }
  }
}

spec fn is_in_blind_spot(seen: [Time], time: Int, spots: [Span]) -> Bool {
  any spot in spots {
    spot.from <= time < spot.to and seen.has(spot.from) and seen.has(spot.to)
  }
}

// How much of the time from `from` until `to` is between sightings that are at most `limit` apart.
pub spec fn time_worked(seen: [Time], from: Int, to: Int, limit: Int) -> Int {
  range_list(from, to).count(time => is_between_close(seen, time, limit))
}

// It was seen working during the span, or else just before it and just after.
pub spec fn Work.was_seen_during(self, span: Span) -> Bool {
  (any time in @seen { span.from <= time <= span.to }) or any before in @seen {
    any after in @seen {
      before < span.from and span.to < after and after - before <= @max_unseen
    }
  }
}

pub fn Work.new(max_gap: Int, max_unseen: Int) -> Work { Work { max_gap, max_unseen } }

pub fn Work.latest(self) -> Time? {
  claim if result is some(time) { @seen.has(time) }

  @stretches.last()?.to
}

pub fn Work.add(edit self, at: Time) {
  require at > (@latest() else -1)
  claim @seen == old @seen + [at] and @latest() == at

  @seen = proof_only(@seen + [at])
  if edit @stretches.last() is some(stretch) and at - stretch.to <= @max_gap {
    if at - stretch.to > @max_unseen { @blind_spots.push(Span { from: stretch.to, to: at }) }
    stretch.to = at
  } else {
    @stretches.push(Span { from: at, to: at })
  }
}

// Whether it fills most of the span, with less than `max_rest` left over.
pub fn Work.fills(self, span: Span, max_rest: Int) -> Bool {
  claim if result { @was_seen_during(span) }

  during = spans.overlapping(@stretches, span)
  filled = during.sum(stretch => min(stretch.to, span.to) - max(stretch.from, span.from))
  prove if filled > 0 and during[0].from < span.from {
    is_between_close(@seen, span.from, @max_unseen)
      or is_in_blind_spot(@seen, span.from, @blind_spots)
  }

  span.length() - filled < min(filled, max_rest)
    and not spans.overlapping(@blind_spots, span)
      .any(spot => spot.from < span.from and span.to < spot.to)
}
