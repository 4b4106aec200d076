// Folds the listings of one program's open paths into the times at which it held each item, which
// is a location or a mount.
//
// A listing stands until the next one, or until it's `max_age` old. So the last listing before a
// stall still counts if the stall blocks the next, but one from long ago doesn't.
import ./spans { Span, Time, are_in_order }
import ./timeline { Milliseconds }

// What one listing shows to be held.
pub data Held<T: Key + Copy + Owned> {
  // It's none if the listing is the same as the one before it.
  items: Set<T>?,
  // These are held too, and may grow while the listing stays the same. New `items` release them, to
  // be held anew, which shows in the order of `by_item`.
  extras: List<T> = [],
}

pub type Holdings<T: Key + Copy + Owned> {
  pub readonly max_age: Milliseconds,
  pub readonly last_listing: Time? = none,
  pub readonly listings: ProofOnly<List<Time>> = proof_only([]),
  listed: List<Span> = [],
  held_since: Map<T, Time> = Map(),
  released: Map<T, List<Span>> = Map(),
}
  claim are_in_order(@listed) and every span in @listed { span.from < span.to }
  claim every time: Int {
    (any span in @listed { span.from <= time < span.to }) == @is_listed_at(time)
  }
  claim if @listed.last() is some(latest) {
    @last_listing is some(at) and latest.from <= at and latest.to == at + @max_age
  }

// A listing had been made by then, and wasn't yet too old.
pub spec fn Holdings.is_listed_at(self, time: Int) -> Bool {
  any at in @listings { at <= time < at + @max_age }
}

pub fn Holdings.new<T: Key + Copy + Owned>(max_age: Milliseconds) -> Holdings<T> {
  Holdings { max_age }
}

pub inline fn Holdings.add_listing(edit self, at: Time, held: Held<T>) {
  require at > (@last_listing else -1)
  claim @listings == old @listings + [at] and @last_listing == at and @max_age == old @max_age

  @repeat_listing(at)
  if held.items is some(items) {
    for item, since in @held_since {
      if not items.has(item) and since < at {
        @released.get_or_insert(item, []).push(Span { from: since, to: at })
      }
    }

    @held_since.retain((item, _) => items.has(item))
    for item in items { _ = @held_since.get_or_insert(item, at) }
  }

  for item in held.extras { _ = @held_since.get_or_insert(item, at) }
}

// Adds a listing that's the same as the one before it.
fn Holdings.repeat_listing(edit self, at: Time) {
  require at > (@last_listing else -1)
  claim @listings == old @listings + [at] and @last_listing == at and @max_age == old @max_age

  @last_listing = at
  @listings = proof_only(@listings + [at])
  if edit @listed.last() is some(latest) {
    if at <= latest.to {
      latest.to = at + @max_age
      return
    }

    for item, edit since in @held_since {
      @released.get_or_insert(item, []).push(Span { from: since, to: latest.to })
      since = at
    }
  }

  @listed.push(Span { from: at, to: at + @max_age })
}

pub fn Holdings.are_known(self, window: Span) -> Bool {
  claim if window.from < window.to {
    result == any time in window.from..window.to { @is_listed_at(time) }
  }

  prove every span in @listed {
    if window.from < window.to and span.overlaps(window) {
      @is_listed_at(max(span.from, window.from))
    }
  }

  not spans.overlapping(@listed, window).is_empty()
}

pub fn Holdings.are_mostly_known(self, window: Span) -> Bool {
  claim if result { @are_known(window) }

  known = spans.overlapping(@listed, window)
    .sum(span => min(span.to, window.to) - max(span.from, window.from))
  known > window.length() - known
}

// Returns the spans in which each item was held, in order. Rows that tie in the ranking are printed
// in the order of these keys.
pub fn Holdings.by_item(self) -> Map<T, List<Span>> {
  latest = @listed.last() else return Map()
  var all = @released
  for item, since in @held_since {
    all.get_or_insert(item, []).push(Span { from: since, to: latest.to })
  }

  all
}
