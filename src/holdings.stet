// Folds the listings of one program's open paths into the times at which it held each location.
//
// A listing stands until the next one, or until it's `max_age` old. So the last listing before a
// stall still counts if the stall blocks the next, but one from long ago doesn't.
import ./locations { Location }
import ./spans { Span, Time }
import ./timeline { Milliseconds }

pub type Holdings {
  pub readonly max_age: Milliseconds,
  pub readonly last_listing: Time? = none,
  listed: List<Span> = [],
  held_since: Map<Location, Time> = Map(),
  released: Map<Location, List<Span>> = Map(),
}

pub fn Holdings.new(max_age: Milliseconds) -> Holdings { Holdings { max_age } }

pub fn Holdings.add_listing(edit self, at: Time, held: Set<Location>) {
  require at > (@last_listing else -1)

  @repeat_listing(at)
  for location, since in @held_since {
    if not held.has(location) and since < at {
      @released.get_or_insert(location, []).push(Span { from: since, to: at })
    }
  }

  @held_since.retain((location, _) => held.has(location))
  for location in held { _ = @held_since.get_or_insert(location, at) }
}

// Adds a listing that's the same as the one before it.
pub fn Holdings.repeat_listing(edit self, at: Time) {
  require at > (@last_listing else -1)

  @last_listing = at
  if edit @listed.last() is some(latest) {
    if at <= latest.to {
      latest.to = at + @max_age
      return
    }

    for location, edit since in @held_since {
      @released.get_or_insert(location, []).push(Span { from: since, to: latest.to })
      since = at
    }
  }

  @listed.push(Span { from: at, to: at + @max_age })
}

pub fn Holdings.are_known(self, window: Span) -> Bool {
  not spans.overlapping(@listed, window).is_empty()
}

// Returns the spans in which each location was held, in order.
pub fn Holdings.by_location(self) -> Map<Location, List<Span>> {
  latest = @listed.last() else return Map()
  var all = @released
  for location, since in @held_since {
    all.get_or_insert(location, []).push(Span { from: since, to: latest.to })
  }

  all
}
