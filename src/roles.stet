// Decides who stalled first in an episode, and who merely followed.
//
// Being seen first isn't enough to be first: the samples are some way apart, and a sampler may have
// been blocked. So the order is only given where the samples leave no doubt.
import ./episodes { Stall }

pub table Role | label: Str {
  first        | "first"
  maybe_first  | "maybe first"
  followed     | "followed"
}

// Within one millisecond, either reading may have come first.
fn began_after(stall: Stall, other: Stall) -> Bool {
  stall.last_working is some(time) and other.from < time
}

spec fn was_working_once_stalled(stall: Stall, other: Stall) -> Bool {
  (stall.last_working else -1) > other.from
}

// `onsets` has each victim's first stall in the episode, in the order that they were seen.
pub fn assign(onsets: [Stall]) -> List<Role> {
  require not onsets.is_empty(), onsets.all(stall => onsets[0].from <= stall.from)
  claim result.size == onsets.size

  // A follower was seen working when another had stalled, and anyone who was is a follower.
  claim every i in 0..onsets.size {
    (result[i] is :followed) == any other in onsets { was_working_once_stalled(onsets[i], other) }
  }

  // Nobody is blamed for being first unless all the others were still working.
  claim every i in 0..onsets.size {
    every j in 0..onsets.size {
      if result[i] is :first and j != i { was_working_once_stalled(onsets[j], onsets[i]) }
    }
  }

  // They can't all have followed.
  claim result[0] is not :followed

  earliest = onsets[0]
  leader: Role = if onsets[1..].all(stall => began_after(stall, earliest)) {
    :first
  } else {
    :maybe_first
  }

  onsets.map(stall => if began_after(stall, earliest) { Role.followed } else { leader })
}
