// Groups overlapping stalls into episodes.
import ./recording { ProgramId }
import ./spans { Span, Time }

// One program's uninterruptible wait, from the first sample that showed it to the last.
pub data Stall {
  id: ProgramId,
  from: Time,
  to: Time,
  // The wait began some time after this sample, and no later than `from`.
  last_working: Time? = none,
} where (last_working else -1) < from < to

pub data Episode { span: Span, stalls: List<Stall> }

spec fn encloses_its_stalls(episode: Episode) -> Bool {
  every stall in episode.stalls {
    episode.span.from <= stall.from and stall.to <= episode.span.to
  }
}

spec fn is_anyone_stalled(stalls: [Stall], time: Int) -> Bool {
  any stall in stalls { stall.from <= time < stall.to }
}

pub spec fn has_no_lull(episode: Episode) -> Bool {
  every time in episode.span.from..episode.span.to { is_anyone_stalled(episode.stalls, time) }
}

pub spec fn is_in_order_of_onset(episode: Episode) -> Bool {
  every later in 0..episode.stalls.size {
    every earlier in 0..later { episode.stalls[earlier].from <= episode.stalls[later].from }
  }
}

spec fn are_apart_and_in_order(episodes: [Episode]) -> Bool {
  every later in 0..episodes.size {
    every earlier in 0..later { episodes[earlier].span.to <= episodes[later].span.from }
  }
}

fn Episode.of(stall: Stall) -> Episode {
  claim encloses_its_stalls(result) and has_no_lull(result)

  Episode { span: Span { from: stall.from, to: stall.to }, stalls: [stall] }
}

fn Episode.add(edit self, stall: Stall) {
  proved require @span.from <= stall.from < @span.to
  proved require encloses_its_stalls(self) and has_no_lull(self)
  claim encloses_its_stalls(self) and has_no_lull(self)

  @span.to = max(@span.to, stall.to)
  @stalls.push(stall)
}

// Two stalls share an episode if they overlap, or if a chain of overlapping stalls joins them.
pub fn group(stalls: [Stall]) -> List<Episode> {
  // No stall is lost or counted twice.
  claim is_permutation(result.flat_map(episode => episode.stalls), stalls)

  // Episodes enclose their stalls and don't overlap, so stalls that overlap are never parted.
  claim are_apart_and_in_order(result)
  claim every episode in result { encloses_its_stalls(episode) and has_no_lull(episode) }
  claim every episode in result { is_in_order_of_onset(episode) }
  claim every episode in result { episode.span.from < episode.span.to }

  in_order = stalls.sorted_by(stall => stall.from)
  var episodes = List<Episode>()
  for done, stall in in_order {
    invariant episodes.flat_map(episode => episode.stalls) == in_order[..done]
    invariant are_apart_and_in_order(episodes)
    invariant every episode in episodes { encloses_its_stalls(episode) and has_no_lull(episode) }
    invariant every episode in episodes {
      done > 0 and episode.span.from <= in_order[done - 1].from
    }

    invariant every episode in episodes {
      is_in_order_of_onset(episode)
        and every each in episode.stalls { each.from <= in_order[done - 1].from }
    }

    if edit episodes.last() is some(episode) and stall.from < episode.span.to {
      episode.add(stall)
    } else {
      episodes.push(Episode.of(stall))
    }
  }

  episodes
}
