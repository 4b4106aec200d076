// Counts the victims and the healthy programs that held each location in each episode.
import ./freezes { Freeze }
import ./history { History }
import ./locations { Location, Mount }
import ./ranking { Evidence, Share, Tally }
import ./spans { Span }

type Side = victim | healthy

// The programs that an episode compares, which are those whose open paths are known.
pub data Headcount { victims: Size = 0, healthy: Size = 0 }

// `evidence` has the locations that a victim held, with a tally for each episode in which any of
// the compared programs did. `mounts` are those to name the locations by.
pub data Comparison { headcounts: List<Headcount>, evidence: List<Evidence>, mounts: List<Mount> }

// The time at which a program's open paths count toward an episode. A victim is judged by what it
// held while it was stalled, since what it opens after it recovers can't be the cause.
data Window { episode: Int, side: Side, span: Span }

pub fn gather(history: History, episodes: [Freeze]) -> Comparison {
  windows = windows_by_program(history, episodes)
  var headcounts = List.filled(episodes.size, Headcount {})
  for _, of_program in windows {
    for window in of_program {
      match window.side {
        :victim => headcounts[window.episode].victims += 1
        :healthy => headcounts[window.episode].healthy += 1
      }
    }
  }

  var tallies = Map<Location, Map<Int, Tally>>()
  for pid, of_program in windows {
    for location, held in history.program(pid).holdings.by_item() {
      for window in windows_during(of_program, held) {
        edit by_episode = tallies.get_or_insert(location, Map())
        edit tally =
          by_episode.get_or_insert(window.episode, headcounts[window.episode].blank_tally())
        match window.side {
          :victim => tally.victims.holding += 1
          :healthy => tally.healthy.holding += 1
        }
      }
    }
  }

  Comparison {
    headcounts,
    evidence: worth_ranking(tallies),
    mounts: victims_mounts(history, windows),
  }
}

// Returns every known mount of the sources that victims held while they were stalled. At other
// times, their device numbers may have been other file systems'.
fn victims_mounts(history: History, windows: Map<Int, List<Window>>) -> List<Mount> {
  var sources = Set<(Text, Text)>()
  for pid, of_program in windows {
    for mount, held in history.program(pid).mounts.by_item() {
      if windows_during(of_program, held).any(window => window.side is :victim) {
        sources.add((mount.device, mount.source))
      }
    }
  }

  history.mounts.keys().filter(mount => sources.has((mount.device, mount.source)))
}

fn Headcount.blank_tally(self) -> Tally {
  Tally { victims: Share { of: @victims }, healthy: Share { of: @healthy } }
}

// The program was a victim for just that span, or was healthy and the span is the whole episode.
spec fn is_window_of(pid: Int, window: Window, episodes: [Freeze]) -> Bool {
  episodes.get(window.episode) is some(freeze) and match window.side {
    :victim => any victim in freeze.victims { victim.pid == pid and victim.span == window.span }
    :healthy => freeze.healthy.has(pid) and window.span == freeze.span
  }
}

spec fn are_windows_of(windows: Map<Int, List<Window>>, episodes: [Freeze]) -> Bool {
  every pid, of_program in windows {
    every window in of_program { is_window_of(pid, window, episodes) }
  }
}

spec fn were_listed(history: History, pid: Int, windows: [Window]) -> Bool {
  every window in windows {
    history.programs.get(pid) is some(program)
      and if window.span.from < window.span.to {
        any time in window.span.from..window.span.to { program.holdings.is_listed_at(time) }
      }
  }
}

fn windows_by_program(history: History, episodes: [Freeze]) -> Map<Int, List<Window>> {
  // Only victims and healthy programs are compared, and only if a listing of their files stood.
  claim are_windows_of(result, episodes)
  claim every pid, of_program in result { were_listed(history, pid, of_program) }

  var windows = Map<Int, List<Window>>()
  for episode, freeze in episodes {
    invariant are_windows_of(windows, episodes)

    for victim in freeze.victims {
      invariant are_windows_of(windows, episodes)

      windows.get_or_insert(victim.pid, [])
        .push(Window { episode, side: :victim, span: victim.span })
    }

    for pid in freeze.healthy {
      invariant are_windows_of(windows, episodes)

      windows.get_or_insert(pid, []).push(Window { episode, side: :healthy, span: freeze.span })
    }
  }

  for pid, edit of_program in windows {
    invariant are_windows_of(windows, episodes)
    invariant every each, kept in windows { _rest.has(each) or were_listed(history, each, kept) }

    keep_listed(edit of_program, history, pid)
  }

  windows
}

fn keep_listed(edit windows: List<Window>, history: History, pid: Int) {
  claim were_listed(history, pid, windows)
  claim every window in windows { (old windows).has(window) }

  holdings = history.program(pid).holdings
  windows.retain(window => match window.side {
    // Its stall may be what blocks the next listing, so the one before it has to do.
    :victim => holdings.are_known(window.span)
    :healthy => holdings.are_mostly_known(window.span)
  })
}

// Returns each window that overlaps any of the spans, once. Both lists are in order of time.
fn windows_during(windows: [Window], held: [Span]) -> List<Window> {
  var found = List<Window>(), next = 0
  for span in held {
    next += windows[next..].partition_point(window => window.span.to <= span.from)
    while next < windows.size and windows[next].span.overlaps(span) {
      found.push(windows[next])
      next += 1
    }
  }

  found
}

// Leaves out what no victim held, and each folder that only repeats the tallies of one inside it.
fn worth_ranking(tallies: Map<Location, Map<Int, Tally>>) -> List<Evidence> {
  var repeats = Set<Location>()
  for location, by_episode in tallies {
    parent = location.parent() else continue
    if parent.folder is not none and tallies.get(parent) == by_episode { repeats.add(parent) }
  }

  var kept = List<Evidence>()
  for location, by_episode in tallies {
    if not repeats.has(location) and by_episode.any((_, tally) => tally.victims.holding > 0) {
      kept.push(Evidence { location, tallies: by_episode.values() })
    }
  }

  kept
}
