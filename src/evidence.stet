// Counts the victims and the healthy programs that held each location in each episode.
import ./freezes { Freeze }
import ./history { History }
import ./locations { FileSystem, Location, Mount }
import ./ranking { Evidence, Share, Tally }
import ./recording { ProgramId }
import ./servers { Contact }
import ./spans { Span }

pub type Side = victim | healthy

pub data Headcount { victims: Size = 0, healthy: Size = 0 }

fn Headcount.add(edit self, side: Side) {
  match side {
    :victim => @victims += 1
    :healthy => @healthy += 1
  }
}

pub data Comparison {
  // The programs that each episode compares, which are those whose open paths are known.
  headcounts: List<Headcount>,
  // The locations that a victim held in each group of episodes, with a tally for each episode in
  // which any of the compared programs did.
  evidence: List<Evidence>,
  mount_holders: MountHolders,
}

// For each mount, the episodes in which a compared program held it, and on which side.
pub type MountHolders = Map<Mount, Set<(Int, Side)>>

// For each location and group of episodes, how many of the compared programs held it in each.
type LocationHolders = Map<(Location, Size), Map<Int, Headcount>>

// For each device, the group that each episode is in.
type Groups = Map<FileSystem, List<Size>>

// The time at which a program's open paths count toward an episode. A victim is judged by what it
// held while it was stalled, since what it opens after it recovers can't be the cause.
data Window { episode: Int, side: Side, span: Span }

pub fn gather(history: History, episodes: [Freeze]) -> Comparison {
  windows = windows_by_program(history, episodes)
  headcounts = count_heads(windows, episodes.size)
  mount_holders = find_mount_holders(history, windows)
  groups = groups_by_device(mount_holders, episodes.size)
  holders = count_location_holders(history, windows, groups, episodes.size)
  Comparison { headcounts, evidence: worth_ranking(holders, headcounts), mount_holders }
}

fn count_heads(windows: Map<ProgramId, List<Window>>, episodes: Size) -> List<Headcount> {
  var headcounts = List.filled(episodes, Headcount {})
  for _, of_program in windows {
    for window in of_program { headcounts[window.episode].add(window.side) }
  }

  headcounts
}

fn find_mount_holders(history: History, windows: Map<ProgramId, List<Window>>) -> MountHolders {
  var holders = MountHolders()
  for id, of_program in windows {
    for mount, held in history.program(id).mounts.by_item() {
      edit of_mount = holders.get_or_insert(mount, Set())
      for window in windows_during(of_program, held) { of_mount.add((window.episode, window.side)) }
    }
  }

  holders
}

fn groups_by_device(holders: MountHolders, episodes: Size) -> Groups {
  var contacts = Map<FileSystem, List<Contact>>()
  for mount, of_mount in holders {
    edit of_device = contacts.get_or_insert(:device(mount.device), [])
    for (episode, _) in of_mount { of_device.push(Contact { episode, server: mount.server() }) }
  }

  var groups = Groups()
  for device, of_device in contacts { groups[device] = servers.group_episodes(episodes, of_device) }
  groups
}

fn count_location_holders(
  history: History,
  windows: Map<ProgramId, List<Window>>,
  groups: Groups,
  episodes: Size,
) -> LocationHolders {
  one_group = List.filled(episodes, Size(0))  // An unlisted mount has no server to go by.
  var holders = LocationHolders()
  for id, of_program in windows {
    for location, held in history.program(id).holdings.by_item() {
      group_of = groups.get(location.file_system) else one_group
      for run in windows_during(of_program, held).chunks_by(window => group_of[window.episode]) {
        edit by_episode = holders.get_or_insert((location, group_of[run[0].episode]), Map())
        for window in run {
          by_episode.get_or_insert(window.episode, Headcount {}).add(window.side)
        }
      }
    }
  }

  holders
}

// The program was a victim for just that span, or was healthy and the span is the whole episode.
spec fn is_window_of(id: ProgramId, window: Window, episodes: [Freeze]) -> Bool {
  episodes.get(window.episode) is some(freeze) and match window.side {
    :victim => any victim in freeze.victims { victim.id == id and victim.span == window.span }
    :healthy => freeze.healthy.has(id) and window.span == freeze.span
  }
}

spec fn are_windows_of(windows: Map<ProgramId, List<Window>>, episodes: [Freeze]) -> Bool {
  every id, of_program in windows {
    every window in of_program { is_window_of(id, window, episodes) }
  }
}

spec fn were_listed(history: History, id: ProgramId, windows: [Window]) -> Bool {
  every window in windows {
    history.programs.get(id) is some(program)
      and if window.span.from < window.span.to {
        any time in window.span.from..window.span.to { program.holdings.is_listed_at(time) }
      }
  }
}

fn windows_by_program(history: History, episodes: [Freeze]) -> Map<ProgramId, List<Window>> {
  // Only victims and healthy programs are compared, and only if a listing of their files stood.
  claim are_windows_of(result, episodes)
  claim every id, of_program in result { were_listed(history, id, of_program) }

  var windows = Map<ProgramId, List<Window>>()
  for episode, freeze in episodes {
    invariant are_windows_of(windows, episodes)

    for victim in freeze.victims {
      invariant are_windows_of(windows, episodes)

      windows.get_or_insert(victim.id, [])
        .push(Window { episode, side: :victim, span: victim.span })
    }

    for id in freeze.healthy {
      invariant are_windows_of(windows, episodes)

      windows.get_or_insert(id, []).push(Window { episode, side: :healthy, span: freeze.span })
    }
  }

  for id, edit of_program in windows {
    invariant are_windows_of(windows, episodes)
    invariant every each, kept in windows { _rest.has(each) or were_listed(history, each, kept) }

    keep_listed(edit of_program, history, id)
  }

  windows
}

fn keep_listed(edit windows: List<Window>, history: History, id: ProgramId) {
  claim were_listed(history, id, windows)
  claim every window in windows { (old windows).has(window) }

  holdings = history.program(id).holdings
  windows.retain(window => match window.side {
    // Its stall may be what blocks the next listing, so the one before it has to do.
    :victim => holdings.are_known(window.span)
    :healthy => holdings.are_mostly_known(window.span)
  })
}

// Returns each window that overlaps any of the spans, once. Both lists are in order of time.
fn windows_during(windows: [Window], held: [Span]) -> List<Window> {
  var found = List<Window>(), next = 0
  for span in held {
    next += windows[next..].partition_point(window => window.span.to <= span.from)
    while next < windows.size and windows[next].span.overlaps(span) {
      found.push(windows[next])
      next += 1
    }
  }

  found
}

// Leaves out what no victim held, and each folder that only repeats the counts of one inside it.
fn worth_ranking(holders: LocationHolders, headcounts: [Headcount]) -> List<Evidence> {
  var repeats = Set<(Location, Size)>()
  for (location, group), by_episode in holders {
    parent = location.parent() else continue
    if parent.folder is not none and holders.get((parent, group)) == by_episode {
      repeats.add((parent, group))
    }
  }

  var kept = List<Evidence>()
  for (location, group), by_episode in holders {
    if repeats.has((location, group)) or by_episode.all((_, held) => held.victims == 0) { continue }

    tallies = by_episode.map((episode, held) => tally_of(episode, held, headcounts[episode]))
    kept.push(Evidence { location, tallies })
  }

  kept
}

fn tally_of(episode: Int, holding: Headcount, compared: Headcount) -> Tally {
  Tally {
    episode,
    victims: Share { holding: holding.victims, of: compared.victims },
    healthy: Share { holding: holding.healthy, of: compared.healthy },
  }
}
