// Names a row of the ranking: which mounts may name it, which of those does, and in what words.
import ./evidence { Comparison }
import ./history { History }
import ./locations { Location, Mount, path_within }
import ./ranking { Evidence }

// Of two mounts that are otherwise as good, the one that the recording describes first is chosen.
data Candidate { mount: Mount, order_described: Size }

// It has the mounts that each episode's victims held.
pub type Namer { by_episode: List<List<Frozen<Candidate>>> }

pub fn Namer.new(history: History, comparison: Comparison) -> Namer {
  var by_episode = List.filled(comparison.headcounts.size, List<Frozen<Candidate>>())
  for order_described, mount in history.mounts.keys() {
    holders = comparison.mount_holders.get(mount) else continue
    candidate = Frozen.of(Candidate { mount, order_described })
    for (episode, side) in holders {
      if side is :victim { by_episode[episode].push(candidate) }
    }
  }

  Namer { by_episode }
}

pub fn Namer.name(self, row: Evidence) -> Text { location_name(row.location, @mounts_for(row)) }

// Rule 12: just the mounts that victims held in the episodes in which one held the location. Any
// other may be a different disk with the same device and source, or have a path that no victim
// sees.
fn Namer.mounts_for(self, row: Evidence) -> List<Mount> {
  var found = Map<Size, Frozen<Candidate>>()
  for tally in row.tallies {
    if tally.victims.holding == 0 { continue }
    for candidate in @by_episode[tally.episode] {
      _ = found.get_or_insert_by(candidate.order_described, () => candidate)
    }
  }

  found.values().sorted_by(each => each.order_described).map(each => each.mount)
}

fn location_name(location: Location, mounts: [Mount]) -> Text {
  if name_on_server(location, mounts) is some(name) { return name }

  kind = if location.folder is none { "file system" } else { "folder" }
  if widest_mount(location, mounts) is some(mount)
      and visible_path(location, mounts) is some(path) {
    return "{kind} {path} ({mount.kind} {mount.source}, mount {mount.id})"
  }

  place = if location.folder is some(folder) { "folder {folder}" } else { "file system" }
  match location.file_system {
    :device(device) => "{place} of device {device}"
    :unlisted_mount(id) => "{place} of unlisted mount {id}"
  }
}

// Returns none unless the location is on NFS, and none of the mounts shows all of it.
fn name_on_server(location: Location, mounts: [Mount]) -> Text? {
  mount = try widest_mount(Location { file_system: location.file_system }, mounts)
  if not mount.is_nfs() or is_all_shown(location, mounts) { return none }

  place = match location.folder {
    some(folder) => "folder {mount.server()}:{folder}"
    none => "file system on {mount.server()}"
  }

  "{place} ({mount.kind}, device {mount.device})"
}

// The path that a person would use for the location, if any of these mounts shows it.
pub fn visible_path(location: Location, mounts: [Mount]) -> Text? {
  mount = try widest_mount(location, mounts)
  below = try path_within(mount.root, location.folder else mount.root)
  if below.is_empty() { mount.point } else { mount.point.trim_suffix("/") + below }
}

// Only a mount whose root is "/" shows all of a file system.
fn is_all_shown(location: Location, mounts: [Mount]) -> Bool {
  widest_mount(location, mounts) is some(mount)
    and (location.folder is not none or mount.root == "/")
}

// Returns the mount that shows most of the file system, among those that show the location. A tie
// goes to the lowest number, and then to the first in the list.
fn widest_mount(location: Location, mounts: [Mount]) -> Mount? {
  mounts.filter(mount => shows(mount, location)).min_by(mount => (mount.root.size, mount.id))
}

fn shows(mount: Mount, location: Location) -> Bool {
  location.file_system == :device(mount.device)
    and (location.folder is not some(folder) or path_within(mount.root, folder) is not none)
}
