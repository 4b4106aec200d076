// Keeps message queues from counting as storage.
//
// A file directly at the top of an unlisted mount may be on a share after `umount -l`. But a
// message queue looks just the same, and one listing can't tell them apart. So such a file is
// doubtful, and only counts once an earlier listing, of any program, has described its mount.
import ./holdings { Held }
import ./locations { Listing, Location, OpenPath }
import ./recording { ProgramId }

pub type QueueFilter {
  // The numbers of the mounts that any listing has described.
  described: Set<Int> = Set(),
  // For each program whose last listing had doubtful files, the numbers of their mounts.
  doubtful: Map<ProgramId, Set<Int>> = Map(),
}

pub fn QueueFilter.new() -> QueueFilter { QueueFilter {} }

// Returns the locations that a program's next listing holds. `listing` is none if it's the same as
// the program's last, whose doubtful files are then judged afresh.
pub inline fn QueueFilter.locations(
  edit self,
  id: ProgramId,
  listing: read Listing?,
) -> Held<Location> {
  fresh = listing else return Held { items: none, extras: @shares_held_by(id) }

  doubtful = Set.of(fresh.paths.filter(open => is_doubtful(open, fresh)).map(open => open.mount))
  if doubtful.is_empty() { _ = @doubtful.swap_remove(id) } else { @doubtful[id] = doubtful }
  for mount in fresh.mounts { @described.add(mount.id) }
  Held { items: fresh.locations(open => not is_doubtful(open, fresh)), extras: @shares_held_by(id) }
}

fn is_doubtful(open: OpenPath, listing: Listing) -> Bool {
  not open.is_folder
    and open.path.cut_last('/') is ("", some(name))
    and not name.is_empty()
    and not listing.mounts.any(mount => mount.id == open.mount)
}

// The file systems of those of its doubtful files that have turned out not to be queues.
inline fn QueueFilter.shares_held_by(self, id: ProgramId) -> List<Location> {
  mounts = @doubtful.get(id) else return []
  mounts.filter_map(mount => {
    if @described.has(mount) { Location { file_system: :unlisted_mount(mount) } } else { none }
  })
}
