// Turns a program's open paths into the storage locations that they lie in.
//
// Mount numbers and paths differ between bind mounts and between mount namespaces, and many
// services have a namespace of their own. So a location is named by its device and its place on
// that device.

// `root` is the folder of the device that appears at `point`. It's "/" except in a bind mount.
pub data Mount { id: Int, device: Text, root: Text, point: Text, kind: Text, source: Text }

pub data OpenPath { path: Text, mount: Int, is_folder: Bool = false }

// What a program had open at one moment, and the mounts that those paths are on.
pub data Listing { paths: List<OpenPath>, mounts: List<Mount> }

// No mount table lists a mount after `umount -l`, but its holders still share its number.
pub type FileSystem = device(Text) | unlisted_mount(Int)

// `folder` starts at the file system's own root. With none, this is the file system as a whole.
pub data Location { file_system: FileSystem, folder: Text? = none }

const kernel_file_systems: List<Text> = [
  "binfmt_misc", "bpf", "cgroup", "cgroup2", "configfs", "debugfs", "devpts", "devtmpfs", "fusectl",
  "mqueue", "nsfs", "proc", "securityfs", "selinuxfs", "sysfs", "tracefs",
]

fn Mount.is_storage(self) -> Bool {
  // A container's or a chroot's /dev is a plain tmpfs.
  is_dev = @point == "/dev" or (@kind == "tmpfs" and @point.ends_with("/dev"))
  not is_dev and not kernel_file_systems.has(@kind)
}

pub fn Mount.is_nfs(self) -> Bool { @kind == "nfs" or @kind == "nfs4" }

// An NFS source such as depot:/export also names a folder, which differs between a share's mounts.
pub fn Mount.server(self) -> Str {
  if @is_nfs() { @source.cut_text(":/").0 } else { @source }
}

// Returns "" for the folder itself, a text such as "/a/b" for a path below it, and otherwise none.
pub fn path_within(folder: Str, path: Str) -> Str? {
  rest = try path.trim_suffix("/").strip_prefix(folder.trim_suffix("/"))
  if rest.is_empty() or rest.starts_with("/") { rest } else { none }
}

// The folder above this one, and at the top, the file system.
pub fn Location.parent(self) -> Location? {
  (above, name) = (try @folder).cut_last('/')
  Location { ..self, folder: if above.is_empty() or name is none { none } else { above } }
}

// Returns the folder that holds the path, or none if it isn't in storage.
fn Listing.innermost(self, open: OpenPath) -> Location? {
  var file_system = FileSystem.unlisted_mount(open.mount)
  var path: Text = open.path.trim_suffix("/")
  if @mounts.first_where(mount => mount.id == open.mount) is some(mount) {
    if not mount.is_storage() { return none }
    file_system = :device(mount.device)

    // If the mount has just been moved, the path says nothing about where on it the file is.
    below = path_within(mount.point, open.path) else return Location { file_system }
    path = mount.root.trim_suffix("/") + below
  }

  if path.is_empty() { return Location { file_system } }
  itself = Location { file_system, folder: path }
  if open.is_folder { itself } else { itself.parent() }
}

// Returns what's held by the paths that count. Holding a path holds each folder above it on its own
// file system, and that file system.
pub fn Listing.locations(self, counts: fn(OpenPath) -> Bool) -> Set<Location> {
  var held = Set<Location>()
  for open in @paths {
    if not counts(open) { continue }

    var next = @innermost(open)
    while next is some(location) and held.add(location) { next = location.parent() }
  }

  held
}
