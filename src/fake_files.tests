// Made-up mounts, and listings of files on them, for the tests of several modules.
import ./locations { Listing, Mount, OpenPath }

pub const system_disk = Mount {
  id: 21,
  device: "8:1",
  root: "/",
  point: "/",
  kind: "ext4",
  source: "/dev/sda1",
}

// Linux gives a share the lowest device number that's free, so an automounter's shares reuse them.
// All of those here have the same one.
pub fn nfs(id: Int, point: Str, server: Str, root: Str) -> Mount {
  Mount { id, device: "0:52", root, point, kind: "nfs4", source: "{server}:{root}" }
}

pub fn cifs(id: Int, point: Str, source: Str) -> Mount {
  Mount { id, device: "0:52", root: "/", point, kind: "cifs", source }
}

// Whichever USB disk is plugged in.
pub fn sdb1(id: Int, point: Str, kind: Str = "ext4") -> Mount {
  Mount { id, device: "8:17", root: "/", point, kind, source: "/dev/sdb1" }
}

// One file, whose path is given from the mount's point.
pub fn holding(mount: Mount, file: Str = "f") -> Listing {
  path = "{mount.point.trim_suffix("/")}/{file}"
  Listing { paths: [OpenPath { path, mount: mount.id }], mounts: [mount] }
}

// One path, on a mount that the listing doesn't describe.
pub fn unlisted(mount: Int, path: Str, is_folder: Bool = false) -> Listing {
  Listing { paths: [OpenPath { path, mount, is_folder }], mounts: [] }
}

pub fn together(listings: [Listing]) -> Listing {
  Listing {
    paths: listings.flat_map(each => each.paths),
    mounts: Set.of(listings.flat_map(each => each.mounts)).keys(),
  }
}

// Files with spaces between them. Those below /nas are on a share, and the rest on the system disk.
pub fn listing_of(paths: Str) -> Listing {
  nas = Mount { ..nfs(45, "/nas", "depot", "/"), source: "depot:/share" }
  open = paths.words().map(path => OpenPath {
    path,
    mount: if path.starts_with("/nas/") { nas.id } else { system_disk.id },
  })

  Listing { paths: open, mounts: [system_disk, nas] }
}

pub fn no_files() -> Listing { together([]) }
pub fn aid_file() -> Listing { holding(nfs(45, "/nas", "depot", "/"), "aid/f") }
pub fn mail_spool() -> Listing { holding(system_disk, "var/mail/m") }
