fn mount(id: Int, device: Str, root: Str, point: Str, kind: Str = "ext4") -> Mount {
  Mount { id, device, root, point, kind, source: "disk" }
}

const table_of_mounts: List<Mount> = [
  mount(1, "8:1", "/", "/"),
  mount(2, "8:2", "/", "/srv"),
  mount(3, "8:2", "/aid/forms", "/home/ann/forms"),
  mount(4, "0:5", "/", "/proc", "proc"),
  mount(5, "0:6", "/", "/dev", "tmpfs"),
  mount(6, "0:7", "/", "/jail/dev", "tmpfs"),
  mount(7, "8:3", "/", "/home/dev"),
]

fn held(path: Str, mount_id: Int, is_folder: Bool = false) -> Text {
  listing = Listing {
    paths: [OpenPath { path, mount: mount_id, is_folder }],
    mounts: table_of_mounts,
  }

  listing.locations(_ => true).map(each => each.folder else "{each.file_system}").join(" ")
}

test "a file holds the folders above it, as far as the top of its own file system" {
  expect held("/var/log/mail.log", 1) == `/var/log /var device("8:1")`
  expect held("/srv/aid/list.db", 2) == `/aid device("8:2")`
  expect held("/srv/list.db", 2) == `device("8:2")`
}

test "an open folder holds itself too" {
  expect held("/srv/aid", 2, true) == `/aid device("8:2")`
  expect held("/srv", 2, true) == `device("8:2")`
  expect held("/", 1, true) == `device("8:1")`
}

test "a folder is the same location through a bind mount" {
  expect held("/home/ann/forms/a.pdf", 3) == held("/srv/aid/forms/a.pdf", 2)
}

test "the kernel's own file systems aren't storage" {
  expect held("/proc/meminfo", 4) == "" and held("/dev/null", 5) == ""
  expect held("/jail/dev/null", 6) == "" and held("/home/dev/x", 7) == `device("8:3")`
}

test "a path that can't be placed still holds what's known of it" {
  expect held("/aid/list.db", 9) == "/aid unlisted_mount(9)"
  expect held("/srv2/aid/list.db", 2) == `device("8:2")`
}

fn server_of(kind: Str, source: Str) -> Text {
  Mount { ..mount(1, "0:52", "/", "/nas", kind), source }.server()
}

test server_of {
  "nfs", "depot:/"             => "depot"
  "nfs4", "depot:/share/a:/b"  => "depot"
  "nfs4", "[fe80::1]:/share"   => "[fe80::1]"
  "nfs4", "depot"              => "depot"
  "fuse.sshfs", "depot:/share" => "depot:/share"
  "cifs", "//depot/share"      => "//depot/share"
}
