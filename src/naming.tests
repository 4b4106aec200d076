import json
import server/scenarios
import ./fake_files {
  aid_file, cifs, holding, mail_spool, nfs, no_files, sdb1, system_disk, together,
}
import ./locations { Listing }
import ./recording { Event }
import ./report
import ./sketches { freezes_holding, half_seconds, history_of, list_files, recording_of, sketch }
import ./tool { ranking_in, report_on, with_tool }

test "an NFS location that no mount shows all of is named as it is on the server" with scenarios {
  pay = holding(nfs(45, "/pay", "depot", "/export/pay"), "db/2027/f")
  web = holding(nfs(46, "/web", "depot", "/export/web"), "site/f")
  with_tool(() => {
    expect ranking_in(freezes_holding([(pay, web)], mail_spool())) == """
      Locations that separate the victims from the healthy programs
        score  episodes  victims  healthy  location
         100%    1 of 1   2 of 2   0 of 1  folder depot:/export (nfs4, device 0:52)
         100%    1 of 1   2 of 2   0 of 1  file system on depot (nfs4, device 0:52)
          50%    1 of 1   1 of 2   0 of 1  folder /pay/db/2027 (nfs4 depot:/export/pay, mount 45)
          50%    1 of 1   1 of 2   0 of 1  folder /web/site (nfs4 depot:/export/web, mount 46)
      """
  })
}

test "an old recording, in which every NFS mount's root is /, keeps its names" with scenarios {
  :files(listing) = json.decode<Event>(
    `{"at":0,"pid":1,"saw":{"files":{"paths":[{"path":"/nas/f","mount":45,"is_folder":false}],`
      + `"mounts":[{"id":45,"device":"0:52","root":"/","point":"/nas","kind":"nfs4",`
      + `"source":"depot:/share"}]}}}`
  ).saw else panic("it's a listing")
  with_tool(() => {
    expect ranking_in(freezes_holding([(listing, listing)], mail_spool()))
      .ends_with("0 of 1  file system /nas (nfs4 depot:/share, mount 45)")
  })
}

test "a folder is named by the widest mount of any linked episode in which a victim held it"
    with scenarios {
  (server, file, row) = each(
    ("depot", "pay/f", "100%    2 of 2   4 of 4   0 of 2  folder /all/pay (nfs4 depot:/,"),
    ("depot", "f", "50%    1 of 2   2 of 2   0 of 1  folder /pay (nfs4 depot:/pay,"),
    ("beta", "f", "50%    1 of 2   2 of 2   0 of 1  folder /pay (nfs4 depot:/pay,"),
    ("beta", "pay/f", "50%    1 of 2   2 of 2   0 of 1  folder /pay (nfs4 depot:/pay,"),
  )

  pay = holding(nfs(45, "/pay", "depot", "/pay"))
  whole = holding(nfs(46, "/all", server, "/"), file)
  with_tool(() => {
    expect ranking_in(freezes_holding([(pay, pay), (whole, whole)], mail_spool())).contains(row)
  })
}

test "a mount may name a folder that its victim didn't hold, if another victim did" with scenarios {
  pay = holding(nfs(45, "/pay", "depot", "/pay"))
  whole = holding(nfs(46, "/all", "depot", "/"))
  with_tool(() => {
    expect ranking_in(freezes_holding([(pay, whole)], mail_spool()))
      .contains("50%    1 of 1   1 of 2   0 of 1  folder /all/pay (nfs4 depot:/,")
  })
}

test "a disk isn't named as the one that had its device and source before it" with scenarios {
  backup = holding(sdb1(47, "/media/backup"), "cases/f")
  camera = holding(sdb1(47, "/media/camera", "vfat"), "DCIM/1.jpg")
  programs = [
    sketch("intake", "............DDDDD.").listed([no_files(), no_files(), backup]),
    sketch("payroll", "............DDDDD.").listed([no_files(), no_files(), backup]),
    sketch("mail", "..................").listed([camera, mail_spool()]),
  ]
  recording = recording_of(programs, half_seconds).sorted()
  with_tool(() => {
    expect ranking_in(recording) == """
      Locations that separate the victims from the healthy programs
        score  episodes  victims  healthy  location
         100%    1 of 1   2 of 2   0 of 1  folder /media/backup/cases (ext4 /dev/sdb1, mount 47)
         100%    1 of 1   2 of 2   0 of 1  file system /media/backup (ext4 /dev/sdb1, mount 47)
      """
  })
}

test "a location isn't named by its path in a healthy program's container" with scenarios {
  cases = holding(sdb1(145, "/srv/aid"), "cases/f")
  recording = freezes_holding([(cases, cases)], holding(sdb1(90, "/data"), "spool/m"))
  with_tool(() => {
    expect ranking_in(recording) == """
      Locations that separate the victims from the healthy programs
        score  episodes  victims  healthy  location
         100%    1 of 1   2 of 2   0 of 1  folder /srv/aid/cases (ext4 /dev/sdb1, mount 145)

      Locations that victims held, but that don't set them apart
        victims  healthy  location
         2 of 2   1 of 1  file system /srv/aid (ext4 /dev/sdb1, mount 145)
      """
  })
}

test "of two mounts that are as wide and have one number, the one described first names the row"
    with scenarios {
  (earlier, later) = each(("/a", "/b"), ("/b", "/a"))
  (first, second) = (holding(sdb1(47, earlier)), holding(sdb1(47, later)))
  programs = [
    sketch("intake", ".DD..DD.").listed([first, second]),
    sketch("payroll", ".DD..DD.").listed([first, second]),
    sketch("mail", "........").listed([mail_spool()]),
  ]

  // Here mail's lines come first, and describe the second freeze's mount.
  mail_first = [programs[2].listed([second, mail_spool()]), programs[0], programs[1]]
  with_tool(() => {
    expect ranking_in(recording_of(programs, half_seconds)).contains("file system {earlier} (")
    expect ranking_in(recording_of(mail_first, half_seconds)).contains("file system {later} (")
  })
}

test "two disks that were one device in turn are added up, but each names its own folders"
    with scenarios {
  imports = holding(sdb1(47, "/mnt/new"), "import/f")
  cases = holding(sdb1(48, "/srv/aid"), "cases/2027/f")
  with_tool(() => {
    expect ranking_in(freezes_holding([(imports, imports), (cases, cases)], mail_spool())) == """
      Locations that separate the victims from the healthy programs
        score  episodes  victims  healthy  location
         100%    2 of 2   4 of 4   0 of 2  file system /mnt/new (ext4 /dev/sdb1, mount 47)
          50%    1 of 2   2 of 2   0 of 1  folder /srv/aid/cases/2027 (ext4 /dev/sdb1, mount 48)
          50%    1 of 2   2 of 2   0 of 1  folder /mnt/new/import (ext4 /dev/sdb1, mount 47)
      """
  })
}

test "a mount that a victim only held between two of its stalls may name a row" with scenarios {
  with_scan = together([aid_file(), holding(sdb1(47, "/usb", "vfat"), "scans/x")])
  programs = [
    sketch("intake", ".DD...DD.").listed([aid_file()]),
    sketch("payroll", ".DDDDDDD.").listed([aid_file()]),
    sketch("mail", ".........").listed([mail_spool()]),
  ]
  recording = recording_of(programs, half_seconds).plus([
    Event { at: 1500, pid: 1, saw: :files(with_scan) },
    Event { at: 2500, pid: 1, saw: :files(aid_file()) },
  ])
  with_tool(() => {
    expect report_on(recording.sorted()) == """
      Watched 3 programs for 4.00s from 2027-01-08T09:20:00.000Z, and found 1 episode.

      Locations that separate the victims from the healthy programs
        score  episodes  victims  healthy  location
         100%    1 of 1   2 of 2   0 of 1  folder /nas/aid (nfs4 depot:/, mount 45)
         100%    1 of 1   2 of 2   0 of 1  file system /nas (nfs4 depot:/, mount 45)
          50%    1 of 1   1 of 2   0 of 1  folder /usb/scans (vfat /dev/sdb1, mount 47)
          50%    1 of 1   1 of 2   0 of 1  file system /usb (vfat /dev/sdb1, mount 47)

      Episode 1 at 2027-01-08T09:20:00.500Z, for 3.00s
        maybe first  +0.00s  intake (1)   stalled for 1.00s
        maybe first  +0.00s  payroll (2)  stalled for 3.00s
        kept working: mail (3)

      Programs
        intake (1)   2 stalls, 1.00s in all
        payroll (2)  1 stall, 3.00s in all
        mail (3)     0 stalls

      """
  })
}

fn report_of(history: History, min_victims: Int) -> Text {
  report.write(history, report.Options { min_victims, top: 10 })
}

fn share(name: Str) -> Mount { cifs(45, "/{name}", "//nas/{name}") }

fn db_on(mounts: [Mount]) -> Listing { together(mounts.map(mount => holding(mount, "db/x"))) }

test "a share isn't blamed because another was later given its device number" {
  var history = history_of([sketch("a", "....DDD.", none), sketch("b", "........", none)])
  list_files(edit history, 0, 2, db_on([share("aid")]))
  list_files(edit history, 100, 2, no_files())
  list_files(edit history, 400, 1, db_on([share("pay")]))
  list_files(edit history, 400, 2, no_files())
  written = report_of(history, min_victims: 1)
  expect written.contains("folder /pay/db (cifs //nas/pay") and not written.contains("aid")
}

fn any_numbered_share() -> Mount { Mount { ..share(each("aid", "pay")), id: each(44, 45, 46) } }

test "a location is named as the victim held it, whatever had its number before or after" {
  var history = history_of([sketch("a", "....DDD.....", none), sketch("b", "............", none)])
  list_files(edit history, 0, each(1, 2), db_on([any_numbered_share()]))
  for pid in [1, 2] { list_files(edit history, 100, pid, no_files()) }
  list_files(edit history, 300, 1, db_on([share("pay")]))
  list_files(edit history, 400, 2, no_files())
  for pid in [1, 2] { list_files(edit history, 700, pid, no_files()) }
  list_files(edit history, 900, each(1, 2), db_on([any_numbered_share()]))

  rows = report_of(history, min_victims: 1).lines().filter(line => line.contains("100%"))
  expect rows.size == 2
  expect rows[0].contains("folder /pay/db (cifs //nas/pay,")
  expect rows[1].contains("file system /pay (cifs //nas/pay,")
}

// Follows a row's name as its reader would, to a path on the server.
fn path_on_depot(name: Str, mounts: [Mount]) -> Text? {
  if name == "file system on depot" { return "/" }
  if name.strip_prefix("folder depot:") is some(path) { return path }

  local = name.trim_prefix("file system ").trim_prefix("folder ")
  mount = try mounts.first_where(each => local.starts_with(each.point))
  (mount.root + local.trim_prefix(mount.point)).replace("//", "/")
}

fn is_inside(path: Str, folder: Str) -> Bool { folder == "/" or "{path}/".starts_with("{folder}/") }

test "however NFS is mounted, a row's name leads to what its victims held, and names the server" {
  roots = ["/", "/export", "/export/pay", "/export/pay/db", "/export/web", "/exports"]
  kind = each("nfs", "nfs4")
  var history = history_of([sketch("a", "DDD.", none), sketch("b", "DDD.", none)])
  var mounts = List<Mount>()
  for pid in [1, 2] {
    root = each(roots)
    mount = Mount { id: pid, device: "0:52", root, point: "/m{pid}", kind, source: "depot:{root}" }
    list_files(edit history, 0, pid, db_on([mount]))
    mounts.push(mount)
  }

  files = mounts.map(mount => "{mount.root.trim_suffix("/")}/db/x")
  rows = report_of(history, min_victims: 2).lines().filter(line => line.contains(" of 2 "))
  expect rows.count(row => row.contains("file system")) == 1
  for row in rows {
    (holders, some(described)) = row.cut_text(" of 2   0 of 0  ") else panic("it's a row")
    expect described.contains("depot")

    name = described.cut_text(" ({kind}").0
    path = path_on_depot(name, mounts) else panic("{name} leads nowhere")
    expect holders.trim().to_int() == files.count(file => is_inside(file, path))
    expect name.starts_with("file system") == (path == "/")
    expect name.contains(" /m") == mounts.any(mount => is_inside(path, mount.root))
  }
}

test "a location that no known mount shows is named by its device or its mount" {
  expect location_name(Location { file_system: :device("8:2"), folder: "/aid" }, [])
    == "folder /aid of device 8:2"
  expect location_name(Location { file_system: :unlisted_mount(9) }, [])
    == "file system of unlisted mount 9"
}

test "the widest mount gives the server and the kind, and only NFS is named by its server" {
  disk = Location { file_system: :device("0:52") }
  folder = Location { ..disk, folder: "/a" }
  deep = Mount { ..share("deep"), id: 1, root: "/a/b/c", kind: "nfs4", source: "depot:/a/b/c" }
  wide = Mount { ..share("wide"), id: 2, root: "/a/b", kind: "nfs", source: "nas:/a/b" }
  expect location_name(disk, [deep, wide]) == "file system on nas (nfs, device 0:52)"
  expect location_name(folder, [deep, wide]) == "folder nas:/a (nfs, device 0:52)"

  bound = Mount { ..share("aid"), root: "/a/b" }
  expect location_name(disk, [bound]) == "file system /aid (cifs //nas/aid, mount 45)"
  expect location_name(folder, [bound]) == "folder /a of device 0:52"
}

test "a location is shown through the widest mount that reaches it" {
  srv = sdb1(2, "/srv")
  bound = Mount { ..sdb1(3, "/home/ann/forms"), root: "/aid/forms" }
  expect shown("/aid/forms", [system_disk, srv, bound]) == "/srv/aid/forms"
  expect shown(none, [system_disk, srv, bound]) == "/srv"
  expect shown("/aid/forms/old", [bound, system_disk]) == "/home/ann/forms/old"
  expect shown("/aid", [bound, system_disk]) is none
}

fn shown(folder: Text?, mounts: [Mount]) -> Text? {
  visible_path(Location { file_system: :device("8:17"), folder }, mounts)
}
