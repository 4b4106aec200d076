// Which mount names a row of the ranking, and how.
import json
import server/scenarios
import ./fake_files { aid_file, holding, mail_spool, nfs, no_files, sdb1, together }
import ./recording { Event }
import ./sketches { freezes_holding, half_seconds, recording_of, sketch }
import ./tool { ranking_in, report_on, with_tool }

test "an NFS location that no mount shows all of is named as it is on the server" with scenarios {
  pay = holding(nfs(45, "/pay", "depot", "/export/pay"), "db/2027/f")
  web = holding(nfs(46, "/web", "depot", "/export/web"), "site/f")
  with_tool(() => {
    expect ranking_in(freezes_holding([(pay, web)], mail_spool())) == """
      Locations that separate the victims from the healthy programs
        score  episodes  victims  healthy  location
         100%    1 of 1   2 of 2   0 of 1  folder depot:/export (nfs4, device 0:52)
         100%    1 of 1   2 of 2   0 of 1  file system on depot (nfs4, device 0:52)
          50%    1 of 1   1 of 2   0 of 1  folder /pay/db/2027 (nfs4 depot:/export/pay, mount 45)
          50%    1 of 1   1 of 2   0 of 1  folder /web/site (nfs4 depot:/export/web, mount 46)
      """
  })
}

test "an old recording, in which every NFS mount's root is /, keeps its names" with scenarios {
  :files(listing) = json.decode<Event>(
    `{"at":0,"pid":1,"saw":{"files":{"paths":[{"path":"/nas/f","mount":45,"is_folder":false}],`
      + `"mounts":[{"id":45,"device":"0:52","root":"/","point":"/nas","kind":"nfs4",`
      + `"source":"depot:/share"}]}}}`
  ).saw else panic("it's a listing")
  with_tool(() => {
    expect ranking_in(freezes_holding([(listing, listing)], mail_spool()))
      .ends_with("0 of 1  file system /nas (nfs4 depot:/share, mount 45)")
  })
}

test "a folder is named by the widest mount of any linked episode in which a victim held it"
    with scenarios {
  (server, file, row) = each(
    ("depot", "pay/f", "100%    2 of 2   4 of 4   0 of 2  folder /all/pay (nfs4 depot:/,"),
    ("depot", "f", "50%    1 of 2   2 of 2   0 of 1  folder /pay (nfs4 depot:/pay,"),
    ("beta", "f", "50%    1 of 2   2 of 2   0 of 1  folder /pay (nfs4 depot:/pay,"),
    ("beta", "pay/f", "50%    1 of 2   2 of 2   0 of 1  folder /pay (nfs4 depot:/pay,"),
  )

  pay = holding(nfs(45, "/pay", "depot", "/pay"))
  whole = holding(nfs(46, "/all", server, "/"), file)
  with_tool(() => {
    expect ranking_in(freezes_holding([(pay, pay), (whole, whole)], mail_spool())).contains(row)
  })
}

test "a mount may name a folder that its victim didn't hold, if another victim did" with scenarios {
  pay = holding(nfs(45, "/pay", "depot", "/pay"))
  whole = holding(nfs(46, "/all", "depot", "/"))
  with_tool(() => {
    expect ranking_in(freezes_holding([(pay, whole)], mail_spool()))
      .contains("50%    1 of 1   1 of 2   0 of 1  folder /all/pay (nfs4 depot:/,")
  })
}

test "a disk isn't named as the one that had its device and source before it" with scenarios {
  backup = holding(sdb1(47, "/media/backup"), "cases/f")
  camera = holding(sdb1(47, "/media/camera", "vfat"), "DCIM/1.jpg")
  programs = [
    sketch("intake", "............DDDDD.").listed([no_files(), no_files(), backup]),
    sketch("payroll", "............DDDDD.").listed([no_files(), no_files(), backup]),
    sketch("mail", "..................").listed([camera, mail_spool()]),
  ]
  recording = recording_of(programs, half_seconds).sorted()
  with_tool(() => {
    expect ranking_in(recording) == """
      Locations that separate the victims from the healthy programs
        score  episodes  victims  healthy  location
         100%    1 of 1   2 of 2   0 of 1  folder /media/backup/cases (ext4 /dev/sdb1, mount 47)
         100%    1 of 1   2 of 2   0 of 1  file system /media/backup (ext4 /dev/sdb1, mount 47)
      """
  })
}

test "a location isn't named by its path in a healthy program's container" with scenarios {
  cases = holding(sdb1(145, "/srv/aid"), "cases/f")
  recording = freezes_holding([(cases, cases)], holding(sdb1(90, "/data"), "spool/m"))
  with_tool(() => {
    expect ranking_in(recording) == """
      Locations that separate the victims from the healthy programs
        score  episodes  victims  healthy  location
         100%    1 of 1   2 of 2   0 of 1  folder /srv/aid/cases (ext4 /dev/sdb1, mount 145)

      Locations that victims held, but that don't set them apart
        victims  healthy  location
         2 of 2   1 of 1  file system /srv/aid (ext4 /dev/sdb1, mount 145)
      """
  })
}

test "two disks that were one device in turn are added up, but each names its own folders"
    with scenarios {
  imports = holding(sdb1(47, "/mnt/new"), "import/f")
  cases = holding(sdb1(48, "/srv/aid"), "cases/2027/f")
  with_tool(() => {
    expect ranking_in(freezes_holding([(imports, imports), (cases, cases)], mail_spool())) == """
      Locations that separate the victims from the healthy programs
        score  episodes  victims  healthy  location
         100%    2 of 2   4 of 4   0 of 2  file system /mnt/new (ext4 /dev/sdb1, mount 47)
          50%    1 of 2   2 of 2   0 of 1  folder /srv/aid/cases/2027 (ext4 /dev/sdb1, mount 48)
          50%    1 of 2   2 of 2   0 of 1  folder /mnt/new/import (ext4 /dev/sdb1, mount 47)
      """
  })
}

test "a mount that a victim only held between two of its stalls may name a row" with scenarios {
  with_scan = together([aid_file(), holding(sdb1(47, "/usb", "vfat"), "scans/x")])
  programs = [
    sketch("intake", ".DD...DD.").listed([aid_file()]),
    sketch("payroll", ".DDDDDDD.").listed([aid_file()]),
    sketch("mail", ".........").listed([mail_spool()]),
  ]
  recording = recording_of(programs, half_seconds).plus([
    Event { at: 1500, pid: 1, saw: :files(with_scan) },
    Event { at: 2500, pid: 1, saw: :files(aid_file()) },
  ])
  with_tool(() => {
    expect report_on(recording.sorted()) == """
      Watched 3 programs for 4.00s from 2027-01-08T09:20:00.000Z, and found 1 episode.

      Locations that separate the victims from the healthy programs
        score  episodes  victims  healthy  location
         100%    1 of 1   2 of 2   0 of 1  folder /nas/aid (nfs4 depot:/, mount 45)
         100%    1 of 1   2 of 2   0 of 1  file system /nas (nfs4 depot:/, mount 45)
          50%    1 of 1   1 of 2   0 of 1  folder /usb/scans (vfat /dev/sdb1, mount 47)
          50%    1 of 1   1 of 2   0 of 1  file system /usb (vfat /dev/sdb1, mount 47)

      Episode 1 at 2027-01-08T09:20:00.500Z, for 3.00s
        maybe first  +0.00s  intake (1)   stalled for 1.00s
        maybe first  +0.00s  payroll (2)  stalled for 3.00s
        kept working: mail (3)

      Programs
        intake (1)   2 stalls, 1.00s in all
        payroll (2)  1 stall, 3.00s in all
        mail (3)     0 stalls

      """
  })
}
