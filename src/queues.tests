// A message queue looks like a file at the top of an unlisted mount, but isn't storage.
import server/scenarios
import ./fake_files { holding, mail_spool, nfs, no_files, system_disk, together, unlisted }
import ./sketches { freezes_holding, half_seconds, recording_of, sketch }
import ./tool { ranking_in, with_tool }

test "a message queue that the victims share doesn't outrank their folder" with scenarios {
  aid = holding(system_disk, "srv/aid/f")
  programs = [
    sketch("intake", "..DDDDD.").listed([together([aid, unlisted(25, "/jobs")])]),
    sketch("payroll", "..DDDDD.").listed([together([aid, unlisted(25, "/jobs")])]),
    sketch("mail", "........").listed([aid]),
    sketch("scan", "........").listed([mail_spool()]),
  ]
  recording = recording_of(programs, half_seconds).sorted()
  with_tool(() => {
    expect ranking_in(recording) == """
      Locations that separate the victims from the healthy programs
        score  episodes  victims  healthy  location
          50%    1 of 1   2 of 2   1 of 2  folder /srv/aid (ext4 /dev/sda1, mount 21)

      Locations that victims held, but that don't set them apart
        victims  healthy  location
         2 of 2   2 of 2  file system / (ext4 /dev/sda1, mount 21)
      """
  })
}

test "a file at the top of a share that was listed before it was unmounted still counts"
    with scenarios {
  share = holding(nfs(45, "/nas", "depot", "/"), "aid.db")
  unmounted = unlisted(45, "/aid.db")
  programs = [
    sketch("intake", "......DDDDD.").listed([no_files(), unmounted]),
    sketch("payroll", "......DDDDD.").listed([no_files(), unmounted]),
    sketch("mail", "............").listed([share, mail_spool()]),
  ]
  recording = recording_of(programs, half_seconds).sorted()
  with_tool(() => {
    expect ranking_in(recording) == """
      Locations that separate the victims from the healthy programs
        score  episodes  victims  healthy  location
         100%    1 of 1   2 of 2   0 of 1  file system of unlisted mount 45
      """
  })
}

test "so do a deeper file and an open folder on a mount that was never listed" with scenarios {
  file = unlisted(45, "/cases/a")
  folder = unlisted(45, "/cases", is_folder: true)
  recording = freezes_holding([(file, folder)], together([mail_spool(), unlisted(25, "/jobs")]))
  with_tool(() => {
    expect ranking_in(recording) == """
      Locations that separate the victims from the healthy programs
        score  episodes  victims  healthy  location
         100%    1 of 1   2 of 2   0 of 1  folder /cases of unlisted mount 45
         100%    1 of 1   2 of 2   0 of 1  file system of unlisted mount 45
      """
  })
}
