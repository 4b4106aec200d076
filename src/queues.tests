import server/scenarios
import ./fake_files {
  aid_file, holding, mail_spool, nfs, no_files, system_disk, together, unlisted,
}
import ./history { History }
import ./locations { Mount }
import ./recording { Event, Header, Pid }
import ./sketches { first_owner, freezes_holding, half_seconds, recording_of, sketch }
import ./tool { ranking_in, report_on, with_tool }

fn held_by(listing: Listing) -> Text {
  var filter = QueueFilter.new()
  held = filter.locations(first_owner(7), listing)
  all = (held.items?.keys() else []) + held.extras
  all.map(each => each.folder else "{each.file_system}").join(" ")
}

test "a file at the top of an unlisted mount holds nothing by itself, but the top and a folder do" {
  expect held_by(unlisted(9, "/jobs")) == ""
  expect held_by(unlisted(9, "/", is_folder: each(true, false))) == "unlisted_mount(9)"
  expect held_by(unlisted(9, "/jobs", is_folder: true)) == "/jobs unlisted_mount(9)"
  expect held_by(holding(system_disk, "jobs")) == `device("8:1")`
}

// What a listing may have on one mount.
table Opened     | path: Str  | is_folder: Bool {
  top_file       | "/jobs"    | false
  deep_file      | "/cases/a" | false
  top_folder     | "/cases"   | true
  root_folder    | "/"        | true
  described_file | "/nas/a"   | false
}

// With no `held`, it's the same as that program's last listing.
data Step { is_first_program: Bool, held: [Opened?; 3]? }

fn listing_with(held: [Opened?]) -> Listing {
  var listing = Listing { paths: [], mounts: [] }
  for id, on_mount in held {
    kind = on_mount else continue
    listing.paths.push(OpenPath { path: kind.path, mount: id, is_folder: kind.is_folder })
    if kind is :described_file {
      listing.mounts.push(Mount {
        id,
        device: "0:52",
        root: "/",
        point: "/nas",
        kind: "xfs",
        source: "disk",
      })
    }
  }

  listing
}

test "a file at the top of an unlisted mount only counts once any listing has described it" (
  steps: [Step],
) {
  header = Header { began: Moment.epoch(), every_ms: 100, files_every_ms: 500, pids: [7, 8] }
  var history = History.new(header, 200)
  var latest = Map<Pid, [Opened?; 3]>(), described = Set<Int>()
  for at, step in steps {
    pid: Pid = if step.is_first_program { 7 } else { 8 }
    held = step.held else latest.get(pid) else continue
    latest[pid] = held
    history.add(Event {
      at,
      pid,
      saw: if step.held is none { :same_files } else { :files(listing_with(held)) },
    })

    all = history.program(first_owner(pid)).holdings.by_item()
    for id, on_mount in held {
      spans = all.get(Location { file_system: :unlisted_mount(id) }) else []
      expect spans.any(span => span.from <= at < span.to) == match on_mount {
        some(:deep_file | :top_folder | :root_folder) => true
        some(:top_file) => described.has(id)
        some(:described_file) | none => false
      }

      if on_mount is some(:described_file) { described.add(id) }
    }
  }
}

test "a message queue that the victims share doesn't outrank their folder" with scenarios {
  aid = holding(system_disk, "srv/aid/f")
  programs = [
    sketch("intake", "..DDDDD.").listed([together([aid, unlisted(25, "/jobs")])]),
    sketch("payroll", "..DDDDD.").listed([together([aid, unlisted(25, "/jobs")])]),
    sketch("mail", "........").listed([aid]),
    sketch("scan", "........").listed([mail_spool()]),
  ]
  recording = recording_of(programs, half_seconds).sorted()
  with_tool(() => {
    expect ranking_in(recording) == """
      Locations that separate the victims from the healthy programs
        score  episodes  victims  healthy  location
          50%    1 of 1   2 of 2   1 of 2  folder /srv/aid (ext4 /dev/sda1, mount 21)

      Locations that victims held, but that don't set them apart
        victims  healthy  location
         2 of 2   2 of 2  file system / (ext4 /dev/sda1, mount 21)
      """
  })
}

test "a file at the top of a share that was listed before it was unmounted still counts"
    with scenarios {
  share = holding(nfs(45, "/nas", "depot", "/"), "aid.db")
  unmounted = unlisted(45, "/aid.db")
  programs = [
    sketch("intake", "......DDDDD.").listed([no_files(), unmounted]),
    sketch("payroll", "......DDDDD.").listed([no_files(), unmounted]),
    sketch("mail", "............").listed([share, mail_spool()]),
  ]
  recording = recording_of(programs, half_seconds).sorted()
  with_tool(() => {
    expect ranking_in(recording) == """
      Locations that separate the victims from the healthy programs
        score  episodes  victims  healthy  location
         100%    1 of 1   2 of 2   0 of 1  file system of unlisted mount 45
      """
  })
}

test "so do a deeper file and an open folder on a mount that was never listed" with scenarios {
  file = unlisted(45, "/cases/a")
  folder = unlisted(45, "/cases", is_folder: true)
  recording = freezes_holding([(file, folder)], together([mail_spool(), unlisted(25, "/jobs")]))
  with_tool(() => {
    expect ranking_in(recording) == """
      Locations that separate the victims from the healthy programs
        score  episodes  victims  healthy  location
         100%    1 of 1   2 of 2   0 of 1  folder /cases of unlisted mount 45
         100%    1 of 1   2 of 2   0 of 1  file system of unlisted mount 45
      """
  })
}

test "a file that's listed as the same starts to count once its mount has been described"
    with scenarios {
  programs = [
    sketch("intake", ".DD...DDD.").listed([unlisted(45, "/aid.db")]),
    sketch("payroll", ".DD...DDD.").listed([unlisted(45, "/aid.db")]),
    sketch("mail", "..........").listed([mail_spool()]),
  ]
  recording = recording_of(programs, half_seconds).plus([
    Event { at: 1500, pid: 3, saw: :files(holding(nfs(45, "/nas", "depot", "/"), "aid.db")) },
    Event { at: 2500, pid: 3, saw: :files(mail_spool()) },
  ])
  with_tool(() => {
    expect report_on(recording.sorted()) == """
      Watched 3 programs for 4.50s from 2027-01-08T09:20:00.000Z, and found 2 episodes.

      Locations that separate the victims from the healthy programs
        score  episodes  victims  healthy  location
          50%    1 of 2   2 of 2   0 of 1  file system of unlisted mount 45

      Episode 1 at 2027-01-08T09:20:00.500Z, for 0.50s
        maybe first  +0.00s  intake (1)   stalled for 0.50s
        maybe first  +0.00s  payroll (2)  stalled for 0.50s
        kept working: mail (3)

      Episode 2 at 2027-01-08T09:20:03.000Z, for 1.00s
        maybe first  +0.00s  intake (1)   stalled for 1.00s
        maybe first  +0.00s  payroll (2)  stalled for 1.00s
        kept working: mail (3)

      Programs
        intake (1)   2 stalls, 1.50s in all
        payroll (2)  2 stalls, 1.50s in all
        mail (3)     0 stalls

      """
  })
}

// Nothing else tells these two rows apart, so they show the order that `Holdings.by_item` gives.
test "in a tie, such a share comes last, unless its holder's files have changed since"
    with scenarios {
  (next_file, rows) = each(
    ("a", ["/ (ext4 /dev/sda1, mount 21)", "of unlisted mount 45"]),
    ("b", ["of unlisted mount 45", "/ (ext4 /dev/sda1, mount 21)"]),
  )

  listings =
    ["a", next_file].map(file => together([unlisted(45, "/aid.db"), holding(system_disk, file)]))
  programs = [
    sketch("mail", "........").listed([aid_file()]),
    sketch("intake", ".....DD.").listed(listings),
    sketch("payroll", ".....DD.").listed(listings),
  ]
  with_tool(() => {
    ranking = ranking_in(recording_of(programs, half_seconds))
    expect ranking.lines().filter_map(line => line.cut_text("file system ").1) == rows
  })
}
