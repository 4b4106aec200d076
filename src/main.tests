// These tests run the real main on a simulated machine.
import exec { Script, ScriptStep }
import json
import sim
import system { FakeDisk, FakeStdout }
import unix { FakeProcess }
import server/scenarios { CommandResult, run_command }
import ./fake_files {
  aid_file, cifs, holding, mail_spool, nfs, no_files, sdb1, system_disk, together, unlisted,
}
import ./fake_proc { FakeLinks }
import ./locations { Listing, Mount, OpenPath }
import ./recording { Sight }
import ./search { Finding, Match }
import ./sketches { json_lines, sketch }
import ./tool { with_tool }

test "an option that's out of range exits with 2" with scenarios {
  with_tool(() => {
    expect run_command(each("report --min-stall 0s", "report --top 0")).exit_code == 2
  })
}

test "the header has each period in its own place, and each process once" {
  header = Sampling { length: none, period: 20ms, files_period: 3s }.header([8, 7, 8])
  expect header.every_ms == 20 and header.files_every_ms == 3000 and header.pids == [8, 7]
}

test "a sampler dates its events from the origin that it's given"
    with Fs, Disk, FileInfo, FileControl = FakeDisk.new(),
      Links = FakeLinks {},
      Process = FakeProcess.new(),
      Stdout = FakeStdout.new() {
  sim.set_max_delay(0ms)
  origin = stopwatch.since_boot()
  _ = tasks.sleep(3s)
  expect run_sampler(Sample { pid: 7, reading: :state, period: 100, origin }) == 0
  expect json.decode<Event>(Stdout.out)
    == Event { at: 3000, pid: 7, saw: :state_unreadable("no such process") }
}

fn printing<T: json.Json>(lines: [T]) -> ScriptStep { :stdout(json_lines(lines)) }

test "watch and report agree on what they make of the same events" with scenarios {
  program = sketch("a", each("", "x", ".", "D", ".DDDDDDx"), each(some("/x"), none))
  recording = sketches.recording_of([program])
  with_tool(() => {
    Exec.register("/proc/self/exe", Script {})
    Exec.register("/proc/self/exe", Script { steps: [printing(recording.events)] }, ["1", "state"])
    watched = run_command("watch 1")
    replayed = run_command("report", input: recording.text())
    expect watched.exit_code == replayed.exit_code
    expect watched.stdout.cut_text(", and found").1 == replayed.stdout.cut_text(", and found").1
  })
}

test "watch follows --min-stall, and reports on programs that were never seen working"
    with scenarios {
  (min_stall, found) = each(("700ms", "found 1 episode."), ("701ms", "found 0 episodes."))
  events = sketches.recording_of([sketch("a", "DDDDDDDD"), sketch("b", "DDDDDDDD")]).events
  with_tool(() => {
    Exec.register("/proc/self/exe", Script {})
    for pid in [1, 2] {
      steps = [printing(events.filter(event => event.pid == pid))]
      Exec.register("/proc/self/exe", Script { steps }, ["{pid}", "state"])
    }

    result = run_command("watch 1 2 --min-stall {min_stall}")
    expect result.exit_code == 0 and result.stdout.contains(found)
  })
}

fn recording_of(every_ms: Period, files_every_ms: Period, names: [Str], events: [Event]) -> Text {
  header = Header {
    ..sketches.recording_of(names.map(name => sketch(name, ""))).header,
    every_ms,
    files_every_ms,
  }

  named = header.pids.map(pid => Event { at: 0, pid, saw: :name(names[pid - 1]) })
  "{json.encode(header)}\n" + (named + events).map(event => json.encode(event) + "\n").join("")
}

// Intake and payroll freeze every two seconds, with each pair of listings in turn. Mail works on.
fn freezes_holding(listings: [(Listing, Listing)], mail: Listing) -> Text {
  var events: List<Event> = [Event { at: 0, pid: 3, saw: :files(mail) }]
  for round, (intake, payroll) in listings {
    events.push(Event { at: round * 2000, pid: 1, saw: :files(intake) })
    events.push(Event { at: round * 2000, pid: 2, saw: :files(payroll) })
    for tick in 0..4 {
      for pid in 1..=3 {
        saw: Sight = if pid < 3 and tick is 1 | 2 { :waiting([pid]) } else { :working }
        events.push(Event { at: round * 2000 + tick * 500, pid, saw })
      }
    }
  }

  recording_of(500, 2000, ["intake", "payroll", "mail"], events)
}

// Returns what the report has between its first line and its first episode.
fn ranking_in(recording: Str) -> Text {
  result = run_command("report", input: recording)
  expect result.exit_code == 0 and result.stderr == ""
  result.stdout.cut_text("\nEpisode 1").0.lines()[2..].join("\n")
}

test "an NFS location that no mount shows all of is named as it is on the server" with scenarios {
  pay = holding(nfs(45, "/pay", "depot", "/export/pay"), "db/2027/f")
  web = holding(nfs(46, "/web", "depot", "/export/web"), "site/f")
  with_tool(() => {
    expect ranking_in(freezes_holding([(pay, web)], mail_spool())) == """
      Locations that separate the victims from the healthy programs
        score  episodes  victims  healthy  location
         100%    1 of 1   2 of 2   0 of 1  folder depot:/export (nfs4, device 0:52)
         100%    1 of 1   2 of 2   0 of 1  file system on depot (nfs4, device 0:52)
          50%    1 of 1   1 of 2   0 of 1  folder /pay/db/2027 (nfs4 depot:/export/pay, mount 45)
          50%    1 of 1   1 of 2   0 of 1  folder /web/site (nfs4 depot:/export/web, mount 46)
      """
  })
}

test "an old recording, in which every NFS mount's root is /, keeps its names" with scenarios {
  :files(listing) = json.decode<Event>(
    `{"at":0,"pid":1,"saw":{"files":{"paths":[{"path":"/nas/f","mount":45,"is_folder":false}],`
      + `"mounts":[{"id":45,"device":"0:52","root":"/","point":"/nas","kind":"nfs4",`
      + `"source":"depot:/share"}]}}}`
  ).saw else panic("it's a listing")
  with_tool(() => {
    expect ranking_in(freezes_holding([(listing, listing)], mail_spool()))
      .ends_with("0 of 1  file system /nas (nfs4 depot:/share, mount 45)")
  })
}

test "two servers that had one device number in turn are each blamed for their own freezes"
    with scenarios {
  alpha = holding(nfs(45, "/net/a", "alpha", "/data"))
  beta = holding(nfs(45, "/net/b", "beta", "/data"))
  recording = freezes_holding([(alpha, alpha), (beta, beta), (beta, beta)], mail_spool())
  with_tool(() => {
    expect ranking_in(recording) == """
      Locations that separate the victims from the healthy programs
        score  episodes  victims  healthy  location
          66%    2 of 3   4 of 4   0 of 2  folder /net/b (nfs4 beta:/data, mount 45)
          66%    2 of 3   4 of 4   0 of 2  file system on beta (nfs4, device 0:52)
          33%    1 of 3   2 of 2   0 of 1  folder /net/a (nfs4 alpha:/data, mount 45)
          33%    1 of 3   2 of 2   0 of 1  file system on alpha (nfs4, device 0:52)
      """
  })
}

test "a share's freezes are added up though another had its number in between" with scenarios {
  alpha = holding(cifs(45, "/net/a", "//alpha/docs"))
  beta = holding(cifs(48, "/net/b", "//beta/docs"))
  recording = freezes_holding([(alpha, alpha), (beta, beta), (alpha, alpha)], mail_spool())
  with_tool(() => {
    expect ranking_in(recording) == """
      Locations that separate the victims from the healthy programs
        score  episodes  victims  healthy  location
          66%    2 of 3   4 of 4   0 of 2  file system /net/a (cifs //alpha/docs, mount 45)
          33%    1 of 3   2 of 2   0 of 1  file system /net/b (cifs //beta/docs, mount 48)
      """
  })
}

test "a share's two names are added up once an episode has both" with scenarios {
  depot = holding(nfs(45, "/nas", "depot", "/data"))
  nas = holding(nfs(46, "/mnt/nas", "nas", "/data"))
  recording = freezes_holding([(depot, depot), (nas, nas), (depot, nas)], mail_spool())
  with_tool(() => {
    expect ranking_in(recording) == """
      Locations that separate the victims from the healthy programs
        score  episodes  victims  healthy  location
         100%    3 of 3   6 of 6   0 of 3  folder /nas (nfs4 depot:/data, mount 45)
         100%    3 of 3   6 of 6   0 of 3  file system on depot (nfs4, device 0:52)
      """
  })
}

test "a share that a healthy program holds under another name doesn't separate" with scenarios {
  depot = holding(nfs(45, "/nas", "depot", "/data"))
  recording = freezes_holding([(depot, depot)], holding(nfs(46, "/mnt/nas", "nas", "/data")))
  with_tool(() => {
    expect ranking_in(recording) == """
      No location separates the victims from the healthy programs.

      Locations that victims held, but that don't set them apart
        victims  healthy  location
         2 of 2   1 of 1  folder /nas (nfs4 depot:/data, mount 45)
         2 of 2   1 of 1  file system on depot (nfs4, device 0:52)
      """
  })
}

test "a folder is named by the widest mount of any linked episode in which a victim held it"
    with scenarios {
  (server, file, row) = each(
    ("depot", "pay/f", "100%    2 of 2   4 of 4   0 of 2  folder /all/pay (nfs4 depot:/,"),
    ("depot", "f", "50%    1 of 2   2 of 2   0 of 1  folder /pay (nfs4 depot:/pay,"),
    ("beta", "f", "50%    1 of 2   2 of 2   0 of 1  folder /pay (nfs4 depot:/pay,"),
    ("beta", "pay/f", "50%    1 of 2   2 of 2   0 of 1  folder /pay (nfs4 depot:/pay,"),
  )

  pay = holding(nfs(45, "/pay", "depot", "/pay"))
  whole = holding(nfs(46, "/all", server, "/"), file)
  with_tool(() => {
    expect ranking_in(freezes_holding([(pay, pay), (whole, whole)], mail_spool())).contains(row)
  })
}

test "a mount may name a folder that its victim didn't hold, if another victim did" with scenarios {
  pay = holding(nfs(45, "/pay", "depot", "/pay"))
  whole = holding(nfs(46, "/all", "depot", "/"))
  with_tool(() => {
    expect ranking_in(freezes_holding([(pay, whole)], mail_spool()))
      .contains("50%    1 of 1   1 of 2   0 of 1  folder /all/pay (nfs4 depot:/,")
  })
}

test "a folder is only left out for repeating one inside it on its own server" with scenarios {
  deep = holding(nfs(45, "/a", "alpha", "/"), "db/old/f")
  shallow = holding(nfs(45, "/b", "beta", "/"), "db/f")
  with_tool(() => {
    ranking = ranking_in(freezes_holding([(deep, deep), (shallow, shallow)], mail_spool()))
    expect ranking.contains("folder /a/db/old (") and ranking.contains("folder /b/db (")
    expect not ranking.contains("folder /a/db (")
  })
}

// One program's lines: `first` at `from`, and a mark of a sketch then and every 500 ms after.
fn life(pid: Pid, from: Int, first: [Sight], samples: Str) -> List<Event> {
  var events = first.map(saw => Event { at: from, pid, saw })
  for tick, mark in samples.bytes {
    saw: Sight = match mark {
      '.' => :working
      'D' => :waiting([pid])
      else => :exit
    }

    events.push(Event { at: from + tick * 500, pid, saw })
  }

  events
}

test "there has to be a number or a name to watch, and no name may be empty" with scenarios {
  command = "{each("watch", "record")} {each("--for 1s", "--name=", "7 --name web --name=")}"
  with_tool(() => {
    result = run_command(command)
    expect result.exit_code == 2 and result.stdout == ""
  })
}

test "the header has each name once, in the order given, and none if there are none" {
  expect Sampling { names: ["web", "db", "web"], length: none }.header([]).names == ["web", "db"]
  expect Sampling { length: none }.header([7]).names is none
}

test "a name that matches nothing is warned of, and with nothing sampled it fails" with scenarios {
  denied = Finding.failed("access is denied")
  with_tool(() => {
    steps = [printing([denied, Finding.unmatched("nobody-has-it"), denied]), :sleep(24h)]
    Exec.register("/proc/self/exe", Script { steps })
    expect run_command("watch --name nobody-has-it --for 1s") == CommandResult {
      exit_code: 1,
      stderr: """
        stalls: a search may have missed a process: access is denied
        stalls: no running process is named nobody-has-it yet
        stalls: no process could be sampled

        """,
    }
  })
}

test "each of a number's owners is warned of, and watch reports as a recording does"
    with scenarios {
  with_tool(() => {
    search = [1, 2].flat_map(owner => [
      printing([Finding.found(Match { pid: 7, start_time: owner, name: "web" })]),
      :sleep(2.5s),
    ])
    Exec.register("/proc/self/exe", Script {})
    Exec.register("/proc/self/exe", Script { steps: search }, ["search"])
    for owner in [1, 2] {
      denied = Sight.files_unreadable("access is denied")
      events = [denied, denied, :working].map(saw => Event { at: owner * 2000 - 1000, pid: 7, saw })
      steps = [:sleep(1s), printing(events)]
      Exec.register("/proc/self/exe", Script { steps }, ["state", "--start-time={owner}"])
    }

    watched = run_command("watch --name web --for 4s")
    expect watched.stderr
      == "stalls: process 7: couldn't list its files: access is denied\n".repeat(2)
    expect watched.stdout.starts_with("Watched 2 programs for 4.0")
      and watched.stdout.contains("web (7#2)")

    replayed = run_command("report", input: run_command("record --name web --for 4s").stdout)
    expect watched.stdout.cut_text(", and found").1 == replayed.stdout.cut_text(", and found").1
  })
}

// A program's lines, with a listing every two seconds for as long as `listings` lasts.
fn listed_life(pid: Pid, listings: [Listing], samples: Str) -> List<Event> {
  var events = life(pid, 0, [], samples)
  for index, listing in listings {
    is_same = listings.get(index - 1) == listing
    events.push(Event {
      at: index * 2000,
      pid,
      saw: if is_same { :same_files } else { :files(listing) },
    })
  }

  events
}

// The lines are put in order of time, as a recorder's nearly are.
fn office_recording(lives: [List<Event>]) -> Text {
  names = ["intake", "payroll", "mail", "scan"]
  recording_of(500, 2000, names[..lives.size], lives.join([]).sorted_by(event => event.at))
}

test "a disk isn't named as the one that had its device and source before it" with scenarios {
  backup = holding(sdb1(47, "/media/backup"), "cases/f")
  camera = holding(sdb1(47, "/media/camera", "vfat"), "DCIM/1.jpg")
  recording = office_recording([
    listed_life(1, [no_files(), no_files(), backup], "............DDDDD."),
    listed_life(2, [no_files(), no_files(), backup], "............DDDDD."),
    listed_life(3, [camera, mail_spool()], ".................."),
  ])
  with_tool(() => {
    expect ranking_in(recording) == """
      Locations that separate the victims from the healthy programs
        score  episodes  victims  healthy  location
         100%    1 of 1   2 of 2   0 of 1  folder /media/backup/cases (ext4 /dev/sdb1, mount 47)
         100%    1 of 1   2 of 2   0 of 1  file system /media/backup (ext4 /dev/sdb1, mount 47)
      """
  })
}

test "a location isn't named by its path in a healthy program's container" with scenarios {
  cases = holding(sdb1(145, "/srv/aid"), "cases/f")
  recording = freezes_holding([(cases, cases)], holding(sdb1(90, "/data"), "spool/m"))
  with_tool(() => {
    expect ranking_in(recording) == """
      Locations that separate the victims from the healthy programs
        score  episodes  victims  healthy  location
         100%    1 of 1   2 of 2   0 of 1  folder /srv/aid/cases (ext4 /dev/sdb1, mount 145)

      Locations that victims held, but that don't set them apart
        victims  healthy  location
         2 of 2   1 of 1  file system /srv/aid (ext4 /dev/sdb1, mount 145)
      """
  })
}

test "two disks that were one device in turn are added up, but each names its own folders"
    with scenarios {
  imports = holding(sdb1(47, "/mnt/new"), "import/f")
  cases = holding(sdb1(48, "/srv/aid"), "cases/2027/f")
  with_tool(() => {
    expect ranking_in(freezes_holding([(imports, imports), (cases, cases)], mail_spool())) == """
      Locations that separate the victims from the healthy programs
        score  episodes  victims  healthy  location
         100%    2 of 2   4 of 4   0 of 2  file system /mnt/new (ext4 /dev/sdb1, mount 47)
          50%    1 of 2   2 of 2   0 of 1  folder /srv/aid/cases/2027 (ext4 /dev/sdb1, mount 48)
          50%    1 of 2   2 of 2   0 of 1  folder /mnt/new/import (ext4 /dev/sdb1, mount 47)
      """
  })
}

test "a message queue that the victims share doesn't outrank their folder" with scenarios {
  aid = holding(system_disk, "srv/aid/f")
  recording = office_recording([
    listed_life(1, [together([aid, unlisted(25, "/jobs")])], "..DDDDD."),
    listed_life(2, [together([aid, unlisted(25, "/jobs")])], "..DDDDD."),
    listed_life(3, [aid], "........"),
    listed_life(4, [mail_spool()], "........"),
  ])
  with_tool(() => {
    expect ranking_in(recording) == """
      Locations that separate the victims from the healthy programs
        score  episodes  victims  healthy  location
          50%    1 of 1   2 of 2   1 of 2  folder /srv/aid (ext4 /dev/sda1, mount 21)

      Locations that victims held, but that don't set them apart
        victims  healthy  location
         2 of 2   2 of 2  file system / (ext4 /dev/sda1, mount 21)
      """
  })
}

test "a file at the top of a share that was listed before it was unmounted still counts"
    with scenarios {
  unmounted = unlisted(45, "/aid.db")
  recording = office_recording([
    listed_life(1, [no_files(), unmounted], "......DDDDD."),
    listed_life(2, [no_files(), unmounted], "......DDDDD."),
    listed_life(
      3,
      [holding(nfs(45, "/nas", "depot", "/"), "aid.db"), mail_spool()],
      "............",
    ),
  ])
  with_tool(() => {
    expect ranking_in(recording) == """
      Locations that separate the victims from the healthy programs
        score  episodes  victims  healthy  location
         100%    1 of 1   2 of 2   0 of 1  file system of unlisted mount 45
      """
  })
}

test "so do a deeper file and an open folder on a mount that was never listed" with scenarios {
  file = unlisted(45, "/cases/a")
  folder = unlisted(45, "/cases", is_folder: true)
  recording = freezes_holding([(file, folder)], together([mail_spool(), unlisted(25, "/jobs")]))
  with_tool(() => {
    expect ranking_in(recording) == """
      Locations that separate the victims from the healthy programs
        score  episodes  victims  healthy  location
         100%    1 of 1   2 of 2   0 of 1  folder /cases of unlisted mount 45
         100%    1 of 1   2 of 2   0 of 1  file system of unlisted mount 45
      """
  })
}
