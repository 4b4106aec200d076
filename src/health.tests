// Who the report says "kept working". timeline.tests and work.tests try the rule's parts.
import server/scenarios
import ./fake_files { aid_file, holding, mail_spool, nfs, sdb1, system_disk }
import ./recording { Event, Pid }
import ./sketches { Pace, Recording, Sketch, half_seconds, recording_of, sketch }
import ./tool { report_on, with_tool }

// Samples are due every second. Mail is only seen every 3 s, and web and backup each have one gap,
// of 1.5 s and of a millisecond more.
fn barely_seen() -> Recording {
  nas = holding(nfs(45, "/nas", "depot", "/"))
  programs = [
    sketch("intake", ".DDDDDDDD.").listed([nas]),
    sketch("payroll", ".DDDDDDDD.").listed([nas]),
    sketch("mail", ".  .  .  .").listed([nas]),
    sketch("web", "... ......").listed([mail_spool()]),
    sketch("backup", "... ......").listed([nas]),
  ]
  recording_of(programs, Pace { every_ms: 1000, files_every_ms: 5000 })
    .plus([Event { at: 3500, pid: 4, saw: :working }, Event { at: 3501, pid: 5, saw: :working }])
    .sorted()
}

test "a program that had time to stall unseen can't clear the guilty share" with scenarios {
  with_tool(() => {
    expect report_on(barely_seen()) == """
      Watched 5 programs for 9.00s from 2027-01-08T09:20:00.000Z, and found 1 episode.

      Locations that separate the victims from the healthy programs
        score  episodes  victims  healthy  location
         100%    1 of 1   2 of 2   0 of 1  file system /nas (nfs4 depot:/, mount 45)

      Episode 1 at 2027-01-08T09:20:01.000Z, for 7.00s
        maybe first  +0.00s  intake (1)   stalled for 7.00s
        maybe first  +0.00s  payroll (2)  stalled for 7.00s
        kept working: web (4)
        couldn't tell: mail (3), backup (5)

      Programs
        intake (1)   1 stall, 7.00s in all
        payroll (2)  1 stall, 7.00s in all
        mail (3)     0 stalls
        web (4)      0 stalls
        backup (5)   0 stalls

      """
  })
}

test "a gap that's no longer than --min-stall still counts as work" with scenarios {
  with_tool(() => {
    report = report_on(barely_seen(), "--min-stall 3s")
    expect report.contains(
      "33%    1 of 1   2 of 2   2 of 3  file system /nas (nfs4 depot:/, mount 45)"
    )
    expect report.contains("  kept working: mail (3), web (4), backup (5)\n\nPrograms")
  })
}

// Intake and payroll freeze from 1 s to 13 s. Each of the others has a sketch's mark for every
// tenth of a second, and works on once they've run out.
fn long_freeze(others: [(Str, Text)]) -> List<Sketch> {
  frozen = ".".repeat(10) + "D".repeat(121) + "."
  ["intake", "payroll"].map(name => sketch(name, frozen, "/nas/aid/{name}"))
    + others.map(((name, marks)) => sketch(name, marks.pad_end(frozen.size, '.'), "/var/spool/m"))
}

// Marks of work, but for each of these runs, which begins at its tick.
fn work_but_for(runs: [(Int, Str)]) -> Text {
  var marks = ""
  for (tick, run) in runs { marks = marks.pad_end(tick, '.') + run }
  marks
}

test "a little ordinary waiting in a long freeze doesn't cost the ranking" with scenarios {
  programs = long_freeze([
    ("mail", work_but_for([(30, "DDD"), (80, "DDD")])),
    ("tenth", work_but_for([(30, "DDD"), (60, "DDD"), (80, "DDD")])),
    ("long", work_but_for([(30, "DDDD")])),
    ("lone", work_but_for([(30, "DDD.DDD")])),
  ])
  with_tool(() => {
    report = report_on(recording_of(programs))
    expect report.contains(
      "  kept working: mail (3)\n  couldn't tell: tenth (4), long (5), lone (6)\n"
    )
    expect report.contains("100%    1 of 1   2 of 2   0 of 1  folder /nas/aid")
  })
}

test "nor does a little unsampled time, and only what's inside the freeze is measured"
    with scenarios {
  programs = long_freeze([
    ("mail", work_but_for([(1, " ".repeat(13)), (80, "   ")])),
    ("scan", work_but_for([(1, " ".repeat(14))])),
  ])
  with_tool(() => {
    report = report_on(recording_of(programs))
    expect report.contains("  kept working: mail (3)\n  couldn't tell: scan (4)\n")
    expect report.contains("100%    1 of 1   2 of 2   0 of 1  folder /nas/aid")
  })
}

test "a program whose state can't be read is on neither side, whatever it holds" with scenarios {
  old_file = holding(sdb1(47, "/usb", "vfat"), "old/x")
  programs = [
    sketch("backup", ".DDD..").listed([old_file]),
    sketch("mail", "......").listed([mail_spool()]),
    sketch("scan", "      ").listed([old_file]),
  ]
  recording = recording_of(programs, half_seconds).plus(List.filled_by(6, tick => Event {
    at: tick * 500,
    pid: 3,
    saw: :state_unreadable("access is denied"),
  }))

  with_tool(() => {
    expect report_on(recording, "--min-victims 1") == """
      Watched 3 programs for 2.50s from 2027-01-08T09:20:00.000Z, and found 1 episode.

      Locations that separate the victims from the healthy programs
        score  episodes  victims  healthy  location
         100%    1 of 1   1 of 1   0 of 1  folder /usb/old (vfat /dev/sdb1, mount 47)
         100%    1 of 1   1 of 1   0 of 1  file system /usb (vfat /dev/sdb1, mount 47)

      Episode 1 at 2027-01-08T09:20:00.500Z, for 1.00s
        first  +0.00s  backup (1)  stalled for 1.00s
        kept working: mail (2)
        couldn't tell: scan (3)

      Programs
        backup (1)  1 stall, 1.00s in all
        mail (2)    0 stalls
        scan (3)    0 stalls; not sampled for 2.50s; couldn't read its state: access is denied

      """
  })
}

// The threads that wait at each half second, from the first on.
fn waits(pid: Pid, threads: [List<Int>]) -> List<Event> {
  List.filled_by(threads.size, index => Event {
    at: 500 + index * 500,
    pid,
    saw: :waiting(threads[index]),
  })
}

test "threads that take turns keep working, but two whose waits overlap make one stall"
    with scenarios {
  programs = [
    sketch("intake", ".    ..").listed([aid_file()]),
    sketch("payroll", "...DD..").listed([aid_file()]),
    sketch("db", ".     .").listed([holding(system_disk, "var/lib/db/x")]),
  ]
  recording = recording_of(programs, half_seconds)
    .plus(waits(1, [[11], [11, 12], [11, 12], [12]]))
    .plus(waits(3, [[31], [32], [31], [32], [31]]))
  with_tool(() => {
    expect report_on(recording.sorted()) == """
      Watched 3 programs for 3.00s from 2027-01-08T09:20:00.000Z, and found 1 episode.

      Locations that separate the victims from the healthy programs
        score  episodes  victims  healthy  location
         100%    1 of 1   2 of 2   0 of 1  folder /nas/aid (nfs4 depot:/, mount 45)
         100%    1 of 1   2 of 2   0 of 1  file system /nas (nfs4 depot:/, mount 45)

      Episode 1 at 2027-01-08T09:20:00.500Z, for 1.50s
        first     +0.00s  intake (1)   stalled for 1.50s
        followed  +1.00s  payroll (2)  stalled for 0.50s
        kept working: db (3)

      Programs
        intake (1)   1 stall, 1.50s in all
        payroll (2)  1 stall, 0.50s in all
        db (3)       0 stalls

      """
  })
}
