// Who the report says "kept working". timeline.tests and work.tests try the rule's parts.
import server/scenarios
import ./fake_files { holding, mail_spool, nfs }
import ./recording { Event }
import ./sketches { Pace, Recording, Sketch, recording_of, sketch }
import ./tool { report_on, with_tool }

// Samples are due every second. Mail is only seen every 3 s, and web and backup each have one gap,
// of 1.5 s and of a millisecond more.
fn barely_seen() -> Recording {
  nas = holding(nfs(45, "/nas", "depot", "/"))
  programs = [
    sketch("intake", ".DDDDDDDD.").listed([nas]),
    sketch("payroll", ".DDDDDDDD.").listed([nas]),
    sketch("mail", ".  .  .  .").listed([nas]),
    sketch("web", "... ......").listed([mail_spool()]),
    sketch("backup", "... ......").listed([nas]),
  ]
  recording_of(programs, Pace { every_ms: 1000, files_every_ms: 5000 })
    .plus([Event { at: 3500, pid: 4, saw: :working }, Event { at: 3501, pid: 5, saw: :working }])
    .sorted()
}

test "a program that had time to stall unseen can't clear the guilty share" with scenarios {
  with_tool(() => {
    expect report_on(barely_seen()) == """
      Watched 5 programs for 9.00s from 2027-01-08T09:20:00.000Z, and found 1 episode.

      Locations that separate the victims from the healthy programs
        score  episodes  victims  healthy  location
         100%    1 of 1   2 of 2   0 of 1  file system /nas (nfs4 depot:/, mount 45)

      Episode 1 at 2027-01-08T09:20:01.000Z, for 7.00s
        maybe first  +0.00s  intake (1)   stalled for 7.00s
        maybe first  +0.00s  payroll (2)  stalled for 7.00s
        kept working: web (4)
        couldn't tell: mail (3), backup (5)

      Programs
        intake (1)   1 stall, 7.00s in all
        payroll (2)  1 stall, 7.00s in all
        mail (3)     0 stalls
        web (4)      0 stalls
        backup (5)   0 stalls

      """
  })
}

test "a gap that's no longer than --min-stall still counts as work" with scenarios {
  with_tool(() => {
    report = report_on(barely_seen(), "--min-stall 3s")
    expect report.contains(
      "33%    1 of 1   2 of 2   2 of 3  file system /nas (nfs4 depot:/, mount 45)"
    )
    expect report.contains("  kept working: mail (3), web (4), backup (5)\n\nPrograms")
  })
}

// Intake and payroll freeze from 1 s to 13 s. Each of the others has a sketch's mark for every
// tenth of a second, and works on once they've run out.
fn long_freeze(others: [(Str, Text)]) -> List<Sketch> {
  frozen = ".".repeat(10) + "D".repeat(121) + "."
  ["intake", "payroll"].map(name => sketch(name, frozen, "/nas/aid/{name}"))
    + others.map(((name, marks)) => sketch(name, marks.pad_end(frozen.size, '.'), "/var/spool/m"))
}

// Marks of work, but for each of these runs, which begins at its tick.
fn work_but_for(runs: [(Int, Str)]) -> Text {
  var marks = ""
  for (tick, run) in runs { marks = marks.pad_end(tick, '.') + run }
  marks
}

test "a little ordinary waiting in a long freeze doesn't cost the ranking" with scenarios {
  programs = long_freeze([
    ("mail", work_but_for([(30, "DDD"), (80, "DDD")])),
    ("tenth", work_but_for([(30, "DDD"), (60, "DDD"), (80, "DDD")])),
    ("long", work_but_for([(30, "DDDD")])),
    ("lone", work_but_for([(30, "DDD.DDD")])),
  ])
  with_tool(() => {
    report = report_on(recording_of(programs))
    expect report.contains(
      "  kept working: mail (3)\n  couldn't tell: tenth (4), long (5), lone (6)\n"
    )
    expect report.contains("100%    1 of 1   2 of 2   0 of 1  folder /nas/aid")
  })
}

test "nor does a little unsampled time, and only what's inside the freeze is measured"
    with scenarios {
  programs = long_freeze([
    ("mail", work_but_for([(1, " ".repeat(13)), (80, "   ")])),
    ("scan", work_but_for([(1, " ".repeat(14))])),
  ])
  with_tool(() => {
    report = report_on(recording_of(programs))
    expect report.contains("  kept working: mail (3)\n  couldn't tell: scan (4)\n")
    expect report.contains("100%    1 of 1   2 of 2   0 of 1  folder /nas/aid")
  })
}
