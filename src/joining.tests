// What the report says of programs that joined by name.
import server/scenarios
import ./fake_files { aid_file, mail_spool }
import ./recording { Event }
import ./sketches { Sketch, half_seconds, joiner, recording_of, sketch }
import ./tool { report_on, with_tool }

test "a restarted program and a new job are in the episode that they froze in" with scenarios {
  programs = [
    sketch("mail", "..........").listed([mail_spool()]),
    joiner("intake", 5, ".......DD.").listed([aid_file()]),
    joiner("payroll", 6, "..x").listed([aid_file()]),
    joiner("payroll", 8, "--....DDD.").listed([aid_file()]),
    joiner("backup", 9, "---.DDDDD.").listed([aid_file()]),
  ]
  recording = recording_of(programs, half_seconds).seeking(["payroll", "backup", "intake"])
  with_tool(() => {
    expect report_on(recording) == """
      Watched 5 programs for 4.50s from 2027-01-08T09:20:00.000Z, and found 1 episode.

      Locations that separate the victims from the healthy programs
        score  episodes  victims  healthy  location
         100%    1 of 1   3 of 3   0 of 1  folder /nas/aid (nfs4 depot:/, mount 45)
         100%    1 of 1   3 of 3   0 of 1  file system /nas (nfs4 depot:/, mount 45)

      Episode 1 at 2027-01-08T09:20:02.000Z, for 2.00s
        first     +0.00s  backup (9)   stalled for 2.00s
        followed  +1.00s  payroll (8)  stalled for 1.00s
        followed  +1.50s  intake (5)   stalled for 0.50s
        kept working: mail (1)

      Names
        joined  episodes  led  name
             2         1    0  payroll
             1         1    1  backup
             1         1    0  intake

      Programs
        mail (1)     0 stalls
        intake (5)   1 stall, 0.50s in all; joined after 0.00s
        payroll (8)  1 stall, 1.00s in all; joined after 1.00s
        backup (9)   1 stall, 2.00s in all; joined after 1.50s

      """
  })
}

test "programs that join during an episode are judged by what was seen of them" with scenarios {
  programs = [
    sketch("intake", ".DDDDDD..").listed([aid_file()]),
    sketch("payroll", "...DDDD..").listed([aid_file()]),
    sketch("mail", ".........").listed([mail_spool()]),
    joiner("web", 14, "-..").listed([]),
    Sketch { ..joiner("web", 13, "-.......").listed([mail_spool()]), delay: 250 },
    joiner("web", 11, "---......").listed([aid_file()]),
    joiner("web", 10, "----DDD..").listed([aid_file()]),
    joiner("web", 12, "------...").listed([aid_file()]),
  ]
  with_tool(() => {
    expect report_on(recording_of(programs, half_seconds)) == """
      Watched 8 programs for 4.00s from 2027-01-08T09:20:00.000Z, and found 1 episode.

      Locations that separate the victims from the healthy programs
        score  episodes  victims  healthy  location
         100%    1 of 1   3 of 3   0 of 2  folder /nas/aid (nfs4 depot:/, mount 45)
         100%    1 of 1   3 of 3   0 of 2  file system /nas (nfs4 depot:/, mount 45)

      Episode 1 at 2027-01-08T09:20:00.500Z, for 2.50s
        maybe first  +0.00s  intake (1)   stalled for 2.50s
        followed     +1.00s  payroll (2)  stalled for 1.50s
        maybe first  +1.50s  web (10)     stalled for 1.00s
        kept working: mail (3), web (13)
        couldn't tell: web (14), web (11)

      Names
        joined  episodes  led  name
             5         1    0  web

      Programs
        intake (1)   1 stall, 2.50s in all
        payroll (2)  1 stall, 1.50s in all
        mail (3)     0 stalls
        web (14)     0 stalls; joined after 0.50s; not sampled for 3.00s
        web (10)     1 stall, 1.00s in all; joined after 2.00s

      """
  })
}

test "a number's second owner has neither the first one's wait nor its files" with scenarios {
  programs = [
    sketch("intake", "..DD..DD.").listed([aid_file()]),
    sketch("mail", ".........").listed([mail_spool()]),
    Sketch { ..sketch("backup", "..D").listed([aid_file()]), pid: 7 },
    joiner("payroll", 7, "---D..DD.").listed([]),
  ]
  recording = recording_of(programs, half_seconds).plus([
    Event { at: 1200, pid: 7, saw: :exit },
    Event { at: 1500, pid: 7, saw: :files_unreadable("permission denied") },
  ])
  with_tool(() => {
    expect report_on(recording.sorted()) == """
      Watched 4 programs for 4.00s from 2027-01-08T09:20:00.000Z, and found 1 episode.
      Left out 1 freeze of fewer than 2 programs (see --min-victims).

      Locations that separate the victims from the healthy programs
        score  episodes  victims  healthy  location
         100%    1 of 1   1 of 1   0 of 1  folder /nas/aid (nfs4 depot:/, mount 45)
         100%    1 of 1   1 of 1   0 of 1  file system /nas (nfs4 depot:/, mount 45)

      Episode 1 at 2027-01-08T09:20:03.000Z, for 0.50s
        maybe first  +0.00s  intake (1)     stalled for 0.50s
        maybe first  +0.00s  payroll (7#2)  stalled for 0.50s
        kept working: mail (2)

      Names
        joined  episodes  led  name
             1         1    0  payroll

      Programs
        intake (1)     2 stalls, 1.00s in all
        mail (2)       0 stalls
        backup (7)     0 stalls; exited after 1.20s
        payroll (7#2)  1 stall, 0.50s in all; joined after 1.50s; couldn't list its files: permission denied

      """
  })
}

test "a name counts its reported episodes, and leads if all who didn't follow had it"
    with scenarios {
  programs = [
    joiner("db", 30, ".DDDD.DD....").listed([]),
    joiner("db", 31, ".DDDD.......").listed([]),
    joiner("app", 40, "...DD.DD.DD.").listed([]),
  ]
  recording = recording_of(programs, half_seconds)
    .seeking(["db", "cron", "app"])
    .plus([Event { at: 2500, pid: 31, saw: :name("writer") }])
  with_tool(() => {
    expect report_on(recording) == """
      Watched 3 programs for 5.50s from 2027-01-08T09:20:00.000Z, and found 2 episodes.
      Left out 1 freeze of fewer than 2 programs (see --min-victims).

      No episode had both a victim and a healthy program whose files could be compared.

      Episode 1 at 2027-01-08T09:20:00.500Z, for 1.50s
        maybe first  +0.00s  db (30)      stalled for 1.50s
        maybe first  +0.00s  writer (31)  stalled for 1.50s
        followed     +1.00s  app (40)     stalled for 0.50s

      Episode 2 at 2027-01-08T09:20:03.000Z, for 0.50s
        maybe first  +0.00s  db (30)   stalled for 0.50s
        maybe first  +0.00s  app (40)  stalled for 0.50s
        kept working: writer (31)

      Names
        joined  episodes  led  name
             2         2    1  db
             0         0    0  cron
             1         2    0  app

      Programs
        db (30)      2 stalls, 2.00s in all; joined after 0.00s
        writer (31)  1 stall, 1.50s in all; joined after 0.00s
        app (40)     3 stalls, 1.50s in all; joined after 0.00s

      """
  })
}

test "workers to which nothing happens are only counted" with scenarios {
  programs = [
    joiner("web", 7, "..x").listed([]),
    joiner("web", 7, "--..x").listed([]),
    joiner("web", 8, "--").listed([]),
    joiner("web", 7, "----------..").listed([]),
  ]
  recording = recording_of(programs, half_seconds).plus([Event { at: 1010, pid: 8, saw: :exit }])
  with_tool(() => {
    expect report_on(recording) == """
      Watched 4 programs for 5.50s from 2027-01-08T09:20:00.000Z, and found 0 episodes.

      Names
        joined  episodes  led  name
             4         0    0  web

      """
  })
}
