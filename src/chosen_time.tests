import random
import time
import server/scenarios { CommandResult, run_command }
import ./fake_files { holding, nfs, sdb1, system_disk, together }
import ./locations { Listing, Mount }
import ./office_model { make_office }
import ./recording { Event }
import ./report
import ./sketches { Recording, Sketch, half_seconds, history_of, joiner, recording_of, sketch }
import ./tool { report_on, with_tool }

// The times are in milliseconds since a sketched recording began.
fn between(from: Int?, to: Int?) -> ChosenTime {
  began = recording_of([]).header.began
  ChosenTime {
    from: from.map(ms => began + Duration.from_ms(ms)),
    to: to.map(ms => began + Duration.from_ms(ms)),
  }
}

fn outline(covered: Covered) -> Text {
  spans = covered.freezes.map(freeze => "{freeze.span.from}-{freeze.span.to}")
  (spans + ["{covered.stalls_left_out} left out"]).join(", ")
}

test "a stall that ends at the first time, or begins at the second, is outside" {
  history = history_of([sketch("a", "DDD.DDD.DDD")])
  expect outline(between(200, 800).cover(history)) == "400-600, 2 left out"
  expect outline(between(199, 800).cover(history)) == "0-200, 400-600, 1 left out"
  expect outline(between(200, 801).cover(history)) == "400-600, 800-1000, 1 left out"
  expect outline(between(200, 400).cover(history)) == "3 left out"
}

test "a time may be missing, or outside the recording" {
  history = history_of([sketch("a", "DDD.DDD")])
  expect outline(
    between(each(none, some(-5), some(0)), each(none, some(600), some(9000))).cover(history)
  ) == "0-200, 400-600, 0 left out"
  expect outline(between(300, none).cover(history)) == "400-600, 1 left out"
  expect outline(between(none, 300).cover(history)) == "0-200, 1 left out"
  expect outline(each(between(none, -5), between(9000, none)).cover(history)) == "2 left out"
}

test "each stall of a freeze that's left out is counted, even two of one program" {
  history = history_of([sketch("a", "DDDDDDDD.."), sketch("b", "DDD.DDD...")])
  expect outline(between(800, none).cover(history)) == "3 left out"
}

test "a chain of stalls is covered whole, whichever of them was under way" {
  history = history_of([
    sketch("a", ".DDDD........"),
    sketch("b", "...DDDDDD...."),
    sketch("c", ".......DDDDD."),
  ])
  chosen = each(between(none, 101), between(500, 501), between(1099, none))
  expect chosen.cover(history) == Covered { freezes: freezes.find(history), stalls_left_out: 0 }
}

// It starts from the stalls that were under way, and adds those that overlap them, as rule 4 asks.
test "what's covered matches a plain model" (seed: u64) {
  var rng = random.new(seed)
  history = make_office(edit rng).history
  all = history.programs.values().flat_map(program => program.timeline.stalls)
  for _ in 0..20 {
    from = rng.below(32) * 100 - 100 + rng.below(3) - 1
    to = from + 1 + rng.below(3) + rng.below(2) * (rng.below(20) * 100 + 98)
    var kept = all.filter(stall => max(stall.from, from) < min(stall.to, to))
    for _ in all {
      kept = all.filter(stall => kept.any(other => stall.from < other.to and other.from < stall.to))
    }

    covered = between(from, to).cover(history)
    expect covered.stalls_left_out == all.size - kept.size
    expect covered.freezes
      == freezes.find(history).filter(freeze => kept.any(stall => stall.from == freeze.span.from))
  }
}

fn report_between(chosen: ChosenTime, sketches: [Sketch]) -> Text {
  report.write(history_of(sketches), report.Options { min_victims: 2, top: 10, chosen })
}

test "one stall that's left out for its time isn't counted again as a freeze" {
  expect report_between(between(200, none), [sketch("a", "DDD.")])
    .contains("0 episodes.\nLeft out 1 stall outside the chosen time (see --from and --to).\n\n")
}

test "a leader whose stall ended before --from still leads, and its follower isn't blamed" {
  sketches = [
    sketch("leader", ".DDDD................", "/nas/aid/a"),
    sketch("second", "...DDDDDDDDDDDDDDDDD.", "/nas/aid/b"),
    sketch("third", ".........DDDDDDDDDDD.", "/nas/aid/c"),
    sketch("mail", ".....................", "/var/mail/d"),
  ]
  written = report_between(between(1000, none), sketches)
  expect written.contains("first     +0.00s  leader (1)")
    and written == report_between(ChosenTime {}, sketches)
}

const nas = nfs(45, "/nas", "depot", "/")
const usb = sdb1(47, "/usb", "vfat")

fn and_log(mount: Mount, file: Str) -> Listing {
  together([holding(mount, file), holding(system_disk, "var/log/a")])
}

// The share freezes twice, and the disk once in between. Backup also stalls once by itself.
fn night(began: Str = "2027-01-08T09:20:00Z") -> Recording {
  programs = [
    sketch("intake", "..DDDD..............DDD..").listed([and_log(nas, "aid/a")]),
    sketch("payroll", "....DD..............DDD..").listed([and_log(nas, "aid/b")]),
    sketch("backup", "........DD..DDDDD........").listed([and_log(usb, "old/x")]),
    sketch("scan", "..............DDD........").listed([and_log(usb, "old/y")]),
  ]
  var recording = recording_of(programs, half_seconds).sorted()
  recording.header.began = time.parse(began) else panic("it's a time")
  recording
}

test "the ranking and the episodes come from the chosen time alone" with scenarios {
  with_tool(() => {
    expect report_on(night(), "--from 2027-01-08T09:20:05Z --to 2027-01-08T09:20:09Z") == """
      Watched 4 programs for 12.00s from 2027-01-08T09:20:00.000Z, and found 1 episode.
      Left out 5 stalls outside the chosen time (see --from and --to).

      Locations that separate the victims from the healthy programs
        score  episodes  victims  healthy  location
         100%    1 of 1   2 of 2   0 of 2  folder /usb/old (vfat /dev/sdb1, mount 47)
         100%    1 of 1   2 of 2   0 of 2  file system /usb (vfat /dev/sdb1, mount 47)

      Locations that victims held, but that don't set them apart
        victims  healthy  location
         2 of 2   2 of 2  folder /var/log (ext4 /dev/sda1, mount 21)
         2 of 2   2 of 2  file system / (ext4 /dev/sda1, mount 21)

      Episode 1 at 2027-01-08T09:20:06.000Z, for 2.00s
        first     +0.00s  backup (3)  stalled for 2.00s
        followed  +1.00s  scan (4)    stalled for 1.00s
        kept working: intake (1), payroll (2)

      Programs
        intake (1)   2 stalls, 2.50s in all
        payroll (2)  2 stalls, 1.50s in all
        backup (3)   2 stalls, 2.50s in all
        scan (4)     1 stall, 1.00s in all

      """
  })
}

test "a stall that begins at --to is outside, and --min-victims counts only what's inside"
    with scenarios {
  with_tool(() => {
    expect report_on(night(), "--to 2027-01-08T09:20:06.000Z") == """
      Watched 4 programs for 12.00s from 2027-01-08T09:20:00.000Z, and found 1 episode.
      Left out 4 stalls outside the chosen time (see --from and --to).
      Left out 1 freeze of fewer than 2 programs (see --min-victims).

      Locations that separate the victims from the healthy programs
        score  episodes  victims  healthy  location
         100%    1 of 1   2 of 2   0 of 2  folder /nas/aid (nfs4 depot:/, mount 45)
         100%    1 of 1   2 of 2   0 of 2  file system /nas (nfs4 depot:/, mount 45)

      Locations that victims held, but that don't set them apart
        victims  healthy  location
         2 of 2   2 of 2  folder /var/log (ext4 /dev/sda1, mount 21)
         2 of 2   2 of 2  file system / (ext4 /dev/sda1, mount 21)

      Episode 1 at 2027-01-08T09:20:01.000Z, for 1.50s
        first     +0.00s  intake (1)   stalled for 1.50s
        followed  +1.00s  payroll (2)  stalled for 0.50s
        kept working: backup (3), scan (4)

      Programs
        intake (1)   2 stalls, 2.50s in all
        payroll (2)  2 stalls, 1.50s in all
        backup (3)   2 stalls, 2.50s in all
        scan (4)     1 stall, 1.00s in all

      """
  })
}

test "a stall that's printed as ending at --from is outside, at any offset" with scenarios {
  from = each("2027-01-08T10:20:08.297+01:00", "2027-01-07T23:50:08.297-09:30")
  with_tool(() => {
    expect report_on(night("2027-01-08T09:20:00.297467Z"), "--from {from}") == """
      Watched 4 programs for 12.00s from 2027-01-08T09:20:00.297Z, and found 1 episode.
      Left out 5 stalls outside the chosen time (see --from and --to).

      Locations that separate the victims from the healthy programs
        score  episodes  victims  healthy  location
         100%    1 of 1   2 of 2   0 of 2  folder /nas/aid (nfs4 depot:/, mount 45)
         100%    1 of 1   2 of 2   0 of 2  file system /nas (nfs4 depot:/, mount 45)

      Locations that victims held, but that don't set them apart
        victims  healthy  location
         2 of 2   2 of 2  folder /var/log (ext4 /dev/sda1, mount 21)
         2 of 2   2 of 2  file system / (ext4 /dev/sda1, mount 21)

      Episode 1 at 2027-01-08T09:20:10.297Z, for 1.00s
        maybe first  +0.00s  intake (1)   stalled for 1.00s
        maybe first  +0.00s  payroll (2)  stalled for 1.00s
        kept working: backup (3), scan (4)

      Programs
        intake (1)   2 stalls, 2.50s in all
        payroll (2)  2 stalls, 1.50s in all
        backup (3)   2 stalls, 2.50s in all
        scan (4)     1 stall, 1.00s in all

      """
  })
}

test "stalls are covered at their full length, and a name counts only their episodes"
    with scenarios {
  programs = [
    sketch("mail", ".........................").listed([and_log(system_disk, "var/spool/m")]),
    joiner("intake", 5, "..DDDD........DDDDD......").listed([and_log(nas, "aid/a")]),
    joiner("payroll", 7, "....DD..x").listed([and_log(nas, "aid/b")]),
    joiner("payroll", 7, "----------..DDDDDDD......").listed([and_log(nas, "aid/b")]),
  ]
  recording = recording_of(programs, half_seconds).sorted()
  with_tool(() => {
    expect report_on(recording, "--from 2027-01-08T09:20:07.600Z --to 2027-01-08T09:20:07.900Z")
      == """
        Watched 4 programs for 12.00s from 2027-01-08T09:20:00.000Z, and found 1 episode.
        Left out 2 stalls outside the chosen time (see --from and --to).

        Locations that separate the victims from the healthy programs
          score  episodes  victims  healthy  location
           100%    1 of 1   2 of 2   0 of 1  folder /nas/aid (nfs4 depot:/, mount 45)
           100%    1 of 1   2 of 2   0 of 1  file system /nas (nfs4 depot:/, mount 45)

        Locations that victims held, but that don't set them apart
          victims  healthy  location
           2 of 2   1 of 1  folder /var/log (ext4 /dev/sda1, mount 21)
           2 of 2   1 of 1  file system / (ext4 /dev/sda1, mount 21)

        Episode 1 at 2027-01-08T09:20:06.000Z, for 3.00s
          first     +0.00s  payroll (7#2)  stalled for 3.00s
          followed  +1.00s  intake (5)     stalled for 2.00s
          kept working: mail (1)

        Names
          joined  episodes  led  name
               1         1    0  intake
               2         1    1  payroll

        Programs
          mail (1)       0 stalls
          intake (5)     2 stalls, 3.50s in all; joined after 0.00s
          payroll (7)    1 stall, 0.50s in all; joined after 0.00s; exited after 4.00s
          payroll (7#2)  1 stall, 3.00s in all; joined after 5.00s

        """
  })
}

test "finding nothing in the chosen time is no error" with scenarios {
  with_tool(() => {
    expect report_on(night(), "--from 2027-01-07T02:00:00Z --to 2027-01-07T03:00:00Z") == """
      Watched 4 programs for 12.00s from 2027-01-08T09:20:00.000Z, and found 0 episodes.
      Left out 7 stalls outside the chosen time (see --from and --to).

      Programs
        intake (1)   2 stalls, 2.50s in all
        payroll (2)  2 stalls, 1.50s in all
        backup (3)   2 stalls, 2.50s in all
        scan (4)     1 stall, 1.00s in all

      """
  })
}

test "times that take in the whole recording change nothing" with scenarios {
  from = each("", "--from 2027-01-08T09:20:00Z", "--from 0000-01-01T00:00:00Z")
  to = each("", "--to 2027-01-08T09:20:12Z", "--to 9999-12-31T23:59:59.999Z")
  with_tool(() => {
    expect report_on(night(), "{from} {to}") == report_on(night())
  })
}

test "what's finer than a millisecond is dropped from every time, even before 1970" with scenarios {
  minute = each("2027-01-08T09:20", "1969-12-31T23:59")
  (option, second, left_out) = each(
    ("--from", "02.499", 0),
    ("--from", "02.500", 2),
    ("--to", "10.000", 2),
    ("--to", "10.001", 0),
  )
  recording = night("{minute}:00.000{each("", "5", "999")}Z")
  with_tool(() => {
    report = report_on(recording, "{option} {minute}:{second}{each("", "999")}Z")
    expect report.contains("\nLeft out 2 stalls outside") == (left_out == 2)
    expect report.contains("and found 3 episodes.") == (left_out == 0)
  })
}

test "a --from that isn't before --to is a wrong command line, which names both" with scenarios {
  to = each("2027-01-08T10:20:01+01:00", "2027-01-08T09:20:01.0009Z", "2027-01-08T09:20:00.999Z")
  with_tool(() => {
    expect run_command("report --from 2027-01-08T09:20:01Z --to {to}", input: night().text())
      == CommandResult { exit_code: 2, stderr: "stalls: --from must be before --to (see --help)\n" }
  })
}

test "what isn't a date and time is a wrong command line, which names the option" with scenarios {
  (option, other) = each(("--from", "--to"), ("--to", "--from"))
  text = each("02:10", "", "2027-01-08", "2027-01-08T09:20:00", "2027-02-30T09:20:00Z")
  with_tool(() => {
    result =
      run_command("report {option}={text} {other} 2027-01-08T09:20:01Z", input: night().text())
    expect result.exit_code == 2 and result.stdout == ""
    expect result.stderr.contains(option) and not result.stderr.contains(other)
  })
}

test "watch and record don't take a chosen time" with scenarios {
  (command, option) = (each("watch", "record"), each("--from", "--to"))
  hint = if command == "watch" and option == "--to" { ". Did you mean --top?" } else { "" }
  with_tool(() => {
    expect run_command("{command} 7 {option} 2027-01-08T09:20:01Z") == CommandResult {
      exit_code: 2,
      stderr: "stalls: unknown option {option}{hint} (see --help)\n",
    }
  })
}

test "damage outside the chosen time is still refused" with scenarios {
  var recording = recording_of([sketch("mail", ".....").listed([])], half_seconds)
  recording.events.insert(5, Event { at: 2000, pid: 9, saw: :working })
  option = each("--to 2027-01-08T09:20:01Z", "--from 2027-01-08T09:20:03Z")
  with_tool(() => {
    expect run_command("report {option}", input: recording.text()) == CommandResult {
      exit_code: 1,
      stderr: "stalls: line 7: this process isn't in the header\n",
    }
  })
}
