import random
import server/scenarios
import ./fake_files { holding, nfs, system_disk, together }
import ./locations { Mount }
import ./office_model { make_office }
import ./sketches { Sketch, half_seconds, history_of, joiner, recording_of, sketch }
import ./tool { report_on, with_tool }

fn report_of(sketches: [Sketch], min_victims: Size = 2, top: Size = 10) -> Text {
  write(history_of(sketches), Options { min_victims, top })
}

test "a whole report" {
  report = report_of([
    sketch("intake", "..DDDDDD.....DDDD...", "/nas/aid/cases/a.db /var/log/intake"),
    sketch("payroll", "....DDDD.....DDD....", "/nas/aid/pay/b.db /var/log/payroll"),
    sketch("backup", "....................", "/nas/old/c.tar /var/log/backup"),
    sketch("mail", "...      .........x", "/var/log/mail"),
  ])
  expect report == """
    Watched 4 programs for 1.90s from 2027-01-08T09:20:00.000Z, and found 2 episodes.

    Locations that separate the victims from the healthy programs
      score  episodes  victims  healthy  location
       100%    2 of 2   4 of 4   0 of 3  folder /nas/aid (nfs4 depot:/share, mount 45)
        50%    2 of 2   2 of 4   0 of 3  folder /nas/aid/cases (nfs4 depot:/share, mount 45)
        50%    2 of 2   2 of 4   0 of 3  folder /nas/aid/pay (nfs4 depot:/share, mount 45)
        33%    1 of 2   2 of 2   1 of 2  file system /nas (nfs4 depot:/share, mount 45)

    Locations that victims held, but that don't set them apart
      victims  healthy  location
       4 of 4   3 of 3  folder /var/log (ext4 /dev/sda1, mount 21)
       4 of 4   3 of 3  file system / (ext4 /dev/sda1, mount 21)

    Episode 1 at 2027-01-08T09:20:00.200Z, for 0.50s
      first     +0.00s  intake (1)   stalled for 0.50s
      followed  +0.20s  payroll (2)  stalled for 0.30s
      kept working: backup (3)
      couldn't tell: mail (4)

    Episode 2 at 2027-01-08T09:20:01.300Z, for 0.30s
      maybe first  +0.00s  intake (1)   stalled for 0.30s
      maybe first  +0.00s  payroll (2)  stalled for 0.20s
      kept working: backup (3), mail (4)

    Programs
      intake (1)   2 stalls, 0.80s in all
      payroll (2)  2 stalls, 0.50s in all
      backup (3)   0 stalls
      mail (4)     0 stalls; not sampled for 0.80s; exited after 1.80s

    """
}

test "a program that stalls alone is only ranked on request" {
  sketches = [sketch("a", "DDDD", "/nas/x"), sketch("b", "....", "/x")]
  expect report_of(sketches)
    .contains("found 0 episodes.\nLeft out 1 freeze of fewer than 2 programs")
  expect not report_of(sketches).contains("/nas")
  expect report_of(sketches, min_victims: 1)
    .contains("100%    1 of 1   1 of 1   0 of 1  file system /nas")
}

test "a freeze that's left out has no part in the ranking of the others" {
  report = report_of([
    sketch("a", "DDD.....", "/aid/x"),
    sketch("b", "DDD.....", "/aid/y"),
    sketch("alone", "....DDD.", "/nas/x"),
  ])
  expect report.contains("Left out 1 freeze") and not report.contains("/nas")
  expect report.contains("100%    1 of 1   2 of 2   0 of 1  folder /aid")
}

test "the ranking that's printed matches a plain model, row for row" (seed: u64) {
  var rng = random.new(seed)
  for _ in 0..10 {
    office = make_office(edit rng)
    min_victims = 1 + rng.below(3)
    printed = write(office.history, Options { min_victims, top: 20 })
      .lines()
      .filter(line => line.contains(", mount "))
      .map(line => line.cut('(').0.words().list().join(" "))

    expected = office.rows(min_victims)
    expect printed.sorted() == expected.keys().sorted()
    expect printed.map(row => -expected[row]).is_sorted()
  }
}

test "a victim that was only seen later isn't printed as a follower" {
  report = report_of([sketch("a", "..DDDDDDDD"), sketch("b", "..    DDDD")])
  expect report.contains("maybe first  +0.00s  a (1)")
    and report.contains("maybe first  +0.40s  b (2)")
}

test "it says so when nothing separates them, and when there's nobody to compare with" {
  victims: List<Sketch> = [sketch("a", "DDDD", "/nas/x"), sketch("b", "DDDD", "/nas/y")]
  expect report_of(victims + [sketch("c", "....", "/nas/z")]).contains("No location separates")

  blind = report_of(victims + [sketch("c", "....", none)])
  expect blind.contains("No episode had both")
    and blind.contains("2 of 2   0 of 0  file system /nas")
  expect blind.contains("c (3)  0 stalls; couldn't list its files: access is denied")
}

test "a long list is cut short, and says so" {
  sketches = [
    sketch("a", "DDDD", "/a/x /b/x /c/x"),
    sketch("b", "DDDD", "/a/x"),
    sketch("c", "....", "/x"),
  ]
  expect report_of(sketches, top: 1).contains("folder /a (ext4 /dev/sda1, mount 21)\n  and 2 more")
}

test "no name or path can send codes to the terminal" {
  clear = "\u{1b}[2J"
  report = report_of([
    sketch(clear, "DDDD", "/{clear}/x"),
    sketch("b", "DDDD"),
    sketch(clear, "...."),
    joiner(clear, 9, "DDDD"),
  ])
  expect report.contains("[2J") and not report.contains("\u{1b}")
}

test "a program that joined is only listed if it stalled, went unsampled or had a failed reading" {
  report = report_of([
    sketch("given", "..x"),
    joiner("quiet", 1, "--..x"),
    joiner("stalls", 1, "----DDDx"),
    joiner("unseen", 9, "---...    ..."),
    joiner("brief", 8, "-----   x"),
    joiner("denied", 7, "------.......", none),
  ])
  expect report.cut_text("\nPrograms\n").1?.lines() == [
    "  given (1)     0 stalls; exited after 0.20s",
    "  stalls (1#3)  1 stall, 0.20s in all; joined after 0.40s; exited after 0.70s",
    "  unseen (9)    0 stalls; joined after 0.30s; not sampled for 0.50s",
    "  denied (7)    0 stalls; joined after 0.60s; couldn't list its files: access is denied",
  ]

  expect not report_of([joiner("quiet", 1, "-----..x")]).contains("Programs")
}

// The numbers are all that may differ, so nothing can have passed from one owner to the next.
test "a report is the same whether or not the programs' numbers were reused" (seed: u64) {
  var rng = random.new(seed)
  var reusing = List<Sketch>(), apart = List<Sketch>()
  for pid in 1..=3 {
    var tick = rng.below(3)
    for owner in 1..=3 {
      life =
        List.filled_by(rng.below(5), _ => rng.choice(["..", "DD", "DDD", " "]) else "").join("")
      samples = "-".repeat(tick) + life + "x"
      paths = rng.choice([some("/nas/aid/x"), some("/log/x"), none]) else none
      reusing.push(joiner("web", pid, samples, paths))
      apart.push(joiner("web", pid * 100 + owner, samples, paths))
      tick += life.size + rng.below(2)
    }
  }

  var expected = report_of(apart)
  for pid in 1..=3 {
    expected = expected.replace("({pid}01)", "({pid})").replace("({pid}0", "({pid}#")
  }

  expect report_of(reusing).words().list() == expected.words().list()
}

test "a name hasn't led if a program that was given by number may have, even one of that name" {
  (given, led) = each(("..DDD..", 0), ("....DDD", 1))
  report = report_of([sketch("db", given), joiner("db", 5, "..DDDDD")])
  expect report.contains("  joined  episodes  led  name\n       1         1    {led}  db\n")
}

test "--top cuts each of the two lists short" with scenarios {
  nas = nfs(45, "/nas", "depot", "/")
  log = holding(system_disk, "var/log/a")
  programs = [
    sketch("intake", ".DDD..").listed([together([holding(nas, "aid/cases/a"), log])]),
    sketch("payroll", ".DDD..").listed([together([holding(nas, "aid/pay/b"), log])]),
    sketch("mail", "......").listed([log]),
  ]
  with_tool(() => {
    expect report_on(recording_of(programs, half_seconds), "--top 1") == """
      Watched 3 programs for 2.50s from 2027-01-08T09:20:00.000Z, and found 1 episode.

      Locations that separate the victims from the healthy programs
        score  episodes  victims  healthy  location
         100%    1 of 1   2 of 2   0 of 1  folder /nas/aid (nfs4 depot:/, mount 45)
        and 3 more (see --top)

      Locations that victims held, but that don't set them apart
        victims  healthy  location
         2 of 2   1 of 1  folder /var/log (ext4 /dev/sda1, mount 21)
        and 1 more (see --top)

      Episode 1 at 2027-01-08T09:20:00.500Z, for 1.00s
        maybe first  +0.00s  intake (1)   stalled for 1.00s
        maybe first  +0.00s  payroll (2)  stalled for 1.00s
        kept working: mail (3)

      Programs
        intake (1)   1 stall, 1.00s in all
        payroll (2)  1 stall, 1.00s in all
        mail (3)     0 stalls

      """
  })
}

test "a folder is one location through a bind mount, and the kernel's files are none"
    with scenarios {
  srv = Mount { ..system_disk, id: 30, device: "8:2", point: "/srv", source: "/dev/sda2" }
  bound = Mount { ..srv, id: 31, root: "/aid/forms", point: "/home/ann/forms" }
  proc = Mount { id: 5, device: "0:5", root: "/", point: "/proc", kind: "proc", source: "proc" }
  dev = Mount { id: 6, device: "0:6", root: "/", point: "/dev", kind: "devtmpfs", source: "udev" }
  files = together([
    holding(srv, "aid/db/a"),
    holding(srv, "aid/forms/a"),
    holding(proc, "meminfo"),
    holding(dev, "null"),
  ])
  programs = [
    sketch("intake", ".DDD..").listed([files]),
    sketch("payroll", ".DDD..").listed([files]),
    sketch("mail", "......").listed([holding(bound)]),
  ]
  with_tool(() => {
    expect report_on(recording_of(programs, half_seconds)) == """
      Watched 3 programs for 2.50s from 2027-01-08T09:20:00.000Z, and found 1 episode.

      Locations that separate the victims from the healthy programs
        score  episodes  victims  healthy  location
         100%    1 of 1   2 of 2   0 of 1  folder /srv/aid/db (ext4 /dev/sda2, mount 30)

      Locations that victims held, but that don't set them apart
        victims  healthy  location
         2 of 2   1 of 1  folder /srv/aid/forms (ext4 /dev/sda2, mount 30)
         2 of 2   1 of 1  file system /srv (ext4 /dev/sda2, mount 30)

      Episode 1 at 2027-01-08T09:20:00.500Z, for 1.00s
        maybe first  +0.00s  intake (1)   stalled for 1.00s
        maybe first  +0.00s  payroll (2)  stalled for 1.00s
        kept working: mail (3)

      Programs
        intake (1)   1 stall, 1.00s in all
        payroll (2)  1 stall, 1.00s in all
        mail (3)     0 stalls

      """
  })
}
