# stalls

Sometimes several programs on a Linux server freeze together for a few seconds, and then recover.
`stalls` finds the folder or file system that's most likely to blame. It samples the programs for
uninterruptible waits, notes which files they have open, and ranks the locations that the frozen
programs held and the others didn't. It never opens a suspect file itself, since that could freeze it too.

## Trying it

You need `stet`, a C compiler and, for this example, Python 3. Run these from the top of the checkout:

    stet release -o out/stalls
    out/stalls watch $(python3 example/freeze.py)

The example starts three small programs, and prints their process numbers. Two of them have files in a
folder named `aid`, and stall one after the other. After about four seconds they all exit, and you get a
report that begins like this, with your own machine's names and numbers:

    Watched 3 programs for 4.12s from 2027-01-09T11:39:59.694Z, and found 1 episode.

    Locations that separate the victims from the healthy programs
      score  episodes  victims  healthy  location
       100%    1 of 1   2 of 2   0 of 1  folder /tmp/office-x/aid (ext4 /dev/sda1, mount 21)

## Using it on a server

Keep all of out/ together, on a disk that you don't suspect. To see the files of other users' programs,
run it as root. Give it the processes that freeze, **and some busy ones that don't**, since it works by
comparing them. In the commands below, put your own programs' names in place of `intake` and the rest.

    out/stalls watch $(pgrep 'intake|payroll|mail') --for 10s

Without `--for`, it goes on until you press Ctrl-C. You can also keep a recording, which is lines of
JSON, and report on it later. Don't send it to a suspect disk either.

    out/stalls record $(pgrep 'intake|payroll|mail') --for 10s > /dev/shm/stalls.jsonl
    out/stalls report --min-stall 1s < /dev/shm/stalls.jsonl

Put `--help` after a command to list its options.

### Watching overnight

A process number is no use once its program restarts, or for a job that has yet to start. Give names
instead, or as well. This recording goes to memory, so first read about its size under [Limits](#limits).

    out/stalls record --name intake --name payroll --name backup --name mail --for 12h > /dev/shm/night.jsonl
    out/stalls report < /dev/shm/night.jsonl

It searches at the start and every `--files-every`. Each process that has one of the names **joins**,
and is watched until it exits. The name is the one in `ps -e`, and only the first 15 bytes of that and of
yours count. A name that matches nothing at the start gets a warning at once, in case it's misspelled,
and is still looked for. With a name, sampling goes on until `--for` or Ctrl-C, even while there's nobody
to watch.

You can put a new release in the tool's place during a run. Those that join afterwards are sampled by the
new release, with the run's rights, so keep the tool where others can't write.

### Reporting on part of a recording

A share that froze all night can bury the trouble that you care about. To report on part of the night,
give `report` a `--from`, a `--to` or both. One that you leave out sets no limit.

    out/stalls report --from 2027-01-09T02:10:00Z --to 2027-01-09T02:15:00Z < /dev/shm/night.jsonl

Write a time as the report prints it. The milliseconds may be left off, and an offset such as `+01:00`
may replace the `Z`. The report then covers the stalls that were under way between the two times, at
their full length. One that ends at `--from`, or begins at `--to`, is outside. But an episode is never cut
in two, so a stall outside the chosen time is still covered if it overlaps one that is, since it may be
the one that came first.

The episodes with their numbers and count, the locations, and `episodes` and `led` under "Names" come from
the covered stalls alone, and the second line says how many were left out. The rest still describes the
whole recording.

## Reading the report

A **stall** is an uninterruptible wait that lasts for `--min-stall` or longer. Stalls that overlap make an
**episode**, and the programs that stalled in it are its **victims**. One program stalling alone isn't
reported as an episode, unless you give `--min-victims 1`. A program that kept working is **healthy**.

    Locations that separate the victims from the healthy programs
      score  episodes  victims  healthy  location
       100%    2 of 2   4 of 4   0 of 3  folder /nas/aid (nfs4 depot:/share, mount 45)
        50%    2 of 2   2 of 4   0 of 3  folder /nas/aid/cases (nfs4 depot:/share, mount 45)

    Locations that victims held, but that don't set them apart
      victims  healthy  location
       4 of 4   3 of 3  folder /var/log (ext4 /dev/sda1, mount 21)

    Episode 1 at 2027-01-08T09:20:00.200Z, for 0.50s
      first     +0.00s  intake (1)   stalled for 0.50s
      followed  +0.20s  payroll (2)  stalled for 0.30s
      kept working: backup (3)
      couldn't tell: mail (4)

- In one episode, a location's **score** is the share of the victims that held it, less the share of
  the healthy programs that did, and at least 0. It separates them if that's above 0. Episodes are
  weighted by their victims times their healthy programs. So 100% means that every victim held it, and no
  healthy program did.
- The **episodes** column says how many it separated. The two counts beside that cover just those episodes.
- A **location** is named by a mount that a victim held, in an episode in which a victim held the location.
  One on NFS that none of those mounts shows all of is named as it is on the server, as in
  `folder depot:/export (nfs4, device 0:52)` or `file system on depot (nfs4, device 0:52)`.
- An automounter may give one share the device number that another has just had. So episodes are only
  added up in one row if their programs held that device from a **server** in common, directly or through
  other episodes. A server is an NFS source up to `:/`, or the whole of any other source.
- Victims that the samples can't put in order are marked **maybe first**. A shorter `--every` may help.
- A program **kept working** if it worked for most of the episode, and the rest is shorter than
  `--min-stall`, or is under a tenth of the episode with no unbroken stretch as long as `--min-stall`.
  The time between two sightings of work counts just if it's at most `--min-stall` or 1.5 times `--every`,
  whichever is longer, and at most 3.5 times `--every`.
- Programs that weren't seen to stall or to keep working are under **couldn't tell**. They count on
  neither side.
- With `--name`, the **Names** table has a row for each. `joined` counts the processes that joined under
  it, `episodes` those in which any of them was a victim, and `led` those in which every victim that
  didn't follow was one of them.
- The **Programs** table only lists one that joined if it stalled, went unsampled or had a failed reading.
  `payroll (7#2)` is the second watched process to have the number 7.

## Limits

### What it can miss or misplace

- It only sees open files, open folders and working folders. It misses a file that's only mapped into
  memory, a raw device, and a path that a program is stuck trying to open.
- A thread's own working folder isn't seen.
- A working folder whose real name ends in " (deleted)" is taken for the one without that ending.
- A folder that's opened without O_DIRECTORY counts as a file, so the folder above it is blamed.
- A file directly at the top of a share is missed after `umount -l`, unless an earlier listing of any
  program's files described a mount with that number. It looks just like a message queue, which isn't
  storage. Deeper paths and open folders still count, as on an "unlisted mount".

### What can mislead the report

- A program that's stalled for good joins all the freezes that it overlaps into one episode, and `--from`
  and `--to` then bring in all of them. So does one that's waiting at every sample though it makes
  progress, as a backup may. Leave such a program out.
- An idle or stopped program counts as healthy. It isn't using what it holds, so it can clear a guilty
  location. Compare with programs that are busy.
- A job that starts during a freeze and stalls at once makes the real leader "maybe first".
- One share with two names may be split into two sets of rows, if no episode has both names.
- Two shares that had one device number are added up if they have one server name, or meet in one episode.
- Two local disks that had one device and source in turn are added up, as two USB disks that were each
  /dev/sdb1 are. A row that victims held on both, such as the file system's, is named after just one.
- If `record`'s first line is held up, as by a full pipe, every time in the report is early by that long.
- A recording that's cut at the end of a line gets no warning.

### Watching by name

- A process that lives for less than `--files-every` may be missed.
- A child has its parent's name until it takes another, so it joins too, as a program of its own. An idle
  one that has inherited its parent's files counts as healthy, and can clear a guilty location.
- Nobody new joins while a search is blocked, as it may be by a match that has stalled in the middle of
  an exec. Those already watched are still sampled.
- A process that joins just as the tool is being replaced, or while it's missing, may get warnings and no
  samples.
- Don't give `--name exe` to two runs at once. That's the name of the processes that do the sampling, and
  a run only leaves out its own, so each would go on starting more for the other's. After an upgrade,
  that goes for the name of the tool's file too.

### Size

- A recording takes about 2 MB for each program and hour, and more if the program's files keep changing.
  A program with 1,000 open files, and one that keeps changing, records about 550 MB an hour. The
  overnight example sends that to memory, since that's what /dev/shm is.
- With a hard limit of 1,024 open files, only about 250 programs are sampled. It warns of the others, and
  exits with 0.
- Thousands of held folders over thousands of episodes can take gigabytes of memory to report on.

## What's proved, and what's only tested

A sample is one look at a program's threads, and a listing is one look at its open files. A program is
"seen working" if no thread is in an uninterruptible wait, or if its threads take turns at short ones.
Each program has two sampler processes of its own, and one more process, the searcher, looks for names.

The following is proved for any samples and listings that are accepted, whether they're watched or read
from a recording.

- **Stalls and episodes.** Every wait that the samples show lasting `--min-stall` is inside an episode
  that names its program as a victim, though `--min-victims`, `--from` or `--to` may leave that out of the
  report. Episodes don't overlap, so stalls that overlap share one, and the samples show a victim stalled
  throughout each.
- **The chosen time.** `--from` and `--to` keep an episode if a victim was stalled between them, and
  never otherwise. With neither option, all are kept. One that's kept is just as it is in the whole
  recording, with its stalls from outside that time too. `--min-victims` may still leave it out.
- **Order.** A victim "followed" only if it was seen working after another had stalled, in a later
  millisecond, and before its own first stall in the episode. It's "first" only if all the other victims
  followed it. That the order is given whenever the samples show it, and not left as "maybe first", is
  only tested.
- **Health.** A program that "kept working" isn't a victim, and was seen working for most of the episode.
  What's left over is less than `--min-stall` or under a tenth of the episode, and no unbroken stretch of
  it is as long as `--min-stall`. The time between two sightings only counts within the limit that's
  given for "kept working" above. That every program which was seen well enough is counted is only
  tested.
- **Joining.** No program has a sample or a listing from before it joined, and none "kept working" or is
  under "couldn't tell" in an episode that had ended by then.
- **Reused numbers.** One that joins is a new program, with no samples or listings, and a reading counts
  only for its number's latest owner. Going by the start times that searches find, a process that has
  joined, or that had a given number at the start, never counts as new. That the recorder lets in just
  the new ones, and drops an earlier owner's late readings, is only tested.
- **Who is compared.** Only an episode's victims and healthy programs are compared, and only if a recent
  enough listing shows their files in the time that they're judged by. For a healthy one, that's the
  whole episode. A reading that a sampler reports as failed never counts as work or as a listing. A
  freeze that `--min-victims`, `--from` or `--to` leaves out isn't compared.
- **Servers.** Given the servers that each episode had for a device, two episodes are put in one group
  if a server links them, directly or through other episodes, and never otherwise.
- **Ranking.** Given the counts of who held what, a location that's held equally in every episode never
  outranks one that separates victims from healthy programs in any. The size of a score is only tested,
  and so the order among the locations that separate is too.

It's also proved that, whatever /proc gives, a reading of a process's state only says that it has exited if
Linux says that no process has its number, one that started at another time has it, or a dead main thread
is all that's left. It's only tested that an exec never looks like one of those, that a real exit is
noticed, and that no exit is recorded on other grounds but the number's joining again.

The proofs don't rule out a crash, and they stop short in three places, which are only tested:

- **Getting the samples and listings.** That covers parsing /proc, matching names, dating a slow reading,
  dropping a reading of a process that ends as it's read, and reading options and recordings.
- **Counting who held what.** That covers which locations a path holds, when each was held, the time
  that a victim is judged by, that a healthy program was listed for most of the episode, that no other
  program is left out, finding each episode's servers, and which locations are passed on to be ranked.
  All but the victim's time are compared with plain models.
- **Writing the report.** That covers that every episode which is kept and has `--min-victims` is ranked
  and printed, each victim's "stalled for", the counts of what's left out, the mount that names a
  location, and the table of names. The ranking's rows, their order and which mounts may name them, and
  the count of stalls that are left out, are compared with plain models. The rest is tried on examples.

The compiler and the runtime check that the Stet code can read only /proc, and can't follow a link out
of it. Links are read by src/links.c, which calls `readlink` and is outside those checks. The compiler
also checks that `watch` and `record` read no file or link themselves, but for the link to the tool's own
file, and leave that to the samplers and the searcher. It's only tested that the tool starts nothing but
itself, or the release in its place. Where strace is installed, a test shows that a suspect file is never
opened or looked up, and lists all that's read of a watched process.

It's only tested that a blocked reading or search holds up neither other sampling nor the report, and that
short-lived workers use up no processes or files. The scripts in test/ use real uninterruptible waits, and
samplers and a searcher that are stopped or can't be killed. No test has a really hung disk or a really
reused number, and NFS, bind mounts and namespaces are only tried as made-up tables. A real chroot is tried
where that's allowed.

## Working on it

Run `stet prove --thorough` to check the proofs, and `stet test --thorough --scripts` to run all the tests.
NOTES.md has the rules that must always hold, which comments refer to by number, and the finer rules that
aren't given here.

A module's tests are beside it in src/, and health.tests and joining.tests have those of two rules that span
several modules. A test draws its recording with sketches.tests, takes its mounts and files from
fake_files.tests, and runs the whole command through tool.tests. The scripts in test/ try the built tool on
real processes, and share the helpers in test/office.py.
