# stalls

Programs on a server freeze together for a few seconds, and then recover. `stalls` samples them for
uninterruptible waits, groups the overlapping stalls into episodes, and ranks the folders and file
systems that the victims held and the healthy programs didn't. It's for Linux.

## Running it

Build it with `stet release -o out/stalls`, which needs a C compiler. Keep all of out/ together, on a
disk that you don't suspect. To see the files of other users' programs, run it as root.

Give it the processes that freeze, **and some that don't**, since it works by comparing them:

    out/stalls watch $(pgrep 'intake|payroll|mail') --for 10s

Without `--for`, it goes on until Ctrl-C. To keep a recording, and report on it later:

    out/stalls record $(pgrep 'intake|payroll|mail') --for 10s > /dev/shm/stalls.jsonl
    out/stalls report --min-stall 1s < /dev/shm/stalls.jsonl

Don't send a recording to a suspect disk either. It's lines of JSON, about 2 MB for each program and
hour, and more if the program's files keep changing. `out/stalls watch --help` lists the options.

## Reading the report

    Locations that separate the victims from the healthy programs
      score  episodes  victims  healthy  location
       100%    2 of 2   4 of 4   0 of 3  folder /nas/aid (nfs4 depot:/share, mount 45)
        50%    2 of 2   2 of 4   0 of 3  folder /nas/aid/cases (nfs4 depot:/share, mount 45)

    Locations that victims held, but that don't set them apart
      victims  healthy  location
       4 of 4   3 of 3  folder /var/log (ext4 /dev/sda1, mount 21)

    Episode 1 at 2027-01-08T09:20:00.200Z, for 0.50s
      first     +0.00s  intake (1)   stalled for 0.50s
      followed  +0.20s  payroll (2)  stalled for 0.30s
      kept working: backup (3)
      couldn't tell: mail (4)

- In one episode, a location's **score** is the share of the victims that held it, less the share of
  the healthy programs that did, and at least 0. Episodes are weighted by their victims times their
  healthy programs. So 100% means that every victim held it, and no healthy program.
- **episodes** says how many it separated. The two counts beside that cover just those episodes.
- **maybe first** marks victims that the samples can't put in order.
- **couldn't tell** names programs that weren't seen to stall or to keep working. They count on neither side.

It only sees open files, open folders and working folders. It misses a file that's only mapped into
memory, a raw device, and a path that a program is stuck trying to open.

## What's proved, and what's only tested

Proved, for every input:

- Given the counts of who held what, a location that's held equally in every episode never outranks
  one that separates victims from healthy programs in any. The ranking drops no location that it's
  given. Making those counts, and printing the ranking, are only tested, the first against a plain model.
- Each stall that was found is in exactly one episode, stalls that overlap share one, and somebody
  is stalled throughout each. Finding stalls in the samples is only tested.
- Given when each victim was last seen working and first seen stalled, it "followed" exactly if it
  was working once another had stalled, and is "first" only if all the others followed it.

Checked by the compiler and at run time: the Stet code can read only /proc, and can't follow a link
out of it. Links are read by src/links.c, which calls `readlink` and is outside those checks. A test
under strace shows that a suspect file is never opened or looked up.

Only tested: that a blocked reading holds up nothing else, since each program has two sampler
processes of its own; that a program which wasn't seen isn't counted as healthy; and the parsing of
/proc. test/office.py uses real uninterruptible waits, and samplers that are stopped or can't be
killed. No test has a really hung disk, and bind mounts and namespaces are only tried as made-up tables.
