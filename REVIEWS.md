# Reviews

## 2027-01-09, at 250bf5f

Tried on real processes: uninterruptible waits, a number that was really reused twice, 300 programs,
19,000 open files with long paths, odd names, kernel threads, nohup, a killed recorder, full output,
and the tool reached through a link, replaced, and piped into itself. Tried on recordings: the 23 given
cases, the edges and spellings of `--from` and `--to`, escape codes, a recording that's cut or doubled,
and made-up 12-hour nights. No real NFS, mount or hung disk was tried.

### Bugs

1. **Once the tool's own file is replaced, no process that joins is sampled for the rest of the run.**
   - Input: start `out/stalls record --name latejob PID --for 12h`. While it runs, make a new
     `stet release -o out/stalls` after any change to the source, or just
     `cp out/stalls out/new; mv out/new out/stalls`. Then start a process named `latejob`.
   - Right: it's sampled. README.md says that each process with the name "is watched until it exits",
     and all of out/ is still together. An upgrade during a night's run is an ordinary event.
   - Seen: it joins, but has no sample or listing, so any stall of its is lost. The report has
     `not sampled for 2.61s; couldn't read its state: its sampler exited with 2`. Standard error has
     `out/stalls (deleted).foreign/… is missing. Copy … along with the program`, though
     out/stalls.foreign is there. The run goes on, and exits with 0.
2. **A working folder whose real name ends in ` (deleted)` is taken for another folder.** This is rare.
   - Input: two programs whose working folder is an existing `office/cases (deleted)` stall together.
     A third keeps working in `office/spool`.
   - Right: `folder …/office/cases (deleted)` at 100%, since that's what the victims held.
   - Seen: `100%  1 of 1  2 of 2  0 of 1  folder …/office/cases`, which is a different folder that no
     victim held. With the third program in `office/cases`, it says "No location separates the
     victims from the healthy programs". Nothing warns of either, and no document names this limit.

### For the owner to decide

These follow README.md or NOTES.md, or neither rules them out, but they could hurt a user.

1. **One program that's stalled all night makes `--from` and `--to` do nothing.** This departs from
   TICKET.md, and is the open question in NOTES.md. In a 20-minute recording, `archive` hangs on /nas
   throughout, `intake` and `payroll` stall on /nas for 3 s at half past each minute, and `backup` and
   `scan` stall on /usb from 02:10:05 to 02:10:08. Choose 02:10:00 to 02:10:15.
   - By the ticket, 40 stalls are left out, the victims are `archive`, `backup` and `scan`, and /usb
     comes first.
   - The report is byte for byte the one with no options: /nas 60%, /usb 40%, and nothing says that
     stalls outside the chosen time were counted. That's close to the complaint in the ticket. Without
     `archive`, /usb gets 100%. A short chain does it too: one stall that spans `--from` brings in
     all that it overlaps before then.
2. **A job that starts during a freeze, and stalls before its first sample, takes "first" from the
   leader.** `lead` stalled, and `job` was started 2 s later and stalled at once. Both are
   "maybe first", `job` at +2.50s, and `led` is 0 for both. This follows rule 5, but `job` didn't exist
   when `lead` stalled, and it's what a scheduled job does when it meets a hung share.
3. **In a long episode, a little ordinary waiting stops a program from counting as healthy.** In a 60 s
   freeze, `mail` was working at all but six samples, in two waits of 0.2 s. It's "couldn't tell", and
   as it was the only other program, no location gets a score. README.md advises comparing with busy
   programs, which are the likeliest to wait like this.
4. **Idle programs clear the guilty folder.** With one idle holder as the only healthy program, "No
   location separates". With `--name`, one idle forked child of each victim cut 100% to 33%.
5. **Some holdings are missed or misplaced, as README.md warns.** Victims that had only mapped their
   file got "No location separates". A folder opened without O_DIRECTORY put the blame on the one
   above. Two exports of one server that had one device number in turn were added up, as
   `100%  2 of 2  file system on depot`, above each export's own 50%.
6. **A recording that's cut at the end of a line gets no warning,** though it has no
   `end_of_recording`. A killed recorder leaves one. Only the length in the first line shows it.
7. **A very busy night is costly to report on.** With one healthy program that holds 3,000 folders,
   1,440 episodes took 312 MB, and 21,600 took 3.8 GB, from a recording of 14 MB. With 259,200
   short-lived workers and 21,600 episodes, it took 30 s.

## 2027-01-09, at c0636e1

The code is the same as in the review above, whose findings still stand. This one looked elsewhere.

Tried on real processes: descriptors that the kernel makes, 10,000 threads, threads that come and go
during a stall, a program that keeps calling exec, periods of 1ms, a low limit on open files, a recorder
that's stopped and continued, output that's blocked from the start, closed streams, ignored or blocked
signals, an empty environment, a deleted working folder, and strace on what the tool itself opens. Tried
on recordings: a last line that's cut at each byte, CRLF, a byte-order mark, 5,000 waiting threads,
disks that are swapped, and a container's mount. No real NFS, mount or hung disk was tried.

### Bugs

1. **A freeze on one disk is blamed on another that was unplugged earlier.** Linux gives the next USB
   disk the name and the numbers that the last one had.
   - Input: a made-up recording of 60 s from 02:00:00. For the first 5 s, `mail` holds
     `/media/camera/DCIM/1.jpg`, on `vfat /dev/sdb1` at `/media/camera`. From 30 s, `intake` and `payroll`
     each hold a file in `/media/backup/cases`, on `ext4 /dev/sdb1` at `/media/backup`. Both mounts have
     id 47, device 8:17 and root `/`. At about 40 s, those two stall together for 3 s. `mail` keeps
     working, and by then holds only a file in /var/spool.
   - Right: `folder /media/backup/cases (ext4 /dev/sdb1, mount 47)`. That's what the victims held, and
     nobody held the camera's card in any episode.
   - Seen: `100%  1 of 1  2 of 2  0 of 1  folder /media/camera/cases (vfat /dev/sdb1, mount 47)`, a folder
     that never existed, and then `file system /media/camera`. /media/backup isn't in the report, and
     nothing warns. It's the same with `--from 2027-01-09T02:00:35Z`, though by TICKET.md the locations
     then come from the chosen episodes alone. NOTES.md's "widest mount of a source that a victim held"
     can be read to allow this, but it sends the user to the wrong disk. README.md only warns that two
     such shares' episodes are added up, and here there's one episode.
2. **A POSIX message queue is ranked as a file system, and can outrank the guilty folder.**
   - Input: real `intake` and `payroll` each hold a file in `aid/`, and a queue from
     `mq_open("/jobs", O_CREAT | O_RDWR, …)`. They stall together. `mail` keeps working with a file in
     `aid/`, and `scan` with one in `spool/`. Run `watch` on the four.
   - Right: `folder …/aid` comes first, and the queue has no row. NOTES.md says that "the kernel's own
     file systems aren't locations".
   - Seen: the top row is `100%  1 of 1  2 of 2  0 of 2  file system of unlisted mount 25`, above
     `folder …/aid` at 50%. That's also how a share looks after `umount -l`. A descriptor from
     `memfd_secret` gets such a row too. This machine has no /dev/mqueue mounted.
3. **A running process is taken to have exited, if it's read just as a second thread calls exec.** It
   isn't sampled again, so its later stalls are lost. This is rare: it took many execs to hit the moment.
   - Input: a C program whose main thread pauses, while a second thread sleeps for 50 ms and then calls
     `execv` on the same program. Start four, and `watch` their numbers with `--for 20s`.
   - Right: all four are sampled for 20 s, since each keeps its number and never exits.
   - Seen: one had `exited after 18.90s`, and was still running after the report. With a sleep of 1 ms and
     `--every 1ms`, all four had "exited" by 1.73 s, and `watch` ended there. One that was found by
     `--name` didn't join again. It wasn't seen when the main thread calls exec.
4. **If the output is held up at the first line, every time in the report is early by that much.** This is
   rare too, since README.md says not to record to a suspect disk.
   - Input: run `record` into a pipe that's already full, and start reading it 5 s later. A second after
     that, at 10:08:50.741, two programs begin to stall.
   - Right: `Episode 1 at …10:08:50.7…`.
   - Seen: `Episode 1 at 2027-01-09T10:08:45.742Z`, with no warning. So the time won't match other logs,
     or a `--from` and `--to` that are taken from them.

### For the owner to decide

These follow README.md or NOTES.md, or neither rules them out, but they could hurt a user.

1. **A location may be named by a path inside a healthy program's container.** In a made-up recording,
   the victims held `/srv/aid/cases` through mount 145, and `mail` had the same disk at `/data` as mount
   90. The row is `folder /data/cases (ext4 /dev/sdb1, mount 90)`, which is no path of the victims'.
2. **Two local disks that were /dev/sdb1 in turn are added up,** as README.md warns of shares. With one
   freeze on each disk of bug 1, the top row is `100%  2 of 2  file system /media/camera`.
3. **The overnight example can fill /dev/shm, which is memory.** A real program with 1,000 open files, and
   one more that kept changing, was recorded for 20 s at a rate of 508 MB an hour. That's 6 GB in 12 hours.
   README.md says "about 2 MB for each program and hour, and more if the program's files keep changing".
4. **A thread's own working folder isn't seen.** In two real victims, the thread that stalled had a
   working folder of its own (CLONE_FS), which was the only thing that set them apart. The report says
   "No location separates". README.md doesn't list this among what's missed.
5. **With a hard limit of 1,024 open files, only about 250 programs are sampled.** Of 303, the last ones
   given were left out, and they included both victims. Each is warned of, but the report begins
   "Watched 303 programs … and found 0 episodes", and it exits with 0. A soft limit of 1,024 does no harm.
