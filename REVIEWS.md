# Reviews

## 2027-01-09, at 250bf5f

Tried on real processes: uninterruptible waits, a number that was really reused twice, 300 programs,
19,000 open files with long paths, odd names, kernel threads, nohup, a killed recorder, full output,
and the tool reached through a link, replaced, and piped into itself. Tried on recordings: the 23 given
cases, the edges and spellings of `--from` and `--to`, escape codes, a recording that's cut or doubled,
and made-up 12-hour nights. No real NFS, mount or hung disk was tried.

### Bugs

1. **Once the tool's own file is replaced, no process that joins is sampled for the rest of the run.**
   - Input: start `out/stalls record --name latejob PID --for 12h`. While it runs, make a new
     `stet release -o out/stalls` after any change to the source, or just
     `cp out/stalls out/new; mv out/new out/stalls`. Then start a process named `latejob`.
   - Right: it's sampled. README.md says that each process with the name "is watched until it exits",
     and all of out/ is still together. An upgrade during a night's run is an ordinary event.
   - Seen: it joins, but has no sample or listing, so any stall of its is lost. The report has
     `not sampled for 2.61s; couldn't read its state: its sampler exited with 2`. Standard error has
     `out/stalls (deleted).foreign/… is missing. Copy … along with the program`, though
     out/stalls.foreign is there. The run goes on, and exits with 0.
2. **A working folder whose real name ends in ` (deleted)` is taken for another folder.** This is rare.
   - Input: two programs whose working folder is an existing `office/cases (deleted)` stall together.
     A third keeps working in `office/spool`.
   - Right: `folder …/office/cases (deleted)` at 100%, since that's what the victims held.
   - Seen: `100%  1 of 1  2 of 2  0 of 1  folder …/office/cases`, which is a different folder that no
     victim held. With the third program in `office/cases`, it says "No location separates the
     victims from the healthy programs". Nothing warns of either, and no document names this limit.

### For the owner to decide

These follow README.md or NOTES.md, or neither rules them out, but they could hurt a user.

1. **One program that's stalled all night makes `--from` and `--to` do nothing.** This departs from
   TICKET.md, and is the open question in NOTES.md. In a 20-minute recording, `archive` hangs on /nas
   throughout, `intake` and `payroll` stall on /nas for 3 s at half past each minute, and `backup` and
   `scan` stall on /usb from 02:10:05 to 02:10:08. Choose 02:10:00 to 02:10:15.
   - By the ticket, 40 stalls are left out, the victims are `archive`, `backup` and `scan`, and /usb
     comes first.
   - The report is byte for byte the one with no options: /nas 60%, /usb 40%, and nothing says that
     stalls outside the chosen time were counted. That's close to the complaint in the ticket. Without
     `archive`, /usb gets 100%. A short chain does it too: one stall that spans `--from` brings in
     all that it overlaps before then.
2. **A job that starts during a freeze, and stalls before its first sample, takes "first" from the
   leader.** `lead` stalled, and `job` was started 2 s later and stalled at once. Both are
   "maybe first", `job` at +2.50s, and `led` is 0 for both. This follows rule 5, but `job` didn't exist
   when `lead` stalled, and it's what a scheduled job does when it meets a hung share.
3. **In a long episode, a little ordinary waiting stops a program from counting as healthy.** In a 60 s
   freeze, `mail` was working at all but six samples, in two waits of 0.2 s. It's "couldn't tell", and
   as it was the only other program, no location gets a score. README.md advises comparing with busy
   programs, which are the likeliest to wait like this.
4. **Idle programs clear the guilty folder.** With one idle holder as the only healthy program, "No
   location separates". With `--name`, one idle forked child of each victim cut 100% to 33%.
5. **Some holdings are missed or misplaced, as README.md warns.** Victims that had only mapped their
   file got "No location separates". A folder opened without O_DIRECTORY put the blame on the one
   above. Two exports of one server that had one device number in turn were added up, as
   `100%  2 of 2  file system on depot`, above each export's own 50%.
6. **A recording that's cut at the end of a line gets no warning,** though it has no
   `end_of_recording`. A killed recorder leaves one. Only the length in the first line shows it.
7. **A very busy night is costly to report on.** With one healthy program that holds 3,000 folders,
   1,440 episodes took 312 MB, and 21,600 took 3.8 GB, from a recording of 14 MB. With 259,200
   short-lived workers and 21,600 episodes, it took 30 s.
