# Notes

## Open questions
- **May a mount name a row if a victim only held it between two of its stalls in one episode?** The ticket says "while it was stalled". That's taken to be the span that a victim is judged by, from its first stall in the episode to its last. Otherwise a location that it held only between them would have a row, but no mount to name it.

## Rules that must always hold
1. The tool never opens, or even looks up, a file that a watched program holds.
2. One blocked reading doesn't stop the other programs from being sampled, or the report from coming out.
3. A location held equally by victims and healthy programs, under whatever names, never outranks one that separates them.
4. Stalls that overlap are in the same episode, no stall is lost, and an episode never spans a time when nobody was stalled.
5. A program is only said to have followed if it was seen working when another had already stalled.
6. A program that couldn't be seen is never counted as healthy, and one whose files couldn't be listed is never counted as holding nothing.
7. Freezes on two servers are never added up under one's name, unless some episode links them.
8. A gap between two sightings of work never counts as work if it's over both `--min-stall` and 1.5 periods, or over 3.5 periods.
9. Two processes that had one number are never taken for one: neither's stalls, work or files count for the other.
10. A search that blocks holds up neither the sampling of those already watched nor the report.
11. No program is counted as having worked, stalled or held anything before it joined.
12. A mount that no victim held in a row's episodes never names that row.
13. A program never "kept working" in an episode if an unbroken `--min-stall` of it doesn't count as its work.
14. A process that's still running is never reported as having exited.

## Other rules
- A stall is one thread in state D at every sample for `--min-stall` or longer, whatever it's waiting for. Its length runs from the first such sample to the last.
- Stalls that only touch, with one ending as the other begins, don't overlap.
- One program stalling alone isn't an episode, unless `--min-victims 1` says so.
- A program that's stalled for good joins the freezes that it overlaps into one episode. So does one whose thread is waiting at every sample though it makes progress.
- For stalls, roles and the time that a program was sampled, samples up to 3.5 periods apart count as unbroken. A listing of files stands until the next, or for 3.5 of its own periods.
- A program is seen working at a sample in which no thread waits. So is one whose threads take turns: each that waits is in neither the sample before nor the one after, there's no gap on either side, and another waits next. That work is dated from when the reading was due.
- Work counts as after another's stall only from the next millisecond on. So victims that stall less than two periods apart may both be "maybe first".
- A program is healthy in an episode if it was seen working for most of it, and the rest is shorter than `--min-stall`. It's also enough that the rest is under a tenth of the episode, with no unbroken stretch as long as `--min-stall`. That goes for waiting and unsampled time alike. Only time inside the episode is measured, and a lone sighting of work doesn't break a stretch.
- The time between two consecutive sightings counts as work if it's within rule 8's limit, however long the episode is.
- A program that's idle, or stopped by a signal, is healthy, since it isn't in state D.
- A victim is judged by what it held from its first stall in the episode to its last, and a healthy program by what it held at any time in the episode. A victim is compared if a listing stood at any time in that span, and a healthy program only if listings stood for most of it.
- Holding a file holds each folder above it on the same file system, and that file system.
- A folder that's opened without O_DIRECTORY counts as a file, since telling them apart would break rule 1.
- A location is the same through any bind mount, namespace or chroot. But a chroot in another namespace hides the mount around it, so its files are on an "unlisted mount", and its working folder is placed by this tool's own mounts.
- An NFS mount is a folder of the file system that its server exports, and may be listed as both.
- A working folder is taken to be on the deepest mount above its path, since /proc gives no mount number for it. After `umount -l`, that's the wrong one.
- Pipes, sockets, /dev and the kernel's own file systems aren't locations.
- A file directly at the top of an unlisted mount holds no location, unless an earlier listing of any program described a mount with that number. "Earlier" goes by the recording's lines, and a `same_files` line is judged afresh. The path `/` is the top itself, and counts.
- A mount's server is its source up to `:/` if its kind is `nfs` or `nfs4`, and otherwise its whole source.
- Within one episode, a device number is one file system. The episode's servers for it are those of its mounts that the compared programs held, victims or healthy, in the spans that they're judged by.
- Episodes are added up in one row only if they have such a server in common, directly or through other episodes. Otherwise the file system and its folders get separate rows. Scores and totals are out of all the episodes. An unlisted mount has no server, and isn't split.
- "Held equally" is judged one episode at a time, as the same share of the victims and of the healthy programs.
- A location separates only if a larger share of the victims holds it. One that mostly healthy programs hold doesn't.
- A location that no victim held isn't listed, and nor is a folder with the same counts as one inside it.
- A row may only be named by a mount that a victim held while it was stalled, in one of that row's episodes in which a victim held that location. The widest that shows the location is chosen, then the lowest number, and then the one that the recording describes first.
- If none of the mounts that may name a location shows all of it, and the widest of them is NFS, it's named as it is on that one's server. Only a mount whose root is `/` shows all of a file system.
- Among equal scores, the location that more victims held comes first, and then the deeper one.
- A listing is dropped if its process ends while it's being made, and fails as a whole if any part can't be read.
- A process has exited once no process has its number, one that started at another time has it, or a dead main thread is all that's left. If /proc doesn't show it, signal 0 is used to ask. One that's running but isn't shown has failed readings.
- A listing that's made just as a second thread calls exec may fail, or lack some files.
- A process number that's reused isn't followed to its new owner, though that may join by name. A number or a NAME that's given twice counts once.
- A search is made at the start and every `--files-every`. A process matches if its name and NAME are equal once both are cut to 15 bytes.
- A match joins once, under the first NAME that fits, and is watched until it exits, even if it's renamed. Those given by number, zombies and this run's own processes never join.
- A forked child that has a NAME joins as a program of its own.
- Each NAME that matches nothing at the start is warned of at once. So is a search that fails, once for each reason, and a searcher that ends, which isn't started again.
- A NAME matches nothing if its only matches are zombies or this run's own processes. One that was given by number, or joins under an earlier NAME, is still a match.
- Once the tool's file has been replaced or moved, samplers are started from the file that's where it was when the run began. If that can't be started, the run's own is tried. A sampler that fails to start isn't started again.
- So a release has to take earlier releases' `sample` command lines, and print lines that they can read. A line that can't be read counts as a failed reading.
- One that joins and ends before its first sample has simply exited, with no warning. One that has exited keeps no process or open file of this tool's in use.
- If a number's new owner is found before the last one was seen to exit, the last one's exit is recorded then.
- A program has no part in an episode that ended at or before its joining. In any other, the time before it joined is unseen.
- Programs are in the order of the header's numbers, and then of their `joined` lines. A `joined` line names its program until a `name` line does.
- "not sampled" counts from when a program joined. "joined after" and "exited after" both count from the start of the recording.
- With `--from` or `--to`, `report` covers each freeze in which a stall was under way between them, with all of its stalls at their full length. So they never cut an episode in two. A stall that ends at `--from`, or begins at `--to`, is outside. A missing one sets no limit.
- Those times are RFC 3339, and may lie outside the recording. They and the recording's times are rounded down to the millisecond before they're compared.
- The episodes, their numbers and count, both lists of locations, `episodes` and `led` under "Names", and the line about `--min-victims` come from the covered freezes alone. All else describes the whole recording.
- The second line counts the stalls of the freezes that aren't covered, if there are any, however few their victims.
- Sampling ends at `--for`, or at SIGINT, SIGTERM or SIGHUP. Without `--name`, it also ends when every program's state shows that it has exited. If the output is held up past that, what was sampled meanwhile is kept too. Times are in UTC.
- A recording's header has `names` only if `--name` was given. Once a number has joined again, all its later lines are the new program's.
- It's damage if a process joins under a name that isn't in the header, or before its number's last owner has exited, by line or by date, or has a sample or listing dated before it joined.
- An unfinished last line of a recording is left out with a warning. Any other damage that's noticed is refused, even outside the chosen time.
- It exits with 0 whether or not it finds a freeze, with 1 if no process could be sampled, a recording is damaged or output fails, and with 2 for a wrong command line, such as one with an empty NAME, nothing to watch, or a `--from` that isn't before `--to`.
