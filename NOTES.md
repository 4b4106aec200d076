# Notes

## Rules that must always hold
1. The tool never opens, or even looks up, a file that a watched program holds.
2. One blocked reading doesn't stop the other programs from being sampled, or the report from coming out.
3. A location held equally by victims and healthy programs, under whatever names, never outranks one that separates them.
4. Stalls that overlap are in the same episode, no stall is lost, and an episode never spans a time when nobody was stalled.
5. A program is only said to have followed if it was seen working when another had already stalled.
6. A program that couldn't be seen is never counted as healthy, and one whose files couldn't be listed is never counted as holding nothing.
7. Freezes on two servers are never added up under one's name, unless some episode links them.
8. A gap between two sightings of work never counts as work if it's over both `--min-stall` and 1.5 periods, or over 3.5 periods.
9. Two processes that had one number are never taken for one: neither's stalls, work or files count for the other.
10. A search that blocks holds up neither the sampling of those already watched nor the report.
11. No program is counted as having worked, stalled or held anything before it joined.
12. A mount that no victim held in a row's episodes never names that row.
13. A program never "kept working" in an episode if an unbroken `--min-stall` of it doesn't count as its work.
14. A process that's still running is never reported as having exited.

## Other rules
These are the ones that neither SPEC.md nor README.md gives.

### Stalls and health
- A stall is one thread in state D at every sample for `--min-stall` or longer, whatever it's waiting for, and runs from the first such sample to the last. Stalls that only touch don't overlap, and victims that stall less than two periods apart may both be "maybe first".
- Samples up to 3.5 periods apart count as unbroken, for stalls, roles and the time that a program was sampled. A listing of files stands until the next, or for 3.5 of its own periods.
- Threads take turns at a sample if each that waits is in neither the sample before nor the one after, there's no gap on either side, and another waits next. That work is dated from when the reading was due.
- In judging whether a program kept working, only time inside the episode is measured, though the sightings on either side of it may be outside. Waiting, unsampled time and the time before it joined all count alike as not working, and a lone sighting of work doesn't break a stretch of that.

### Locations
- Holding a file holds each folder above it on the same file system, and that file system. Pipes, sockets, /dev and the kernel's own file systems aren't locations.
- A location is the same through any bind mount, namespace or chroot. An NFS mount is a folder of the file system that its server exports, and may be listed as both.
- A chroot in another namespace hides the mount around it, so its files are on an "unlisted mount", and its working folder is placed by this tool's own mounts.
- A working folder is taken to be on the deepest mount above its path, since /proc gives no mount number for it. After `umount -l`, that's the wrong one.
- For a file at the top of an unlisted mount, "an earlier listing" goes by the recording's lines, and a `same_files` line is judged afresh. The path `/` is the top itself, and always counts.

### The ranking
- A victim is judged by what it held from its first stall in the episode to its last, and is compared if a listing stood at any time in that span. A healthy program is judged by what it held at any time in the episode, and is only compared if listings stood for most of it.
- Within one episode, a device number is one file system, and its servers are those of the mounts that the compared programs held in the spans that they're judged by, victims or healthy. Episodes that no server links get separate rows for the file system and its folders, but scores and totals are out of all the episodes. NFS means the kinds `nfs` and `nfs4`. An unlisted mount has no server, and isn't split.
- "Held equally" is judged one episode at a time, as the same share of the victims and of the healthy programs.
- A location that no victim held isn't listed, and nor is a folder with the same counts as one inside it. Among equal scores, the location that more victims held comes first, and then the deeper one.
- A mount may name a row if a victim held it in the span that it's judged by, even if only between two of its stalls. Of those that show the location, the widest is chosen, then the lowest number, and then the one that the recording describes first. If none shows all of it, the widest of them all says whether it's on NFS, and on which server. Only a mount whose root is `/` shows all of a file system.

### The rest of the report
- Programs are in the order of the header's numbers, and then of their `joined` lines. A `joined` line names its program until a `name` line does.
- "not sampled" counts from when a program joined. "joined after" and "exited after" both count from the start of the recording. Times are in UTC.
- `--from` and `--to` are RFC 3339, and may lie outside the recording. They and the recording's times are rounded down to the millisecond before they're compared.
- The line about `--min-victims` counts only the freezes that `--from` and `--to` cover. The line about the chosen time counts the stalls of all the others, however few their victims, and is left out if there are none.

### Sampling
- A number or a NAME that's given twice counts once. A number that's reused isn't followed to its new owner, though that may join by name. If the new owner is found before the last one was seen to exit, that exit is recorded then.
- A match joins once, under the first NAME that fits, and stays watched if it's renamed. Those given by number, zombies and this run's own processes never join.
- A NAME is warned of as matching nothing if its only matches are zombies or this run's own processes, but not if one was given by number or joins under an earlier NAME. A search that fails is warned of once for each reason. So is a searcher that ends, and it isn't started again.
- If /proc doesn't show a process, signal 0 is used to ask whether it has exited, and one that's still running has failed readings. One that joins and ends before its first sample has simply exited, with no warning. One that has exited keeps no process or open file of this tool's in use.
- A listing is dropped if its process ends while it's being made, and fails as a whole if any part can't be read. One that's made just as a second thread calls exec may fail, or lack some files.
- Once the tool's file has been replaced or moved, samplers are started from the file that's where it was when the run began, or failing that from the run's own. One that fails to start isn't started again. So a release has to take earlier releases' `sample` command lines, and print lines that they can read. A line that can't be read counts as a failed reading.
- Sampling ends at `--for`, or at SIGINT, SIGTERM or SIGHUP. Without `--name`, it also ends when every program's state shows that it has exited. If the output is held up past that, what was sampled meanwhile is kept too.

### Recordings and exit codes
- A recording's header has `names` only if `--name` was given. An unfinished last line is left out with a warning, and any other damage that's noticed is refused, wherever it is. It's damage if a process joins under a name that isn't in the header, or before its number's last owner has exited, by line or by date, or has a sample or listing dated before it joined.
- It exits with 0 whether or not it finds a freeze, with 1 if no process could be sampled, a recording is damaged or output fails, and with 2 for a wrong command line, such as one with an empty NAME, nothing to watch, or a `--from` that isn't before `--to`.
