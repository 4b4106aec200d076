// Reads a process from /proc. Any reading of another process may block, so only a sampler or the
// searcher makes one.
//
// It leaves alone cmdline, environ and maps, which wait for a lock that a stalled process may hold.
import io
import system
import unix
import ./links { LinkError, Links }
import ./locations { Listing, Mount, OpenPath, path_within }
import ./proc_text { Stat }
import ./recording { Pid }

// The reason names no path, so that a problem which keeps happening is only reported once.
pub data Unreadable { reason: Text }

// The start time tells this process from a later one that's given the same number.
pub data Target { pid: Pid, start_time: Int }

pub data State { name: Text, waiting: List<Int> }

// An exec only spoils a reading that meets it, so this many in a row aren't spoiled by chance.
const max_tries = 10

pub fn find(pid: Pid) -> Target {
  main = read_main(pid) else fail Unreadable { reason: "no such process" }
  if not main.is_main_thread {
    fail Unreadable { reason: "it's a thread, and not a process" }
  }

  Target { pid, start_time: main.start_time }
}

// The path of this program's file. It changes if that file is renamed, replaced or removed.
// Returns none if /proc doesn't say, and then no sampler can start either.
pub fn own_program() -> Text? {
  system.decode_file_name(Links.own_program() catch _ { return none })
}

pub fn all_processes() -> List<Pid> {
  numbers = numbers_in("/proc") else fail Unreadable { reason: "/proc is missing" }
  numbers.filter_map(number => Pid.of(number)).sorted()
}

// Unlike its stat, this doesn't wait for a process that has stalled in the middle of an exec.
pub fn name_of(pid: Int) -> Text? {
  text = try read_unless_gone("/proc/{pid}/comm")
  system.decode_file_name(text.strip_suffix("\n") else text)
}

// Returns none if the process has exited, or if the number is a thread's.
pub fn live_process(pid: Pid) -> Stat? {
  main = try read_main(pid)
  if main.is_main_thread and not has_exited(main) { main } else { none }
}

// Returns none once the process has exited.
pub fn Target.state(self) -> State? {
  // Rule 14: it takes more than a reading that came to nothing. Either no process has the number,
  // or one that started at another time does, or all that's left of this one is a dead main thread.
  claim if succeeds and result is none {
    Process.is_alive(@pid) returned false or any read_stat(pid, thread) returned some(main) {
      pid == @pid
        and thread == @pid
        and (main.start_time != @start_time or (main.is_dead and main.threads == 1))
    }
  }

  for _ in 0..max_tries {
    main = try @main_thread()
    threads = @threads(main)

    // Even a dead main thread is listed, unless an exit or an exec has cut the list short.
    if threads.has(@pid) { return @state_of(main, threads) }
  }

  fail Unreadable { reason: "its threads can't be listed" }
}

fn Target.state_of(self, main: Stat, threads: [Int]) -> State? {
  var waiting = List<Int>()
  for thread in threads {
    stat = if thread == @pid { main } else { read_stat(@pid, thread) else continue }
    if stat.is_waiting { waiting.push(thread) }
  }

  // The number may have been another process's by the time that the other threads were read.
  if main.threads > 1 and @main_thread() is none { return none }
  State { name: main.name, waiting }
}

// Returns none if the process, or the thread that was being read, ended meanwhile.
pub fn Target.open_paths(self) -> Listing? {
  thread = try @threads(try @main_thread()).first_where(each => @has_files(each))
  listing = list_paths(@pid, thread) catch e {
    if @has_lasted(thread) { fail e }
    return none
  }

  if @has_lasted(thread) { listing } else { none }
}

// A listing may block for long enough that the number is another process's by the end of it.
fn Target.has_lasted(self, thread: Int) -> Bool {
  @has_files(thread) and @main_thread() is not none
}

// A thread lets go of its files as it exits, and would then seem to hold nothing.
fn Target.has_files(self, thread: Int) -> Bool {
  read_stat(@pid, thread) is some(stat) and not stat.is_dead and not stat.is_exiting
}

fn list_paths(pid: Int, thread: Int) -> Listing {
  var found = Set<OpenPath>()
  numbers = numbers_in("/proc/{pid}/task/{thread}/fd")
    else fail Unreadable { reason: "fd is missing" }
  for number in numbers {
    if read_descriptor(pid, thread, number) is some(path) { found.add(path) }
  }

  mounts = their_mounts(pid, thread)
  if working_folder(pid, thread, mounts) is some(folder) { found.add(folder) }
  paths = found.keys()
  Listing { paths, mounts: mounts_of(paths, mounts) }
}

fn read_descriptor(pid: Int, thread: Int, number: Int) -> OpenPath? {
  target = try link_unless_gone(() => Links.descriptor(pid, thread, number))
  path = try proc_text.linked_path(target)
  text = try read_unless_gone("/proc/{pid}/task/{thread}/fdinfo/{number}")
  info = proc_text.parse_fdinfo(text)
    else fail Unreadable { reason: "fdinfo isn't in a known format" }

  // If the number has just been reused, the path is one file's and the mount may be another's.
  if link_unless_gone(() => Links.descriptor(pid, thread, number)) != target { return none }
  OpenPath { path, mount: info.mount, is_folder: Links.is_folder(info.flags) }
}

// /proc gives no mount number for it, so it's taken to be on the deepest mount above it.
fn working_folder(pid: Int, thread: Int, mounts: [Mount]) -> OpenPath? {
  path = try proc_text.linked_path(try link_unless_gone(() => Links.working_folder(pid, thread)))
  mount = try (mount_above(path, mounts) else mount_above(path, own_mounts()))
  OpenPath { path, mount, is_folder: true }
}

// Of two mounts at one point, the later hides the earlier.
fn mount_above(path: Str, mounts: [Mount]) -> Int? {
  above = mounts.filter(mount => path_within(mount.point, path) is not none)
  above.sorted_by(each => each.point.size).last()?.id
}

// A process's own table leaves out the mount around its chroot, and that of a file which it was
// handed from another namespace. This program's table usually has those.
fn mounts_of(paths: [OpenPath], theirs: [Mount]) -> List<Mount> {
  used = Set.of(paths.map(path => path.mount))
  var mounts = theirs.filter(mount => used.has(mount.id))
  missing = used.difference(Set.of(mounts.map(mount => mount.id)))
  if not missing.is_empty() {
    mounts.append(own_mounts().filter(mount => missing.has(mount.id)))
  }

  mounts
}

// A process's table names each mount from that process's root, but its links name each path from
// this program's. They differ in a chroot.
fn their_mounts(pid: Int, thread: Int) -> List<Mount> {
  link = link_unless_gone(() => Links.root_folder(pid, thread))
    else fail Unreadable { reason: "root is missing" }
  root = proc_text.linked_path(link) else fail Unreadable { reason: "root isn't a path" }
  mounts = read_mounts(pid, thread)
  if root == "/" { return mounts }
  mounts.map(mount => Mount { ..mount, point: root + mount.point.trim_suffix("/") })
}

fn own_mounts() -> List<Mount> { read_mounts(Process.pid(), Process.pid()) }

fn read_mounts(pid: Int, thread: Int) -> List<Mount> {
  text = read_unless_gone("/proc/{pid}/task/{thread}/mountinfo")
    else fail Unreadable { reason: "mountinfo is missing" }
  proc_text.parse_mountinfo(text)
    else fail Unreadable { reason: "mountinfo isn't in a known format" }
}

// The main thread may be dead while the others work on.
fn has_exited(main: Stat) -> Bool { main.is_dead and main.threads == 1 }

fn Target.main_thread(self) -> Stat? {
  main = try read_main(@pid)
  if main.start_time != @start_time or has_exited(main) { none } else { main }
}

fn Target.threads(self, main: Stat) -> List<Int> {
  if main.threads == 1 { [@pid] } else { numbers_in("/proc/{@pid}/task") else [] }
}

// Returns none only if no process has the number.
//
// When a second thread calls exec, Linux gives it the main thread's number. A reading that meets
// that may find nothing, or a thread that isn't the main one, or one whose process has 0 threads.
fn read_main(pid: Pid) -> Stat? {
  var last: Stat? = none
  for _ in 0..max_tries {
    last = read_stat(pid, pid)
    match last {
      some(stat) => if stat.is_main_thread and stat.threads > 0 { return stat }
      none => if not Process.is_alive(pid) { return none }
    }
  }

  last else fail Unreadable { reason: "it's running, but /proc doesn't show it" }
}

fn read_stat(pid: Int, thread: Int) -> Stat? {
  text = try read_unless_gone("/proc/{pid}/task/{thread}/stat")
  proc_text.parse_stat(text) else fail Unreadable { reason: "stat isn't in a known format" }
}

// A thread can end, or a descriptor be closed, at any moment.
fn read_unless_gone(path: Path) -> List<u8>? {
  io.read(path) catch e {
    check_gone(path, e)
    none
  }
}

fn link_unless_gone(read_link: fn() -> List<u8> fails LinkError) -> List<u8>? {
  read_link() catch e {
    if e is :other(message) { fail Unreadable { reason: message } }
    none
  }
}

fn numbers_in(folder: Path) -> List<Int>? {
  names = io.list_names(folder) catch e {
    check_gone(folder, e)
    return none
  }

  names.filter_map(name => name.to_int())
}

// If a thread ends between the open and the read, the error is ESRCH and not ENOENT.
fn check_gone(path: Path, error: io.Error) {
  if error.reason is :missing { return }
  failure = Unreadable { reason: "{error.reason}" }
  still_exists = io.exists(path) catch _ { fail failure }
  if still_exists { fail failure }
}
