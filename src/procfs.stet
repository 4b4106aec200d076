// Reads a process from /proc. Any of these readings may block, so only a sampler makes them.
//
// It leaves alone cmdline, environ and maps, which wait for a lock that a stalled process may hold.
import io
import ./proc_text { Stat }
import ./recording { Pid }

// The reason names no path, so that a problem which keeps happening is only reported once.
pub data Unreadable { reason: Text }

// The start time tells this process from a later one that's given the same number.
pub type Target { pid: Pid, start_time: Int }

pub data State { name: Text, waiting: List<Int> }

pub fn find(pid: Pid) -> Target {
  main = read_stat(pid, pid) else fail Unreadable { reason: "no such process" }
  if not main.is_main_thread {
    fail Unreadable { reason: "it's a thread, and not a process" }
  }

  Target { pid, start_time: main.start_time }
}

// Returns none once the process has exited.
pub fn Target.state(self) -> State? {
  main = try @main_thread()
  var waiting = List<Int>()
  for thread in @threads(main) {
    stat = if thread == @pid { main } else { read_stat(@pid, thread) else continue }
    if stat.is_waiting { waiting.push(thread) }
  }

  State { name: main.name, waiting }
}

// The main thread may be dead while the others work on.
fn Target.main_thread(self) -> Stat? {
  main = try read_stat(@pid, @pid)
  if main.start_time != @start_time or (main.is_dead and main.threads <= 1) { none } else { main }
}

fn Target.threads(self, main: Stat) -> List<Int> {
  if main.threads == 1 { [@pid] } else { numbers_in("/proc/{@pid}/task") }
}

fn read_stat(pid: Int, thread: Int) -> Stat? {
  text = try read_unless_gone("/proc/{pid}/task/{thread}/stat")
  proc_text.parse_stat(text) else fail Unreadable { reason: "stat isn't in a known format" }
}

// A thread can end, or a descriptor be closed, at any moment.
fn read_unless_gone(path: Path) -> List<u8>? {
  io.read(path) catch e {
    check_gone(path, e)
    none
  }
}

fn numbers_in(folder: Path) -> List<Int> {
  names = io.list_names(folder) catch e {
    check_gone(folder, e)
    return []
  }

  names.filter_map(name => name.to_int())
}

// If a thread ends between the open and the read, the error is ESRCH and not ENOENT.
fn check_gone(path: Path, error: io.Error) {
  if error.reason is not :missing and io.exists(path) { fail error }
}
