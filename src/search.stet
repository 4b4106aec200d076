// The searcher is a process that looks through /proc for processes by name, and prints what it
// finds. So when a search blocks, no sampler waits for it, and nor does the recorder.
import io
import json { Json }
import system
import unix
import ./proc_text { Stat }
import ./procfs
import ./recording { Period, Pid }
import ./stopwatch { Stopwatch }

// `name` is the first of the names sought that fits.
pub data Match { pid: Pid, start_time: Int, name: Text }

// A match is printed at every search, and a name that has none only at the first.
pub type Finding = found(Match) | unmatched(name: Text) | failed(reason: Text)

pub Finding is Json

// `installed_at` is where this program's file was when the recording began.
pub data Searcher { names: List<Text>, period: Period, stopwatch: Stopwatch, installed_at: Text? }

const max_name_bytes = 15  // Linux's TASK_COMM_LEN, less the NUL at its end.

// Linux cuts a name even in the middle of a character, but shows more of a kernel thread's.
fn fits(sought: Str, name: Str) -> Bool {
  system.raw_name_bytes(sought).first_items(max_name_bytes)
    == system.raw_name_bytes(name).first_items(max_name_bytes)
}

pub fn Searcher.run(self) {
  matched = @search()
  for name in @names {
    if not matched.any(each => fits(name, each)) { send(:unmatched(name)) }
  }

  while @stopwatch.wait_for_tick(@period) { _ = @search() }
}

// Prints each match at once, in case the next reading blocks, and returns the names they came
// under.
fn Searcher.search(self) -> Set<Text> {
  var matched = Set<Text>(), failures = Set<Text>()
  pids = procfs.all_processes() catch e {
    failures.add(e.reason)
    []
  }

  for pid in pids {
    found = @look_at(pid) catch e {
      failures.add(e.reason)
      continue
    } else continue

    matched.add(found.name)
    send(:found(found))
  }

  for reason in failures { send(:failed(reason)) }
  matched
}

fn Searcher.look_at(self, pid: Pid) -> Match? {
  // Reading a process's stat may block, so that's left until its name is known to fit.
  if @first_to_fit(try procfs.name_of(pid)) is none { return none }

  // The number may have changed hands, so all that's printed comes from this one reading.
  stat = try procfs.live_process(pid)
  if @is_own(pid, stat) { return none }
  Match { pid, start_time: stat.start_time, name: try @first_to_fit(stat.name) }
}

fn Searcher.first_to_fit(self, name: Str) -> Text? { @names.first_where(each => fits(each, name)) }

// The recorder's children have its name as they start, and then the same one as the searcher, or
// after an upgrade, that of the file. Any other child was inherited, as from a script that ends
// with `exec stalls`.
fn Searcher.is_own(self, pid: Pid, stat: Stat) -> Bool {
  recorder = Process.identity().parent
  if stat.parent != recorder { return pid == recorder }
  [recorder, Process.pid()].any(own => procfs.name_of(own) == stat.name)
    or (@installed_at?.cut_last('/').1 is some(file) and fits(file, stat.name))
}

fn send(finding: Finding) { io.write_stdout(json.encode(finding) + "\n") }
