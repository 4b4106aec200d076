// Starts two samplers for each program, and passes on their events as they come. If there are names
// to look for, it starts a searcher too, and lets the processes that it finds join.
//
// They're processes and not tasks, because a reading that blocks in the kernel can't be canceled.
// It would hold up every other task, and keep this process from exiting.
import children { Children }
import exec
import json { Json }
import streams { LineReader }
import system
import tasks
import ./links { Links }
import ./procfs
import ./recording { Event, Header, Pid }
import ./roster { Roster }
import ./sampler { Reading, Selection }
import ./search { Finding, Match }
import ./stopwatch { Stopwatch }

data Key { pid: Pid, selection: Selection, reading: Reading }

type Child = sampler(Key) | searcher

type Recorder {
  header: Header,
  stopwatch: Stopwatch,
  // Where this program's file was when the recording began.
  installed_at: Text?,
  roster: Roster,
  children: Children<Child>,
  lines: Map<Child, LineReader> = Map(),
  // The matches that have yet to be let in or passed over.
  found: Deque<Match> = Deque(),
  search_failures: Set<Text> = Set(),
}

// It's only spent in full if there's nothing left to read.
const last_round = 50ms

// Records for that long, or until nobody is left or can join, or the task is canceled.
pub fn record<E>(header: Header, length: Duration, handle: fn(Event) fails E) {
  // The recorder reads no other process itself. Starting a program counts as using files.
  claim never uses files except [handle, exec.start, procfs.own_program]
  claim never uses Links except [handle, procfs.own_program]

  clock = stopwatch.start()
  var recorder = Recorder {
    header,
    stopwatch: clock,
    installed_at: procfs.own_program(),
    roster: Roster.new(header.pids, clock.origin),
    children: Children<Child>.new(0),
  }

  has_names = not header.names_sought().is_empty()
  for pid in header.pids { recorder.start_samplers(pid, :by_number) }
  if has_names { recorder.start_searcher() }

  while (has_names or recorder.is_sampling_any(header.pids)) and not tasks.is_canceled() {
    left = length - Duration.from_ms(clock.now())
    if left <= 0s { break }
    for event in tasks.limit_waits(left, () => recorder.step()) { handle(event) }
  }

  at = clock.now()

  // The samplers went on while `handle` was busy, and one more round of reads empties their pipes.
  for event in tasks.uncanceled(last_round, () => recorder.next_events()) { handle(event) }
  for event in recorder.roster.last_lines(at) { handle(event) }

  // Dropping the children kills them. Unlike `stop_all`, it doesn't wait for one that's stuck.
}

fn Recorder.start_samplers(edit self, pid: Pid, selection: Selection) {
  for reading in Reading.all {
    period = match reading {
      :state => @header.every_ms
      :files => @header.files_every_ms
    }

    var arguments: List<Text> = ["sample", "--pid", "{pid}", "--reading", reading.name]
    arguments += ["--period", "{period}", "--origin", "{@stopwatch.origin}"]
    if selection is :by_name(start_time) { arguments.push("--start-time={start_time}") }
    @start(:sampler(Key { pid, selection, reading }), arguments)
  }
}

fn Recorder.start_searcher(edit self) {
  var arguments: List<Text> = ["search"]
  arguments += ["--period", "{@header.files_every_ms}", "--origin", "{@stopwatch.origin}"]
  for name in @header.names_sought() { arguments.push("--name={name}") }
  @start(:searcher, arguments)
}

fn Recorder.start(edit self, child: Child, arguments: [Text]) {
  started = @start_copy(arguments)

  // The recording may end just as a process is joining, which is nothing to warn of.
  is_given = child is :sampler(key) and key.selection is :by_number
  if not is_given and tasks.is_canceled() { return }
  if not @children.add(child, started) { panic("no process is listed or joins twice") }
}

// A copy of this program looks for its C library beside its file, and by that file's name. So once
// the file has left its place, the release that's there now is started, if there is one.
fn Recorder.start_copy(self, arguments: [Text]) -> exec.StartResult {
  // In a group of its own, it doesn't get Ctrl-C. With its errors piped, one that's stuck doesn't
  // keep this program's own streams open.
  options = exec.Start { output: :pipe, error: :pipe, group: :new_group }
  if @installed_at is some(path) and procfs.own_program() != path {
    started = exec.start(exec.any_program(path, arguments), options)
    if started is :started(_) { return started }
  }

  exec.start(exec.any_program("/proc/self/exe", arguments), options)
}

// The other sampler of a program may be blocked, or not due again for a long time.
fn Recorder.is_sampling_any(self, pids: [Pid]) -> Bool {
  pids.any(pid => @children.has(:sampler(Key { pid, selection: :by_number, reading: :state })))
}

// One process joins at a time, so that a crowd of them holds up neither the reading nor the end.
// The reading comes first, since it may have the last samples of that number's last owner.
fn Recorder.step(edit self) -> List<Event> {
  @children.pause(:searcher, :output, not @found.is_empty())
  if @found.is_empty() { return @next_events() }
  events = tasks.limit_waits(0s, () => @next_events())
  events + @join_next()
}

fn Recorder.join_next(edit self) -> List<Event> {
  while @found.pop_front() is some(found) {
    if not @roster.is_new(found) { continue }

    pid = found.pid
    if @roster.last_owner(pid) is some(selection) {
      for reading in Reading.all { @children.stop(:sampler(Key { pid, selection, reading })) }
    }

    // It's dated before its samplers start, so none of their readings can be dated earlier.
    events = @roster.join(found, @stopwatch.now())
    @start_samplers(pid, :by_name(found.start_time))
    return events
  }

  []
}

fn Recorder.next_events(edit self) -> List<Event> {
  @children.wait()
  var events = List<Event>()
  while @children.next() is some(news) {
    match take news {
      :output(:sampler(key), bytes) => @read_sampler(key, bytes, edit events)
      :output(:searcher, bytes) => @read_searcher(bytes)
      :error(child, bytes) => child.log_error(bytes)
      :exited(:sampler(key), result) => @sampler_ended(key, result.status, edit events)
      :exited(:searcher, result) => searcher_ended(result.status)
      :writable(_) => {}
    }
  }

  events
}

fn Recorder.read_sampler(edit self, key: Key, take bytes: List<u8>, edit events: List<Event>) {
  for line in @decode<Event>(:sampler(key), bytes) {
    event = line else @failure(key, "printed a line that this release can't read")
    @pass_on(key, event, edit events)
  }
}

fn Recorder.sampler_ended(edit self, key: Key, status: exec.ExitStatus, edit events: List<Event>) {
  _ = @lines.swap_remove(:sampler(key))

  // One that was canceled was stopped here, as its process had exited.
  if status is not :exited(0) | :canceled {
    @pass_on(key, @failure(key, ending(status)), edit events)
  }
}

fn Recorder.failure(self, key: Key, what: Str) -> Event {
  Event { at: @stopwatch.now(), pid: key.pid, saw: key.reading.failure("its sampler {what}") }
}

fn Recorder.pass_on(edit self, key: Key, take event: Event, edit events: List<Event>) {
  if not @roster.accept(key.selection, event) { return }
  if event.saw is :exit { @children.stop(:sampler(Key { ..key, reading: :files })) }
  events.push(event)
}

fn Recorder.read_searcher(edit self, take bytes: List<u8>) {
  for line in @decode<Finding>(:searcher, bytes) {
    @take_in(line else Finding.failed("it printed a line that this release can't read"))
  }
}

fn Recorder.take_in(edit self, finding: Finding) {
  match finding {
    :found(found) => @found.push_back(found)
    :unmatched(name) => Log.line("stalls: no running process is named {name} yet")
    :failed(reason) => if @search_failures.add(reason) {
      Log.line("stalls: a search may have missed a process: {system.unquoted_line(reason)}")
    }
  }
}

fn searcher_ended(status: exec.ExitStatus) {
  how = system.unquoted_line(ending(status))
  Log.line("stalls: no more processes can join: the searcher {how}")
}

fn Child.log_error(self, bytes: [u8]) {
  match self {
    :sampler(key) => Log.line("stalls: a sampler of {key.pid} says {bytes.utf8_lossy().trim()}")
    :searcher => Log.line("stalls: the searcher says {bytes.utf8_lossy().trim()}")
  }
}

// Gives none for a line that isn't understood, as one from another release may not be.
fn Recorder.decode<T: Json + Owned>(edit self, child: Child, take bytes: List<u8>) -> List<T?> {
  edit lines = @lines.get_or_insert_by(child, () => LineReader.new(system.no_limit))
  var decoded = List<T?>()
  {
    while lines.next_from_buffer(edit bytes, false) {
      decoded.push(json.decode<T>(lines.line()) catch _ { none })
    }
  } catch _ {
    panic("a line may be of any length")
  }

  decoded
}

fn ending(status: exec.ExitStatus) -> Text {
  match status {
    :exited(code) => "exited with {code}"
    :killed(signal) => "was killed by signal {signal}"
    :failed(reason) => "didn't start: {reason}"
    :not_runnable => "didn't start"
    :timed_out | :needs_terminal | :too_large | :canceled => "was stopped"
  }
}
