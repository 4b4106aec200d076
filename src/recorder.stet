// Starts two samplers for each program, and passes on their events as they come.
//
// They're processes and not tasks, because a reading that blocks in the kernel can't be canceled.
// It would hold up every other task, and keep this process from exiting.
import children { Children }
import exec
import json
import streams { LineReader }
import system
import tasks
import ./links { Links }
import ./recording { Event, Header, Period, Pid }
import ./sampler { Reading }
import ./stopwatch { Stopwatch }

data Key { pid: Pid, reading: Reading }

type Recorder { stopwatch: Stopwatch, samplers: Children<Key>, lines: Map<Key, LineReader> = Map() }

// It's only spent in full if there's nothing left to read.
const last_round = 50ms

// Records for that long, or until every program has exited or the task is canceled.
pub fn record<E>(header: Header, length: Duration, handle: fn(Event) fails E) {
  // The recorder makes no reading itself. Starting a program counts as using files.
  claim never uses files except [handle, exec.start]
  claim never uses Links except [handle]

  var recorder = Recorder { stopwatch: stopwatch.start(), samplers: Children<Key>.new(0) }
  for pid in header.pids {
    recorder.start(Key { pid, reading: :state }, header.every_ms)
    recorder.start(Key { pid, reading: :files }, header.files_every_ms)
  }

  while recorder.is_sampling_any(header.pids) and not tasks.is_canceled() {
    left = length - Duration.from_ms(recorder.stopwatch.now())
    if left <= 0s { break }
    for event in tasks.limit_waits(left, () => recorder.next_events()) { handle(event) }
  }

  at = recorder.stopwatch.now()

  // The samplers went on while `handle` was busy, and one more round of reads empties their pipes.
  for event in tasks.uncanceled(last_round, () => recorder.next_events()) { handle(event) }
  for pid in header.pids { handle(Event { at, pid, saw: :end_of_recording }) }

  // Dropping the samplers kills them. Unlike `stop_all`, it doesn't wait for one that's stuck.
}

fn Recorder.start(edit self, key: Key, period: Period) {
  reading = exec.any_argument(key.reading.name)
  origin = @stopwatch.origin
  started = exec.start(
    "/proc/self/exe sample --pid {key.pid} --reading {reading} --period {period} --origin {origin}",
    // In a group of its own, it doesn't get Ctrl-C. With its errors piped, one that's stuck doesn't
    // keep this program's own streams open.
    exec.Start { output: :pipe, error: :pipe, group: :new_group },
  )
  if not @samplers.add(key, started) { panic("no process is listed twice") }
}

// The other sampler of a program may be blocked, or not due again for a long time.
fn Recorder.is_sampling_any(self, pids: [Pid]) -> Bool {
  pids.any(pid => @samplers.has(Key { pid, reading: :state }))
}

fn Recorder.next_events(edit self) -> List<Event> {
  @samplers.wait()
  var events = List<Event>()
  while @samplers.next() is some(news) {
    match take news {
      :output(key, bytes) => events.append(@decode(key, bytes))
      :error(key, bytes) =>
        Log.line("stalls: a sampler of {key.pid} says {bytes.utf8_lossy().trim()}")
      :exited(key, result) => if result.status is not :exited(0) {
        saw = key.reading.failure("its sampler {ending(result.status)}")
        events.push(Event { at: @stopwatch.now(), pid: key.pid, saw })
      }
      :writable(_) => {}
    }
  }

  events
}

fn Recorder.decode(edit self, key: Key, take bytes: List<u8>) -> List<Event> {
  edit lines = @lines.get_or_insert_by(key, () => LineReader.new(system.no_limit))
  var events = List<Event>()
  {
    while lines.next_from_buffer(edit bytes, false) {
      events.push(json.decode<Event>(lines.line()))
    }
  } catch _ {
    panic("a sampler prints nothing but events")
  }

  events
}

fn ending(status: exec.ExitStatus) -> Text {
  match status {
    :exited(code) => "exited with {code}"
    :killed(signal) => "was killed by signal {signal}"
    :failed(reason) => "didn't start: {reason}"
    :not_runnable => "didn't start"
    :timed_out | :needs_terminal | :too_large | :canceled => "was stopped"
  }
}
