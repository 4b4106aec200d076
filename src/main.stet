// The command line, and the exit codes.
import cli
import exec
import io
import json
import sockets
import system
import tasks
import ./chosen_time { ChosenTime }
import ./history { History }
import ./links { Links }
import ./procfs
import ./recorder
import ./recording { ClockTime, Event, Header, Period, Pid }
import ./replay
import ./report
import ./sampler { Reading, Sampler, Selection }
import ./search { Searcher }
import ./stopwatch { Stopwatch }

// Finds the folder or file system that programs which freeze together have in common.
type Stalls =
  | watch(pids: List<Pid>, Sampling, Reporting)  // sample the processes, and then report on them
  | record(pids: List<Pid>, Sampling)            // sample the processes, and print a recording
  | report(Reporting, ChosenTime)                // report on a recording, read from standard input
  | sample(Sample)                               // only for this program's own use
  | search(Search)                               // only for this program's own use

data Sampling {
  names: List<Name> = [],        // also watch each process with this name, even if it starts later
  length: Length?,               // stop after this long, without waiting for Ctrl-C
  period: Length = 100ms,        // how often to look for waits
  files_period: Length = 500ms,  // how often to list open paths
}

data Reporting {
  min_stall: Length = 500ms,  // how long a wait has to last to be a stall
  min_victims: Count = 2,     // how many programs have to stall together to make an episode
  top: Count = 10,            // how many locations to show in each list
}

data Sample {
  pid: Pid,
  start_time: Int? = none,
  reading: Reading,
  period: Period,
  origin: ClockTime,
}

data Search { names: List<Text>, period: Period, origin: ClockTime }

Stalls is cli.Cli
Search is cli.Cli { names as "--name NAME" }
Sample is cli.Cli { reading as "--reading" }
Reporting is cli.Cli { min_stall as "--min-stall TIME" }

Sampling is cli.Cli {
  names as "--name NAME",
  length as "--for TIME",
  period as "--every TIME",
  files_period as "--files-every TIME"
}

type Name = Text where not it.is_empty(), "can't be empty"
type Count = Int where it >= 1

type Length = Duration
  where 1 <= it.ms() <= recording.clock_range_ms, "must be from 1ms to 292 years"

fn Reporting.options(self, chosen: ChosenTime = ChosenTime {}) -> report.Options {
  report.Options { min_victims: @min_victims, top: @top, chosen }
}

fn Sampling.header(self, pids: [Pid]) -> Header {
  names = Set.of(@names.map(name => Text(name))).keys()
  Header {
    began: Clock.now(),
    every_ms: @period.ms(),
    files_every_ms: @files_period.ms(),
    pids: Set.of(pids).keys(),
    names: if names.is_empty() { none } else { names },
  }
}

// Returns the exit code. A signal is an ordinary way to finish. Problems are logged as they come,
// so that nobody waits all night to learn that they needed sudo.
fn record_until_signal<E>(header: Header, length: Length?, handle: fn(Event) fails E) -> u8 {
  var has_sample = false, logged = Map<Pid, Set<Text>>()
  _ = sockets.until_signal([:int, :term, :hup], 5s, () => {
    recorder.record(header, length else forever, event => {
      if event.saw is :working | :waiting(_) { has_sample = true }
      if event.saw is :joined(_) { _ = logged.swap_remove(event.pid) }
      if event.saw.problem() is some(problem)
          and logged.get_or_insert(event.pid, Set()).add(problem) {
        Log.line("stalls: process {event.pid}: {system.unquoted_line(problem)}")
      }

      handle(event)
    })
  })

  if has_sample { 0 } else { io.report(1, "stalls: no process could be sampled") }
}

fn watch(pids: [Pid], sampling: Sampling, reporting: Reporting) -> u8 {
  // Only the samplers make readings, so none can block this process. Starting them uses files.
  claim never uses files except [exec.start, procfs.own_program]
  claim never uses Links except [procfs.own_program]

  header = sampling.header(pids)
  var history = History.new(header, reporting.min_stall.ms())
  exit_code = record_until_signal(header, sampling.length, event => {
    history.add(event) catch _ { panic("a sampler's events are consistent") }
  })

  if exit_code == 0 { io.write_stdout(report.write(history, reporting.options())) }
  exit_code
}

fn record(pids: [Pid], sampling: Sampling) -> u8 {
  claim never uses files except [exec.start, procfs.own_program]
  claim never uses Links except [procfs.own_program]

  header = sampling.header(pids)
  print_whole_line(json.encode(header))
  record_until_signal(header, sampling.length, event => print_whole_line(json.encode(event)))
}

// A signal mustn't cut a line in half.
fn print_whole_line(line: Str) { tasks.uncanceled(forever, () => io.write_stdout("{line}\n")) }

fn report_on_input(reporting: Reporting, chosen: ChosenTime) -> u8 {
  replayed = replay.read(reporting.min_stall.ms()) catch replay.Damaged(damage) {
    return io.report(1, "stalls: line {damage.line_number}: {system.unquoted_line(damage.reason)}")
  }

  if replayed.is_cut_short {
    Log.line("stalls: the last line is unfinished, and was left out")
  }

  io.write_stdout(report.write(replayed.history, reporting.options(chosen)))
  0
}

fn run_sampler(sample: Sample) -> u8 {
  Sample { pid, start_time, reading, period, origin } = sample
  selection: Selection = if start_time is some(time) { :by_name(time) } else { :by_number }
  with_stopwatch(origin, stopwatch => Sampler { pid, selection, reading, period, stopwatch }.run())
}

fn run_searcher(options: Search) -> u8 {
  Search { names, period, origin } = options
  installed_at = procfs.own_program()
  with_stopwatch(origin, stopwatch => Searcher { names, period, stopwatch, installed_at }.run())
}

// Returns the exit code.
fn with_stopwatch<E>(origin: ClockTime, work: fn(Stopwatch) fails E) -> u8 {
  if origin > stopwatch.since_boot() {
    return cli.report(cli.invalid("stalls", "--origin is in the future"))
  }

  work(Stopwatch { origin })
  0
}

fn run(command: Stalls) -> u8 {
  match command {
    :watch([], sampling, _) | :record([], sampling) if sampling.names.is_empty() =>
      cli.report(cli.invalid("stalls", "give a process number or a --name"))
    :watch(pids, sampling, reporting) => watch(pids, sampling, reporting)
    :record(pids, sampling) => record(pids, sampling)
    :report(reporting, chosen) => report_on_input(reporting, chosen)
    :sample(sample) => run_sampler(sample)
    :search(options) => run_searcher(options)
  }
}

fn main() -> u8 {
  command = cli.read<Stalls>("stalls") catch e { return cli.report(e) }
  run(command) catch e { io.report(1, "stalls: {e}") }
}
