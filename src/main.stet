// The command line, and the exit codes.
import cli
import io
import system
import ./recording { ClockTime, Period, Pid }
import ./replay
import ./report
import ./sampler { Reading, Sampler }
import ./stopwatch { Stopwatch }

// Finds the folder or file system that programs which freeze together have in common.
type Stalls =
  | report(Reporting)  // report on a recording, read from standard input
  | sample(Sample)     // only for this program's own use

data Reporting {
  min_stall: Length = 500ms,  // how long a wait has to last to be a stall
  min_victims: Count = 2,     // how many programs have to stall together to make an episode
  top: Count = 10,            // how many locations to show in each list
}

data Sample { pid: Pid, reading: Reading, period: Period, origin: ClockTime }

Stalls is cli.Cli
Sample is cli.Cli { reading as "--reading" }
Reporting is cli.Cli

type Count = Size where it >= 1

type Length = Duration
  where 1 <= it.ms() <= recording.clock_range_ms, "must be from 1ms to 292 years"

fn Reporting.options(self) -> report.Options {
  report.Options { min_victims: @min_victims, top: @top }
}

fn report_on_input(reporting: Reporting) -> u8 {
  replayed = replay.read(reporting.min_stall.ms()) catch replay.Damaged(damage) {
    return io.report(1, "stalls: line {damage.line_number}: {system.unquoted_line(damage.reason)}")
  }

  if replayed.is_cut_short {
    Log.line("stalls: the last line is unfinished, and was left out")
  }

  io.write_stdout(report.write(replayed.history, reporting.options()))
  0
}

fn run_sampler(sample: Sample) -> u8 {
  Sample { pid, reading, period, origin } = sample
  if origin > stopwatch.since_boot() {
    return cli.report(cli.invalid("stalls", "--origin is in the future"))
  }

  Sampler { pid, reading, period, stopwatch: Stopwatch { origin } }.run()
  0
}

fn run(command: Stalls) -> u8 {
  match command {
    :report(reporting) => report_on_input(reporting)
    :sample(sample) => run_sampler(sample)
  }
}

fn main() -> u8 {
  command = cli.read<Stalls>("stalls") catch e { return cli.report(e) }
  run(command) catch e { io.report(1, "stalls: {e}") }
}
