// All that's known of the watched programs, built up one event at a time.
import ./holdings { Holdings }
import ./locations { Mount }
import ./recording { Event, Header, Period, Pid }
import ./spans { Time }
import ./timeline { Milliseconds, Thresholds, Timeline }

pub data Program {
  pid: Pid,
  timeline: Timeline,
  holdings: Holdings,
  name: Text = "?",
  exited: Time? = none,
  problems: List<Text> = [],
}

pub type History {
  pub readonly header: Header,
  pub readonly programs: Map<Pid, Program>,
  pub readonly mounts: Set<Mount> = Set(),
  pub readonly length: Time = 0,
}

// No sampler writes such an event, but a damaged recording may have one.
pub table Inconsistency | message: Str {
  unknown_pid           | "this process isn't in the header"
  out_of_order          | "this reading isn't later than the one before it"
  nothing_to_repeat     | "no files were listed before this"
}

// A reading can stand in for two that are missed, with half a period to spare for a late wake-up.
pub fn max_gap(period: Period) -> Milliseconds { period * 7 / 2 }

pub fn History.new(header: Header, min_stall: Milliseconds) -> History {
  thresholds = Thresholds { min_stall, period: header.every_ms, max_gap: max_gap(header.every_ms) }
  holdings = Holdings.new(max_gap(header.files_every_ms))
  var programs = Map<Pid, Program>()
  for pid in header.pids {
    programs[pid] = Program { pid, timeline: Timeline.new(pid, thresholds), holdings }
  }

  History { header, programs }
}

pub fn History.program(self, pid: Pid) -> read Program {
  @programs.get(pid) else panic("only a watched program is asked for")
}

// Each sampler's events come in order, but those of different samplers may be mixed in any way.
pub fn History.add(edit self, event: Event) {
  edit program = @programs.get(event.pid) else fail Inconsistency.unknown_pid
  at = event.at
  match event.saw {
    :name(name) => program.name = name
    :working => {
      check_order(program.timeline.last_sample, at)
      program.timeline.add_sample(at, [])
    }
    :waiting(threads) => {
      check_order(program.timeline.last_sample, at)
      program.timeline.add_sample(at, threads)
    }
    :files(listing) => {
      check_order(program.holdings.last_listing, at)
      program.holdings.add_listing(at, listing.locations())
      @mounts.extend(listing.mounts)
    }
    :same_files => {
      if program.holdings.last_listing is none { fail Inconsistency.nothing_to_repeat }
      check_order(program.holdings.last_listing, at)
      program.holdings.repeat_listing(at)
    }
    :exit => program.exited = at
    :state_unreadable(_) | :files_unreadable(_) | :end_of_recording => {}
  }

  if event.saw.problem() is some(problem) { program.problems.push_unique(problem) }
  @length = max(@length, at)
}

fn check_order(previous: Time?, at: Time) {
  if previous is some(time) and at <= time { fail Inconsistency.out_of_order }
}
