// All that's known of the watched programs, built up one event at a time.
import ./holdings { Holdings }
import ./locations { Location, Mount }
import ./recording { Event, Header, Period, ProgramId }
import ./samples { Sample }
import ./spans { Time }
import ./timeline { Milliseconds, Thresholds, Timeline }

pub data Program {
  id: ProgramId,
  timeline: Timeline,
  holdings: Holdings<Location>,
  mounts: Holdings<Mount>,
  name: Text = "?",
  exited: Time? = none,
  problems: List<Text> = [],
}

pub type History {
  pub readonly header: Header,
  pub readonly programs: Map<ProgramId, Program>,
  pub readonly mounts: Set<Mount> = Set(),
  pub readonly length: Time = 0,
}
  claim every id, program in @programs { program.id == id and program.timeline.id == id }
  claim every _, program in @programs { follows_the_header(program, @header) }

// Samples and listings each last for 3.5 of their own periods.
spec fn follows_the_header(program: Program, header: Header) -> Bool {
  program.timeline.thresholds.period == header.every_ms
    and program.timeline.thresholds.max_gap == header.every_ms * 35 / 10
    and program.holdings.max_age == header.files_every_ms * 35 / 10
}

// No sampler writes such an event, but a damaged recording may have one.
pub table Inconsistency | message: Str {
  unknown_pid           | "this process isn't in the header"
  out_of_order          | "this reading isn't later than the one before it"
  nothing_to_repeat     | "no files were listed before this"
}

// A reading can stand in for two that are missed, with half a period to spare for a late wake-up.
pub fn max_gap(period: Period) -> Milliseconds { period * 7 / 2 }

pub fn History.new(header: Header, min_stall: Milliseconds) -> History {
  claim result.header == header
  claim every pid in header.pids { result.programs.has(ProgramId { pid }) }
  claim every _, program in result.programs {
    program.timeline.thresholds.min_stall == min_stall
      and program.timeline.samples.all.is_empty()
      and program.holdings.listings.is_empty()
  }

  thresholds = Thresholds { min_stall, period: header.every_ms, max_gap: max_gap(header.every_ms) }
  holdings = Holdings<Location>.new(max_gap(header.files_every_ms))
  mounts = Holdings<Mount>.new(holdings.max_age)
  var programs = Map<ProgramId, Program>()
  for pid in header.pids {
    id = ProgramId { pid }
    programs[id] = Program { id, timeline: Timeline.new(id, thresholds), holdings, mounts }
  }

  History { header, programs }
}

pub fn History.program(self, id: ProgramId) -> read Program {
  @programs.get(id) else panic("only a watched program is asked for")
}

spec fn has_taken_in(event: Event, before: Program, after: Program) -> Bool {
  at = event.at
  has_sample = match event.saw {
    :working =>
      after.timeline.samples.all == before.timeline.samples.all + [Sample { at, waiting: [] }]
    :waiting(waiting) =>
      after.timeline.samples.all == before.timeline.samples.all + [Sample { at, waiting }]
    else => identical(after.timeline, before.timeline)
  }

  has_sample
    and if event.saw is :files(_) | :same_files {
      after.holdings.listings == before.holdings.listings + [at]
    } else {
      identical(after.holdings, before.holdings)
    }
}

// Each sampler's events come in order, but those of different samplers may be mixed in any way.
pub fn History.add(edit self, event: Event) {
  // Only a reading of its state adds to a program's samples, and only one of its files to its
  // listings. So a reading that failed is never taken for work, or for an empty listing.
  claim if succeeds {
    every id, before in old @programs {
      @programs.get(id) is some(after)
        and if id == (ProgramId { pid: event.pid }) {
          has_taken_in(event, before, after)
        } else {
          identical(after, before)
        }
    }
  }

  edit program = @programs.get(ProgramId { pid: event.pid }) else fail Inconsistency.unknown_pid
  at = event.at
  match event.saw {
    :name(name) => program.name = name
    :working => {
      check_order(program.timeline.last_sample, at)
      program.timeline.add_sample(at, [])
    }
    :waiting(threads) => {
      check_order(program.timeline.last_sample, at)
      program.timeline.add_sample(at, threads)
    }
    :files(listing) => {
      check_order(program.holdings.last_listing, at)
      program.holdings.add_listing(at, listing.locations())
      program.mounts.add_listing(at, Set.of(listing.mounts))
      @mounts.extend(listing.mounts)
    }
    :same_files => {
      if program.holdings.last_listing is none { fail Inconsistency.nothing_to_repeat }
      check_order(program.holdings.last_listing, at)
      program.holdings.repeat_listing(at)
      program.mounts.repeat_listing(at)
    }
    :exit => program.exited = at
    :state_unreadable(_) | :files_unreadable(_) | :end_of_recording => {}
  }

  if event.saw.problem() is some(problem) { program.problems.push_unique(problem) }
  @length = max(@length, at)
}

fn check_order(previous: Time?, at: Time) {
  if previous is some(time) and at <= time { fail Inconsistency.out_of_order }
}
