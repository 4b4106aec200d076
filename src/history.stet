// All that's known of the watched programs, built up one event at a time.
import ./holdings { Held, Holdings }
import ./locations { Location, Mount }
import ./queues { QueueFilter }
import ./recording { Event, Header, Period, Pid, ProgramId }
import ./samples { Sample }
import ./spans { Span, Time }
import ./timeline { Milliseconds, Thresholds, Timeline }

// When a process was found, and the name in the header that it was found by.
pub data Joining { at: Time, name: Text }

pub data Program {
  id: ProgramId,
  timeline: Timeline,
  holdings: Holdings<Location>,
  mounts: Holdings<Mount>,
  joined: Joining? = none,
  name: Text = "?",
  exited: Time? = none,
  problems: List<Text> = [],
}

fn Program.new(id: ProgramId, header: Header, min_stall: Milliseconds) -> Program {
  thresholds = Thresholds { min_stall, period: header.every_ms, max_gap: max_gap(header.every_ms) }
  max_age = max_gap(header.files_every_ms)
  Program {
    id,
    timeline: Timeline.new(id, thresholds),
    holdings: Holdings<Location>.new(max_age),
    mounts: Holdings<Mount>.new(max_age),
  }
}

pub fn Program.watched_since(self) -> Time { @joined?.at else 0 }

pub fn Program.has_part_in(self, episode: Span) -> Bool {
  has_exited = @exited is some(at) and at <= episode.from
  @watched_since() < episode.to and not has_exited
}

pub type History {
  pub readonly header: Header,
  pub readonly min_stall: Milliseconds,
  // Those given by number come first, and then the others as they joined.
  pub readonly programs: Map<ProgramId, Program>,
  // How many programs have had each number.
  owners: Map<Pid, Int>,
  pub readonly mounts: Set<Mount> = Set(),
  queues: QueueFilter = QueueFilter.new(),
  pub readonly length: Time = 0,
}
  claim every id, program in @programs { program.id == id and program.timeline.id == id }
  claim every _, program in @programs { follows_the_header(program, @header) }
  claim every _, program in @programs { program.timeline.thresholds.min_stall == @min_stall }

  // Rule 11: nothing is known of a program from before it joined.
  claim every _, program in @programs { has_no_early_reading(program) }

  // `owners` leads to each number's last owner.
  claim every id, _ in @programs { @owners.get(id.pid) is some(last) and id.owner <= last }
  claim every pid, owner in @owners { @programs.has(ProgramId { pid, owner }) }

spec fn has_no_early_reading(program: Program) -> Bool {
  joining = program.joined else return true
  (every sample in program.timeline.samples.all { joining.at <= sample.at })
    and every at in program.holdings.listings { joining.at <= at }
}

// Rule 11, in the terms that the claims about episodes and comparisons use.
pub proof fn nothing_counts_before_joining(history: History, id: ProgramId, time: Int) {
  claim if history.programs.get(id) is some(program)
      and program.joined is some(joining)
      and time < joining.at {
    not program.timeline.samples.was_working_at(time)
      and not program.timeline.samples.was_stalled_at(time)
      and not program.holdings.is_listed_at(time)
  }
}

// Samples and listings each last for 3.5 of their own periods.
spec fn follows_the_header(program: Program, header: Header) -> Bool {
  program.timeline.thresholds.period == header.every_ms
    and program.timeline.thresholds.max_gap == header.every_ms * 35 / 10
    and program.holdings.max_age == header.files_every_ms * 35 / 10
}

// No sampler writes such an event, but a damaged recording may have one.
pub table Inconsistency | message: Str {
  unknown_pid           | "this process isn't in the header"
  out_of_order          | "this reading isn't later than the one before it"
  nothing_to_repeat     | "no files were listed before this"
  unknown_name          | "this name isn't in the header"
  number_in_use         | "this process joins before its number's last owner has exited"
  before_joining        | "this reading is dated before its process joined"
}

// A reading can stand in for two that are missed, with half a period to spare for a late wake-up.
pub fn max_gap(period: Period) -> Milliseconds { period * 7 / 2 }

pub fn History.new(header: Header, min_stall: Milliseconds) -> History {
  claim result.header == header
  claim every pid in header.pids { result.programs.has(ProgramId { pid }) }
  claim every _, program in result.programs {
    program.timeline.thresholds.min_stall == min_stall
      and program.timeline.samples.all.is_empty()
      and program.holdings.listings.is_empty()
  }

  var programs = Map<ProgramId, Program>(), owners = Map<Pid, Int>()
  for pid in header.pids {
    invariant every id, _ in programs { id.owner == 1 and owners.get(id.pid) == 1 }

    id = ProgramId { pid }
    programs[id] = Program.new(id, header, min_stall)
    owners[pid] = id.owner
  }

  History { header, min_stall, programs, owners }
}

pub fn History.program(self, id: ProgramId) -> read Program {
  @programs.get(id) else panic("only a watched program is asked for")
}

fn History.last_owner(self, pid: Pid) -> ProgramId? {
  ProgramId { pid, owner: try @owners.get(pid) }
}

spec fn is_last_owner(id: ProgramId, pid: Pid, programs: Map<ProgramId, Program>) -> Bool {
  id.pid == pid and every other, _ in programs { other.pid != pid or other.owner <= id.owner }
}

spec fn has_taken_in(event: Event, before: Program, after: Program) -> Bool {
  at = event.at
  has_sample = match event.saw {
    :working =>
      after.timeline.samples.all == before.timeline.samples.all + [Sample { at, waiting: [] }]
    :waiting(waiting) =>
      after.timeline.samples.all == before.timeline.samples.all + [Sample { at, waiting }]
    else => identical(after.timeline, before.timeline)
  }

  has_sample
    and if event.saw is :files(_) | :same_files {
      after.holdings.listings == before.holdings.listings + [at]
    } else {
      identical(after.holdings, before.holdings)
    }
}

// Each sampler's events come in order, but those of different samplers may be mixed in any way.
pub fn History.add(edit self, event: Event) {
  // Only a reading of its state adds to a program's samples, and only one of its files to its
  // listings. So a reading that failed is never taken for work, or for an empty listing. And a line
  // is only ever the last owner's of its number, which is rule 9.
  claim if succeeds {
    every id, before in old @programs {
      @programs.get(id) is some(after)
        and if event.saw is not :joined(_) and is_last_owner(id, event.pid, old @programs) {
          has_taken_in(event, before, after)
        } else {
          identical(after, before)
        }
    }
  }

  // One that joins is a new program, with nothing of the last owner's.
  claim if succeeds and event.saw is :joined(name) {
    any id, program in @programs {
      not (old @programs).has(id)
        and is_last_owner(id, event.pid, @programs)
        and program.joined == Joining { at: event.at, name }
        and program.timeline.samples.all.is_empty()
        and program.holdings.listings.is_empty()
    }
  }

  at = event.at
  if event.saw is :joined(name) { return @join(event.pid, Joining { at, name }) }

  id = @last_owner(event.pid) else fail Inconsistency.unknown_pid
  edit program = @programs.get(id) else panic("each owner is a program")
  if event.saw is :working | :waiting(_) | :files(_) | :same_files
      and at < program.watched_since() {
    fail Inconsistency.before_joining
  }

  match event.saw {
    :name(name) => program.name = name
    :working => {
      check_order(program.timeline.last_sample, at)
      program.timeline.add_sample(at, [])
    }
    :waiting(threads) => {
      check_order(program.timeline.last_sample, at)
      program.timeline.add_sample(at, threads)
    }
    :files(_) | :same_files => {
      listing = event.saw.new_listing()
      if listing is none and program.holdings.last_listing is none {
        fail Inconsistency.nothing_to_repeat
      }

      check_order(program.holdings.last_listing, at)
      program.holdings.add_listing(at, @queues.locations(id, listing))
      program.mounts.add_listing(at, Held { items: listing.map(each => Set.of(each.mounts)) })
      if listing is some(fresh) { @mounts.extend(fresh.mounts) }
    }
    :exit => program.exited = at
    :joined(_) | :state_unreadable(_) | :files_unreadable(_) | :end_of_recording => {}
  }

  if event.saw.problem() is some(problem) { program.problems.push_unique(problem) }
  @length = max(@length, at)
}

fn History.join(edit self, pid: Pid, joining: Joining) {
  if not @header.names_sought().has(joining.name) { fail Inconsistency.unknown_name }

  var id = ProgramId { pid }
  if @last_owner(pid) is some(last) {
    has_exited = @program(last).exited is some(at) and at <= joining.at
    if not has_exited { fail Inconsistency.number_in_use }
    id.owner = last.owner + 1
  }

  @programs[id] = Program {
    ..Program.new(id, @header, @min_stall),
    joined: joining,
    name: joining.name,
  }

  @owners[pid] = id.owner
  @length = max(@length, joining.at)
}

fn check_order(previous: Time?, at: Time) {
  if previous is some(time) and at <= time { fail Inconsistency.out_of_order }
}
