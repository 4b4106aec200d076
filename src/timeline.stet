// Folds one program's samples into stalls and stretches of work, so that a quiet day takes no more
// memory than a quiet second.
part timeline_proofs

import ./episodes { Stall }
import ./recording { ProgramId }
import ./samples { Sample, Samples, Wait }
import ./spans { Span, Time }
import ./work { Work }

pub type Milliseconds = Int where it >= 1

pub data Thresholds {
  // A shorter wait is ordinary input or output.
  min_stall: Milliseconds,
  // A reading is due at each multiple of this.
  period: Milliseconds,
  // Nothing is assumed about the time between samples that are further apart than this. Work has
  // a limit of its own, `max_work_gap`, which may be shorter.
  max_gap: Milliseconds,
}

// Samples of work that are this close have no room between them for a stall, or else none was
// missed, with half a period to spare for a late wake-up.
fn Thresholds.max_work_gap(self) -> Int { min(max(@min_stall, @period * 3 / 2), @max_gap) }

pub type Timeline {
  pub readonly id: ProgramId,
  pub readonly thresholds: Thresholds,
  pub readonly samples: ProofOnly<Samples>,
  pub readonly stalls: List<Stall> = [],
  pub readonly last_sample: Time? = none,
  // The time that the samples account for, which leaves out the gaps.
  pub readonly sampled: Int = 0,
  pub readonly work: Work,
  waiting_since: Map<Int, Time> = Map(),
  // The earliest that the last reading can have begun. It's none if a gap came before it.
  last_due: Time? = none,
}
  // Every wait that lasts long enough is part of a stall, and a stall is nothing but such waits.
  claim has_every_long_wait(@stalls, @samples)
  claim every stall in @stalls { is_real(stall, @samples) and stall.id == @id }

  // No work is made up.
  claim every time in @work.seen { @samples.was_working_at(time) }
  claim every stall in @stalls { stall.last_working is not some(time) or @work.seen.has(time) }

  claim @samples.thresholds == @thresholds
  claim @work.max_work_gap == work_gap_limit(@thresholds)

  // The rest say what the fields hold.
  claim (@last_sample else -1) == last_time(@samples) and are_in_order(@samples)
  claim tracks_waits(@waiting_since, @samples)
  claim @last_due is not some(due) or is_last_due(due, @samples)
  claim every stall in @stalls { is_behind(stall, @waiting_since, @samples) }

// Rule 8, as the claims state it: no part of a longer gap between two sightings counts as work.
spec fn work_gap_limit(thresholds: Thresholds) -> Int {
  min(max(thresholds.min_stall, thresholds.period * 15 / 10), thresholds.max_gap)
}

pub spec fn has_every_long_wait(stalls: [Stall], samples: Samples) -> Bool {
  every wait: Wait {
    if samples.shows_stall(wait) {
      any stall in stalls {
        stall.from <= samples.all[wait.first].at and samples.all[wait.last].at <= stall.to
      }
    }
  }
}

pub spec fn is_real(stall: Stall, samples: Samples) -> Bool {
  every time in stall.from..stall.to { samples.was_stalled_at(time) }
}

pub fn Timeline.new(id: ProgramId, thresholds: Thresholds) -> Timeline {
  Timeline {
    id,
    thresholds,
    samples: proof_only(Samples { all: [], thresholds }),
    work: Work.new(thresholds.max_work_gap()),
  }
}

// `waiting` has the threads that were in an uninterruptible wait.
pub fn Timeline.add_sample(edit self, at: Time, waiting: [Int]) {
  require at > (@last_sample else -1)
  claim @samples.all == old @samples.all + [Sample { at, waiting }]
  claim @id == old @id and @thresholds == old @thresholds

  spec before = self
  spec sample = Sample { at, waiting }
  @samples = proof_only(plus(@samples, sample))
  proof adding_keeps_the_past(before.samples, sample)

  if @last_sample is some(last) and at - last <= @thresholds.max_gap {
    @sampled += at - last

    // A wait that follows a gap may have lasted all through it. One that's seen by a slow reading
    // is dated from the end of that, which would be too late for work.
    if @last_due is some(due) and have_taken_turns(@waiting_since, last, waiting) {
      proof a_turn_is_work(@waiting_since, before.samples, sample, due)
      @work.add(due)
    }

    end_waits(edit @waiting_since, waiting)
    @last_due = min((last / @thresholds.period + 1) * @thresholds.period, at)
  } else {
    @waiting_since.clear()
    @last_due = none
  }

  @last_sample = at
  start_waits(edit @waiting_since, waiting, at)
  spec oldest = @waiting_since.values().min()
  match @waiting_since.values().min() {
    none => {
      proof no_wait_is_work(@waiting_since, @samples)
      @work.add(at)
    }
    some(since) => if at - since >= @thresholds.min_stall {
      mark_stalled(edit @stalls, @id, since, at, @work.latest())
    }
  }

  proof stalls_stay_exact(before.stalls, @stalls, @waiting_since, oldest, before.samples, sample)
}

// A busy database always has some thread waiting. It's working so long as the threads change.
fn have_taken_turns(waiting_since: Map<Int, Time>, last: Time, waiting: [Int]) -> Bool {
  not waiting.is_empty()
    and not waiting_since.is_empty()
    and waiting_since.all((thread, since) => since == last and not waiting.has(thread))
}

fn end_waits(edit waiting_since: Map<Int, Time>, waiting: [Int]) {
  claim every thread: Int {
    waiting_since.get(thread)
      == if waiting.has(thread) { (old waiting_since).get(thread) } else { none }
  }

  waiting_since.retain((thread, _) => waiting.has(thread))
}

fn start_waits(edit waiting_since: Map<Int, Time>, waiting: [Int], at: Time) {
  claim every thread: Int {
    waiting_since.get(thread)
      == ((old waiting_since).get(thread) else if waiting.has(thread) { some(at) } else { none })
  }

  for thread in waiting { _ = waiting_since.get_or_insert(thread, at) }
}

fn mark_stalled(
  edit stalls: List<Stall>,
  id: ProgramId,
  from: Time,
  to: Time,
  last_working: Time?,
) {
  claim is_marked(old stalls, stalls, from, to)

  if edit stalls.last() is some(stall) and from <= stall.to {
    stall.to = to
  } else {
    stalls.push(Stall { id, from, to, last_working })
  }
}

// It was seen working for most of the span, and what's left over has no room to hide a stall.
pub spec fn Timeline.was_seen_through(self, span: Span) -> Bool {
  worked = work.time_worked(@work.seen, span.from, span.to, work_gap_limit(@thresholds))
  rest = span.to - span.from - worked
  rest < worked
    and (rest < @thresholds.min_stall or rest * 10 < span.to - span.from)
    and work.has_no_break(
      @work.seen,
      span.from,
      span.to,
      work_gap_limit(@thresholds),
      @thresholds.min_stall,
    )
}

pub fn Timeline.kept_working(self, span: Span) -> Bool {
  claim if result { @was_seen_through(span) }

  @work.fills(span, @thresholds.min_stall)
}
