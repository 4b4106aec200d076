// Picks the freezes in the part of a recording that --from and --to choose.
import cli
import ./episodes { Stall }
import ./freezes { Freeze, has_victim_for, was_stalled_at }
import ./history { History }
import ./spans { Span }

pub data ChosenTime {
  from: Moment? = none,  // leave out freezes that had ended by then, as in 2027-01-09T02:10:00Z
  to: Moment? = none,    // leave out freezes that began then or later
}
  where from is not some(start) or to is not some(end) or start.ms() < end.ms(),
    "--from must be before --to"

pub ChosenTime is cli.Cli { from as "--from TIME", to as "--to TIME" }

// The millisecond that begins at `time` is between the two times.
spec fn ChosenTime.has(self, time: Int, began: Moment) -> Bool {
  clock = began.ms() + time
  (@from is not some(from) or from.ms() <= clock) and (@to is not some(to) or clock < to.ms())
}

pub spec fn ChosenTime.has_stall_of(self, freeze: Freeze, history: History) -> Bool {
  any time in freeze.span.from..freeze.span.to {
    @has(time, history.header.began)
      and any victim in freeze.victims { was_stalled_at(history, victim.id, time) }
  }
}

spec fn is_part_of(stall: Stall, freeze: Freeze) -> Bool {
  freeze.span.from <= stall.from
    and stall.to <= freeze.span.to
    and has_victim_for(freeze.victims, stall)
}

// Each time is rounded down to the millisecond, as the report prints it.
fn ChosenTime.overlaps(self, span: Span, began: Moment) -> Bool {
  claim if span.from < span.to {
    result == any time in span.from..span.to { @has(time, began) }
  }

  // If any of its time is chosen, this much is.
  spec first = if @from is some(from) { max(span.from, from.ms() - began.ms()) } else { span.from }
  prove @has(first, began) == (@to is not some(to) or began.ms() + first < to.ms())

  (@from is not some(from) or from.ms() - began.ms() < span.to)
    and (@to is not some(to) or span.from < to.ms() - began.ms())
}

// `stalls_left_out` counts those of all the other freezes.
pub data Covered { freezes: List<Freeze>, stalls_left_out: Int }

// A freeze is covered whole or not at all. Without its earlier stalls, a follower would seem to
// have been first, and the one that it followed might pass for healthy.
pub fn ChosenTime.cover(self, history: History) -> Covered {
  // Each stall that was under way in the chosen time is covered, at its full length.
  claim every _, program in history.programs {
    every stall in program.timeline.stalls {
      if any time in stall.from..stall.to { @has(time, history.header.began) } {
        any freeze in result.freezes { is_part_of(stall, freeze) }
      }
    }
  }

  // No freeze is covered unless a victim was stalled in the chosen time.
  claim every freeze in result.freezes { @has_stall_of(freeze, history) }

  // Rule 4: no episode is cut, so whoever was stalled during one is among its victims.
  claim every freeze in result.freezes {
    every _, program in history.programs {
      every stall in program.timeline.stalls {
        if stall.from < freeze.span.to and freeze.span.from < stall.to { is_part_of(stall, freeze) }
      }
    }
  }

  // Each freeze is just as it is in the whole recording, and with no limits they're all there.
  claim every freeze in result.freezes { freezes.find(history).has(freeze) }
  claim if @from is none and @to is none {
    result.freezes == freezes.find(history) and result.stalls_left_out == 0
  }

  began = history.header.began
  var found = freezes.find(history)
  stalls_left_out =
    found.sum(freeze => if @overlaps(freeze.span, began) { 0 } else { freeze.stall_count })
  found.retain(freeze => @overlaps(freeze.span, began))
  Covered { freezes: found, stalls_left_out }
}
