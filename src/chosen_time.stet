// Picks the freezes in the part of a recording that --from and --to choose.
import cli
import ./freezes { Freeze }
import ./history { History }
import ./spans { Span }

pub data ChosenTime {
  from: Moment? = none,  // leave out freezes that had ended by then, as in 2027-01-09T02:10:00Z
  to: Moment? = none,    // leave out freezes that began then or later
}
  where from is not some(start) or to is not some(end) or start.ms() < end.ms(),
    "--from must be before --to"

pub ChosenTime is cli.Cli { from as "--from TIME", to as "--to TIME" }

// Each time is rounded down to the millisecond, as the report prints it.
fn ChosenTime.overlaps(self, span: Span, began: Moment) -> Bool {
  (@from is not some(from) or from.ms() - began.ms() < span.to)
    and (@to is not some(to) or span.from < to.ms() - began.ms())
}

// `stalls_left_out` counts those of all the other freezes.
pub data Covered { freezes: List<Freeze>, stalls_left_out: Int }

// A freeze is covered whole or not at all. Without its earlier stalls, a follower would seem to
// have been first, and the one that it followed might pass for healthy.
pub fn ChosenTime.cover(self, history: History) -> Covered {
  var covered = Covered { freezes: [], stalls_left_out: 0 }
  for freeze in take freezes.find(history) {
    if @overlaps(freeze.span, history.header.began) {
      covered.freezes.push(freeze)
    } else {
      covered.stalls_left_out += freeze.stall_count
    }
  }

  covered
}
