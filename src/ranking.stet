// Ranks locations by how well holding them tells victims from healthy programs.
//
// Programs are only compared within an episode. An episode that a location doesn't explain isn't
// held against it, since there may be two slow disks that take turns.
import ./locations { Location }

// How many of a group of programs held a location.
pub data Share { holding: Size = 0, of: Size = 0 } where holding <= of

// Who held one location in one episode.
pub data Tally { episode: Int, victims: Share, healthy: Share }

// A location's tallies in one group of episodes. In another, its device may be another share.
pub data Evidence { location: Location, tallies: List<Tally> }

pub type Suspect { pub readonly evidence: Evidence, pub readonly score: Int }
  claim @score >= 0
  claim (@score > 0) == any tally in @evidence.tallies { separates(tally) }

// A larger share of the victims than of the healthy programs held it.
spec fn separates(tally: Tally) -> Bool {
  tally.victims.holding * tally.healthy.of > tally.healthy.holding * tally.victims.of
}

spec fn is_held_equally(tally: Tally) -> Bool {
  tally.victims.holding * tally.healthy.of == tally.healthy.holding * tally.victims.of
}

// Pairs each victim with each healthy program. Counts the pairs in which only the victim held the
// location, less those in which only the healthy program did.
pub fn Tally.pairs_separated(self) -> Int {
  claim 0 <= result <= @victims.of * @healthy.of
  claim (result > 0) == separates(self)

  only_victim = @victims.holding * (@healthy.of - @healthy.holding)
  only_healthy = @healthy.holding * (@victims.of - @victims.holding)
  max(only_victim - only_healthy, 0)
}

fn Suspect.of(evidence: Evidence) -> Suspect {
  claim result.evidence == evidence

  Suspect { evidence, score: evidence.tallies.sum(tally => tally.pairs_separated()) }
}

// Among equal scores, the location that more victims held comes first, and then the narrower one.
fn Suspect.tie_break(self) -> (Int, Int) {
  depth = @evidence.location.folder?.count("/") else 0
  (-@evidence.tallies.sum(tally => tally.victims.holding), -depth)
}

pub fn rank(evidence: [Evidence]) -> List<Suspect> {
  claim every i in 1..result.size { result[i - 1].score >= result[i].score }
  claim result.size == evidence.size
  claim every each in evidence {
    any suspect in result { suspect.evidence == each }
  }

  // A location that was always held equally never outranks one that separates in any episode.
  claim every lower in 0..result.size {
    every higher in 0..lower {
      if every tally in result[higher].evidence.tallies { is_held_equally(tally) } {
        every tally in result[lower].evidence.tallies { not separates(tally) }
      }
    }
  }

  var suspects = evidence.map(each => Suspect.of(each))
  suspects.sort_by(suspect => suspect.tie_break())
  suspects.sort_by_int(suspect => -suspect.score)
  suspects
}
