// Finds the episodes in a history, and what each program was doing during each of them.
import ./episodes { Episode, Stall }
import ./history { History }
import ./roles { Role }
import ./spans { Span }

// `span` runs from its first stall in the episode to its last, and `stalled` is their total length.
pub data Victim { pid: Int, role: Role, span: Span, stalled: Int }

// An episode, by program. One that had already exited is in none of the lists.
pub data Freeze { span: Span, victims: List<Victim>, healthy: List<Int>, unsure: List<Int> }

pub fn find(history: History) -> List<Freeze> {
  var stalls = List<Stall>()
  for _, program in history.programs { stalls.extend(program.timeline.stalls) }
  episodes.group(stalls).map(episode => describe(episode, history))
}

fn describe(episode: Episode, history: History) -> Freeze {
  span = episode.span
  stalled = Set.of(episode.stalls.map(stall => stall.pid))
  var healthy = List<Int>(), unsure = List<Int>()
  for pid, program in history.programs {
    if stalled.has(pid) or (program.exited is some(time) and time <= span.from) { continue }
    if program.timeline.kept_working(span) { healthy.push(pid) } else { unsure.push(pid) }
  }

  Freeze { span, victims: victims_of(episode), healthy, unsure }
}

// Returns them in the order that they were seen to stall.
fn victims_of(episode: Episode) -> List<Victim> {
  by_program = episode.stalls.group_by(stall => stall.pid).values()
  assigned = roles.assign(by_program.map(stalls => stalls[0]))
  var victims = List<Victim>()
  for index, stalls in by_program {
    victims.push(Victim {
      pid: stalls[0].pid,
      role: assigned[index],
      span: Span { from: stalls[0].from, to: stalls[stalls.size - 1].to },
      stalled: stalls.sum(stall => stall.to - stall.from),
    })
  }

  victims
}
