// Finds the episodes in a history, and what each program was doing during each of them.
part freezes_proofs

import ./episodes { Episode, Stall, has_no_lull, is_in_order_of_onset }
import ./history { History }
import ./recording { ProgramId }
import ./roles { Role }
import ./spans { Span }

// `span` runs from its first stall in the episode to its last, and `stalled` is their total length.
pub data Victim { id: ProgramId, role: Role, span: Span, stalled: Int }

// An episode, by program. One that had already exited, or had yet to join, is in none of the lists.
pub data Freeze {
  span: Span,
  stall_count: Size,
  victims: List<Victim>,
  healthy: List<ProgramId>,
  unsure: List<ProgramId>,
}

// The program was seen working at some time from `from` until just before `to`.
spec fn was_seen_working(history: History, id: ProgramId, from: Int, to: Int) -> Bool {
  history.programs.get(id) is some(program)
    and any time in from..to { program.timeline.samples.was_working_at(time) }
}

pub spec fn was_stalled_at(history: History, id: ProgramId, time: Int) -> Bool {
  history.programs.get(id) is some(program) and program.timeline.samples.was_stalled_at(time)
}

// Times are rounded down, so the other is only sure to have stalled by the next millisecond.
spec fn followed(history: History, victim: Victim, other: Victim) -> Bool {
  was_seen_working(history, victim.id, other.span.from + 1, victim.span.from)
}

spec fn has_fair_roles(victims: [Victim], history: History) -> Bool {
  every victim in victims {
    was_stalled_at(history, victim.id, victim.span.from) and match victim.role {
      :followed => any other in victims { followed(history, victim, other) }
      :first => every other in victims { other.id == victim.id or followed(history, other, victim) }
      :maybe_first => true
    }
  }
}

spec fn are_different_programs(victims: [Victim]) -> Bool {
  every later in 0..victims.size {
    every earlier in 0..later { victims[earlier].id != victims[later].id }
  }
}

// The victim's role was judged at this stall or an earlier one, and never at a later one.
pub spec fn has_victim_for(victims: [Victim], stall: Stall) -> Bool {
  any victim in victims { victim.id == stall.id and victim.span.from <= stall.from }
}

spec fn was_seen_healthy(history: History, id: ProgramId, freeze: Freeze) -> Bool {
  history.programs.get(id) is some(program)
    and program.timeline.was_seen_through(freeze.span)
    and every victim in freeze.victims { victim.id != id }
}

spec fn had_joined(history: History, id: ProgramId, span: Span) -> Bool {
  history.programs.get(id) is some(program)
    and (program.joined is not some(joining) or joining.at < span.to)
}

spec fn is_stalled_throughout(freeze: Freeze, history: History) -> Bool {
  every time in freeze.span.from..freeze.span.to {
    any victim in freeze.victims { was_stalled_at(history, victim.id, time) }
  }
}

pub fn find(history: History) -> List<Freeze> {
  // Rule 4: every stall is inside a freeze that names its program, freezes don't overlap, and
  // somebody is stalled throughout each.
  claim every _, program in history.programs {
    every stall in program.timeline.stalls {
      any freeze in result {
        freeze.span.from <= stall.from
          and stall.to <= freeze.span.to
          and has_victim_for(freeze.victims, stall)
      }
    }
  }

  claim every later in 0..result.size {
    every earlier in 0..later { result[earlier].span.to <= result[later].span.from }
  }

  claim every freeze in result { is_stalled_throughout(freeze, history) }
  claim every freeze in result { freeze.span.from < freeze.span.to }

  // Rule 5: the samples bear out who was first and who followed.
  claim every freeze in result { has_fair_roles(freeze.victims, history) }
  claim every freeze in result { are_different_programs(freeze.victims) }

  // Rules 6 and 13: a healthy program was seen working for most of the freeze, with no break that's
  // as long as a stall, and isn't a victim.
  claim every freeze in result {
    every id in freeze.healthy { was_seen_healthy(history, id, freeze) }
  }

  // Nobody is called healthy, or named as unseen, in a freeze that was over when it joined.
  claim every freeze in result {
    every id in freeze.healthy + freeze.unsure { had_joined(history, id, freeze.span) }
  }

  stalls = all_stalls(history)
  grouped = episodes.group(stalls)

  // The episodes have the same stalls as the programs do.
  prove every episode in grouped {
    every stall in episode.stalls { stalls.has(stall) }
  }

  prove every stall in stalls {
    any episode in grouped { episode.stalls.has(stall) }
  }

  grouped.map(episode => describe(episode, history))
}

fn all_stalls(history: History) -> List<Stall> {
  claim every stall in result { is_from(history, stall) }
  claim every _, program in history.programs {
    every stall in program.timeline.stalls { result.has(stall) }
  }

  var stalls = List<Stall>()
  for _, program in history.programs { stalls.extend(program.timeline.stalls) }
  stalls
}

fn describe(episode: Episode, history: History) -> Freeze {
  proved require is_in_order_of_onset(episode) and has_no_lull(episode)
  proved require every stall in episode.stalls { is_from(history, stall) }
  claim result.span == episode.span
  claim is_stalled_throughout(result, history)
  claim every stall in episode.stalls { has_victim_for(result.victims, stall) }
  claim has_fair_roles(result.victims, history) and are_different_programs(result.victims)
  claim every id in result.healthy { was_seen_healthy(history, id, result) }
  claim every id in result.healthy + result.unsure { had_joined(history, id, result.span) }

  span = episode.span
  stalled = Set.of(episode.stalls.map(stall => stall.id))
  var healthy = List<ProgramId>(), unsure = List<ProgramId>()
  for id, program in history.programs {
    invariant every each in healthy {
      not stalled.has(each)
        and history.programs.get(each) is some(seen)
        and seen.timeline.was_seen_through(span)
    }

    if not program.has_part_in(span) or stalled.has(id) { continue }
    if program.timeline.kept_working(span) { healthy.push(id) } else { unsure.push(id) }
  }

  victims = victims_of(episode)
  proof roles_are_fair(victims, episode.stalls, history)
  proof stalls_are_real(episode.stalls, history)
  Freeze { span, stall_count: episode.stalls.size, victims, healthy, unsure }
}

// Returns them in the order that they were seen to stall.
fn victims_of(episode: Episode) -> List<Victim> {
  proved require is_in_order_of_onset(episode)
  claim every stall in episode.stalls { has_victim_for(result, stall) }
  claim are_different_programs(result)
  claim every victim in result { has_role_from(episode.stalls, victim, result) }

  by_program = episode.stalls.group_by(stall => stall.id).values()
  prove every stalls in by_program { stalls.size > 0 and episode.stalls.has(stalls[0]) }
  prove every stall in episode.stalls {
    any stalls in by_program { stalls[0].id == stall.id and stalls[0].from <= stall.from }
  }

  prove every later in 0..by_program.size {
    every earlier in 0..later { by_program[earlier][0].id != by_program[later][0].id }
  }

  assigned = roles.assign(by_program.map(stalls => stalls[0]))
  var victims = List<Victim>()
  for index, stalls in by_program {
    invariant victims.size == index
    invariant every done in 0..index {
      is_onset(by_program[done][0], victims[done]) and victims[done].role == assigned[done]
    }

    victims.push(Victim {
      id: stalls[0].id,
      role: assigned[index],
      span: Span { from: stalls[0].from, to: stalls[stalls.size - 1].to },
      stalled: stalls.sum(stall => stall.to - stall.from),
    })
  }

  victims
}
