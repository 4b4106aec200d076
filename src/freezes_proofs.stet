// Why the roles that are assigned from stalls are borne out by the samples.
part of freezes

spec fn is_from(history: History, stall: Stall) -> Bool {
  history.programs.get(stall.id) is some(program) and program.timeline.stalls.has(stall)
}

spec fn is_onset(stall: Stall, victim: Victim) -> Bool {
  stall.id == victim.id and stall.from == victim.span.from
}

spec fn worked_after(stalls: [Stall], victim: Victim, other: Victim) -> Bool {
  any stall in stalls {
    is_onset(stall, victim) and (stall.last_working else -1) > other.span.from
  }
}

spec fn has_role_from(stalls: [Stall], victim: Victim, victims: [Victim]) -> Bool {
  (any stall in stalls { is_onset(stall, victim) }) and match victim.role {
    :followed => any other in victims { worked_after(stalls, victim, other) }
    :first => every other in victims {
      other.id == victim.id or worked_after(stalls, other, victim)
    }
    :maybe_first => true
  }
}

proof fn stalls_are_real(stalls: [Stall], history: History) {
  require every stall in stalls { is_from(history, stall) }
  claim every stall in stalls {
    every time in stall.from..stall.to { was_stalled_at(history, stall.id, time) }
  }
}

proof fn roles_are_fair(victims: [Victim], stalls: [Stall], history: History) {
  require every stall in stalls { is_from(history, stall) }
  require every victim in victims { has_role_from(stalls, victim, victims) }
  claim has_fair_roles(victims, history)

  stalls_are_real(stalls, history)
  prove every stall in stalls { was_stalled_at(history, stall.id, stall.from) }
  prove every victim in victims {
    every other in victims {
      if worked_after(stalls, victim, other) { followed(history, victim, other) }
    }
  }
}
