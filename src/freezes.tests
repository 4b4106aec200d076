import ./sketches { history_of, sketch }

test "each program is a victim, healthy, unsure or gone" {
  history = history_of([
    sketch("twice", "....DDD.DDD.."),
    sketch("first", "..DDDDDDDD..."),
    sketch("works", "............."),
    sketch("blind", "....     ...."),
    sketch("quits", ".....x"),
    sketch("early", ".x"),
  ])

  victims = [
    Victim { pid: 2, role: :first, span: Span { from: 200, to: 900 }, stalled: 700 },
    Victim { pid: 1, role: :followed, span: Span { from: 400, to: 1000 }, stalled: 400 },
  ]
  expect find(history)
    == [Freeze { span: Span { from: 200, to: 1000 }, victims, healthy: [3], unsure: [4, 5] }]
}

test "a freeze that lasts the whole recording is still found" {
  history = history_of([sketch("a", "DDDDDD"), sketch("b", "DDDDDD"), sketch("c", " .....")])
  [freeze] = find(history) else panic("expected one freeze")
  expect freeze.victims.map(victim => victim.role) == [:maybe_first, :maybe_first]
  expect freeze.healthy == [3]
}

test "a program that stalls later hasn't followed, unless it was seen working in between" {
  unseen = each("..    DDDD", "      DDDD", ".D    DDDD", "..DD    DDDD")
  [freeze] = find(history_of([sketch("a", "..DDDDDDDDDD"), sketch("b", unseen)]))
    else panic("expected one freeze")
  expect freeze.victims.map(victim => victim.role) == [:maybe_first, :maybe_first]
}

test "work in the same millisecond as another's first wait may have come before that wait" {
  [freeze] =
    find(history_of([sketch("a", ".DDDD"), sketch("b", "..DDD")])) else panic("expected one freeze")
  expect freeze.victims.map(victim => victim.role) == [:maybe_first, :maybe_first]
}

expect find(history_of([sketch("calm", "..DD..")])).is_empty()
