import ./recording { Event }
import ./sketches { first_owner, history_of, joiner, recording_of, sketch }

test "each program is a victim, healthy, unsure or gone" {
  history = history_of([
    sketch("twice", "....DDD.DDD.."),
    sketch("first", "..DDDDDDDD..."),
    sketch("works", "............."),
    sketch("blind", "....     ...."),
    sketch("quits", ".....x"),
    sketch("early", ".x"),
  ])

  victims = [
    Victim { id: first_owner(2), role: :first, span: Span { from: 200, to: 900 }, stalled: 700 },
    Victim {
      id: first_owner(1),
      role: :followed,
      span: Span { from: 400, to: 1000 },
      stalled: 400,
    },
  ]
  expect find(history) == [
    Freeze {
      span: Span { from: 200, to: 1000 },
      stall_count: 3,
      victims,
      healthy: [first_owner(3)],
      unsure: [first_owner(4), first_owner(5)],
    },
  ]
}

test "a freeze that lasts the whole recording is still found" {
  history = history_of([sketch("a", "DDDDDD"), sketch("b", "DDDDDD"), sketch("c", " .....")])
  [freeze] = find(history) else panic("expected one freeze")
  expect freeze.victims.map(victim => victim.role) == [:maybe_first, :maybe_first]
  expect freeze.healthy == [first_owner(3)]
}

test "a program that stalls later hasn't followed, unless it was seen working in between" {
  unseen = each("..    DDDD", "      DDDD", ".D    DDDD", "..DD    DDDD")
  [freeze] = find(history_of([sketch("a", "..DDDDDDDDDD"), sketch("b", unseen)]))
    else panic("expected one freeze")
  expect freeze.victims.map(victim => victim.role) == [:maybe_first, :maybe_first]
}

test "work in the same millisecond as another's first wait may have come before that wait" {
  [freeze] =
    find(history_of([sketch("a", ".DDDD"), sketch("b", "..DDD")])) else panic("expected one freeze")
  expect freeze.victims.map(victim => victim.role) == [:maybe_first, :maybe_first]
}

// What really happened to a program, in microseconds. Its sampler reads `lag` after each tick.
data Truth { onset: Int, lag: Int }

fn roles_for(truths: [Truth]) -> Map<Int, Role> {
  var history = History.new(recording_of(truths.map(_ => sketch("p", ""))).header, min_stall: 200)
  for index, truth in truths {
    pid = index + 1
    for time in truth.lag..1_000_000 by 100_000 {
      saw: recording.Sight = if time < truth.onset { :working } else { :waiting([pid]) }
      history.add(Event { at: time / 1000, pid, saw })
    }
  }

  Map.of(find(history)[0].victims, victim => (Int(victim.id.pid), victim.role))
}

test "the order is never the reverse of what happened, and is given if they're two periods apart" {
  onset = 100_000 + each(-500, 0, 300, 700, 1200, 50_000)
  delay = each(1, 300, 1000, 99_500, 100_000, 202_000)
  lags = [100, 500, 900, 1500]
  roles =
    roles_for([Truth { onset, lag: each(lags) }, Truth { onset: onset + delay, lag: each(lags) }])

  is_ordered = roles[1] is :first and roles[2] is :followed
  is_unordered = roles[1] is :maybe_first and roles[2] is :maybe_first
  expect is_ordered or (is_unordered and delay < 202_000)
}

expect find(history_of([sketch("calm", "..DD..")])).is_empty()

test "a program has no part in a freeze that was over when it joined, and is unseen until then" {
  history = history_of([
    sketch("victim", ".DDDDDDDD."),
    joiner("in time", 2, "--........"),
    joiner("too late to tell", 3, "---......."),
    joiner("at the last moment", 4, "-------..."),
    joiner("at the end", 5, "--------.."),
    joiner("stalled", 6, "-----DDD.."),
  ])

  [freeze] = find(history) else panic("expected one freeze")
  expect freeze.victims.map(victim => victim.role) == [:maybe_first, :maybe_first]
  expect freeze.healthy == [first_owner(2)] and freeze.unsure == [first_owner(3), first_owner(4)]
}

test "two owners of one number are two victims, and the first one's work isn't the second's" {
  history = history_of([
    sketch("long", ".DDDDDDDDDDD"),
    sketch("old", "...DDD.x"),
    joiner("new", 2, "-------DDD.."),
  ])

  [freeze] = find(history) else panic("expected one freeze")
  expect freeze.victims.map(victim => (victim.id.owner, victim.role))
    == [(1, :maybe_first), (1, :followed), (2, :maybe_first)]
}
