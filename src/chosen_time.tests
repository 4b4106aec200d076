import random
import ./office_model { make_office }
import ./sketches { history_of, recording_of, sketch }

// The times are in milliseconds since a sketched recording began.
fn between(from: Int?, to: Int?) -> ChosenTime {
  began = recording_of([]).header.began
  ChosenTime {
    from: from.map(ms => began + Duration.from_ms(ms)),
    to: to.map(ms => began + Duration.from_ms(ms)),
  }
}

fn outline(covered: Covered) -> Text {
  spans = covered.freezes.map(freeze => "{freeze.span.from}-{freeze.span.to}")
  (spans + ["{covered.stalls_left_out} left out"]).join(", ")
}

test "a stall that ends at the first time, or begins at the second, is outside" {
  history = history_of([sketch("a", "DDD.DDD.DDD")])
  expect outline(between(200, 800).cover(history)) == "400-600, 2 left out"
  expect outline(between(199, 800).cover(history)) == "0-200, 400-600, 1 left out"
  expect outline(between(200, 801).cover(history)) == "400-600, 800-1000, 1 left out"
  expect outline(between(200, 400).cover(history)) == "3 left out"
}

test "a time may be missing, or outside the recording" {
  history = history_of([sketch("a", "DDD.DDD")])
  expect outline(
    between(each(none, some(-5), some(0)), each(none, some(600), some(9000))).cover(history)
  ) == "0-200, 400-600, 0 left out"
  expect outline(between(300, none).cover(history)) == "400-600, 1 left out"
  expect outline(between(none, 300).cover(history)) == "0-200, 1 left out"
  expect outline(each(between(none, -5), between(9000, none)).cover(history)) == "2 left out"
}

test "each stall of a freeze that's left out is counted, even two of one program" {
  history = history_of([sketch("a", "DDDDDDDD.."), sketch("b", "DDD.DDD...")])
  expect outline(between(800, none).cover(history)) == "3 left out"
}

test "a chain of stalls is covered whole, whichever of them was under way" {
  history = history_of([
    sketch("a", ".DDDD........"),
    sketch("b", "...DDDDDD...."),
    sketch("c", ".......DDDDD."),
  ])
  chosen = each(between(none, 101), between(500, 501), between(1099, none))
  expect chosen.cover(history) == Covered { freezes: freezes.find(history), stalls_left_out: 0 }
}

// It starts from the stalls that were under way, and adds those that overlap them, as rule 4 asks.
test "what's covered matches a plain model" (seed: u64) {
  var rng = random.new(seed)
  history = make_office(edit rng).history
  all = history.programs.values().flat_map(program => program.timeline.stalls)
  for _ in 0..20 {
    from = rng.below(32) * 100 - 100 + rng.below(3) - 1
    to = from + 1 + rng.below(3) + rng.below(2) * (rng.below(20) * 100 + 98)
    var kept = all.filter(stall => max(stall.from, from) < min(stall.to, to))
    for _ in all {
      kept = all.filter(stall => kept.any(other => stall.from < other.to and other.from < stall.to))
    }

    covered = between(from, to).cover(history)
    expect covered.stalls_left_out == all.size - kept.size
    expect covered.freezes
      == freezes.find(history).filter(freeze => kept.any(stall => stall.from == freeze.span.from))
  }
}
