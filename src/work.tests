import random

const max_work_gap = 4

// Looks at each millisecond of the span in turn.
fn model_fills(times: [Int], span: Span, min_stall: Int) -> Bool {
  var filled = 0, rest = 0, unbroken = 0, longest = 0
  for time in span.from..span.to {
    if times.last_where(each => each <= time) is some(before)
        and times.first_where(each => each > time) is some(after)
        and after - before <= max_work_gap {
      filled += 1
      unbroken = 0
    } else {
      rest += 1
      unbroken += 1
      longest = max(longest, unbroken)
    }
  }

  (filled > rest and rest < min_stall) or (rest * 10 < span.length() and longest < min_stall)
}

test "it matches a plain model, for any work and any span in ten milliseconds" {
  for pattern in 0..(1 << 10) {
    var work = Work.new(max_work_gap), times = List<Int>()
    for time in 0..10 {
      if (pattern >> time) % 2 == 1 {
        work.add(time)
        times.push(time)
      }
    }

    expect work.latest() == times.max()
    for to in 1..=10 {
      for from in 0..to {
        span = Span { from, to }
        expect work.fills(span, 3) == model_fills(times, span, 3)
      }
    }
  }
}

test "it matches the model in long spans, with a few gaps and lone sightings" (seed: u64) {
  var rng = random.new(seed)
  var work = Work.new(max_work_gap), times = List<Int>(), time = rng.below(10)
  while time < 300 {
    work.add(time)
    times.push(time)
    time += 1 + rng.below(max_work_gap)
    if rng.below(25) > 0 { continue }

    time += max_work_gap
    if rng.below(3) == 0 {
      work.add(time)
      times.push(time)
      time += max_work_gap + 1
    }
  }

  for _ in 0..20 {
    span = Span { from: rng.below(100), to: 100 + rng.below(210) }
    min_stall = 1 + rng.below(16)
    expect work.fills(span, min_stall) == model_fills(times, span, min_stall)
  }
}
