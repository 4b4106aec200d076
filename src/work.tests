const max_gap = 4

// Looks at each millisecond of the span in turn.
fn model_fills(times: [Int], span: Span, max_rest: Int) -> Bool {
  var filled = 0, rest = 0
  for time in span.from..span.to {
    if times.last_where(each => each <= time) is some(before)
        and times.first_where(each => each > time) is some(after)
        and after - before <= max_gap {
      filled += 1
    } else {
      rest += 1
    }
  }

  filled > rest and rest < max_rest
}

test "it matches a plain model, for any work and any span in ten milliseconds" {
  for pattern in 0..(1 << 10) {
    var work = Work.new(max_gap), times = List<Int>()
    for time in 0..10 {
      if (pattern >> time) % 2 == 1 {
        work.add(time)
        times.push(time)
      }
    }

    expect work.latest() == times.max()
    for to in 1..=10 {
      for from in 0..to {
        span = Span { from, to }
        expect work.fills(span, 3) == model_fills(times, span, 3)
      }
    }
  }
}
