import ./sketches { first_owner }

// Each character is a tenth of a second: "." is working, a letter is a thread that's waiting, and a
// space has no sample.
fn timeline_of(samples: Str) -> Timeline {
  var timeline =
    Timeline.new(first_owner(1), Thresholds { min_stall: 500, period: 100, max_gap: 350 })
  for tick, sample in samples.bytes {
    if sample == '.' { timeline.add_sample(tick * 100, []) }
    if sample.is_letter() { timeline.add_sample(tick * 100, [Int(sample)]) }
  }

  timeline
}

fn stalls_of(samples: Str) -> Text {
  timeline_of(samples).stalls.map(stall => "{stall.from}-{stall.to}").join(" ")
}

test "a wait is a stall once it has been seen to last long enough" {
  expect stalls_of(".DDDDD.DDDDD.") == ""
  expect stalls_of(".DDDDDD.DDDDDDDD") == "100-600 800-1500"
}

test "two missed samples are bridged, and three end the stall" {
  expect stalls_of("DDD  DDD") == "0-700"
  expect stalls_of("DDDDDD   DDDDDD") == "0-500 900-1400"
  expect timeline_of("DDDDDD   DDDDDD").sampled == 1000
}

test "a stall remembers when the program was last seen working" {
  expect timeline_of("DDDDDD..     DDDDDD").stalls.map(stall => stall.last_working) == [none, 700]
}

test "the overlapping waits of two threads are one stall" {
  var timeline = timeline_of("aaaaaa")
  timeline.add_sample(600, [Int('a'), 2])
  for at in 700..=1200 by 100 { timeline.add_sample(at, [2]) }
  expect timeline.stalls == [Stall { id: first_owner(1), from: 0, to: 1200 }]
}

fn is_healthy(samples: Str) -> Bool {
  timeline_of(samples).kept_working(Span { from: 0, to: (samples.size - 1) * 100 })
}

test "a program that does ordinary input and output keeps working" {
  expect is_healthy("....................")
  expect is_healthy(".D..DD.D.D..DD.D..D.")
  expect is_healthy("  ................. ")
}

test "threads that take turns at short waits are working" {
  expect stalls_of("abcabbcabcaabc") == "" and is_healthy("abcabbcabcaabc")
  expect timeline_of("abcdddddd").stalls
    == [Stall { id: first_owner(1), from: 300, to: 800, last_working: 200 }]
}

fn Timeline.last_work(self) -> List<Time?> { @stalls.map(stall => stall.last_working) }

test "the last sample of a long wait isn't work, though another thread waits next" {
  expect timeline_of(".aaaaaabbbbbb").last_work() == [0, 0]
  expect timeline_of(".aabbbbbb").last_work() == [0]
}

test "nor is a wait that may have been long, because it's the first sample or follows a gap" {
  expect timeline_of("abbbbbb").last_work() == [none]
  expect timeline_of("..      abbbbbb").last_work() == [100]
  expect timeline_of(".aaaaaa   abbbbbb").last_work() == [0, 0]
}

test "a turn that's seen by a slow reading is dated from when that reading was due" {
  var timeline = timeline_of(".")
  timeline.add_sample(340, [1])
  for at in 400..=900 by 100 { timeline.add_sample(at, [2]) }
  expect timeline.last_work() == [100]
}

test "work that was seen late keeps its date" {
  expect timeline_of(".  .DDDDDD").last_work() == [300]
}

test "a program that may have stalled unseen isn't healthy" {
  expect not is_healthy("                    ")
  expect not is_healthy("........    ........")
  expect not is_healthy("......DD  ..........")
  expect not is_healthy("..........          ")
  expect not is_healthy("..DDD.")
}

test "several threads may wait at each turn, but none may wait at two" {
  carries_over = each(false, true)
  var timeline = timeline_of(".")
  timeline.add_sample(100, [1, 2])
  timeline.add_sample(200, [3, if carries_over { 2 } else { 4 }])
  for at in 300..=700 by 100 { timeline.add_sample(at, [3]) }
  expect timeline.last_work() == [if carries_over { 0 } else { 100 }]
}

test "what's left over of a span may not have an unbroken stretch as long as a stall" {
  timeline = timeline_of("...........")
  expect timeline.kept_working(Span { from: 0, to: 1499 })
  expect not timeline.kept_working(Span { from: 0, to: 1500 })
}

test "with a long period, a whole episode may fit between two samples of work" {
  var timeline =
    Timeline.new(first_owner(1), Thresholds { min_stall: 500, period: 1000, max_gap: 3500 })
  for at in [0, 3000, 4003, 5000] { timeline.add_sample(at, []) }
  expect not timeline.kept_working(Span { from: 1000, to: 2000 })
  expect not timeline.kept_working(Span { from: 1000, to: 3000 })

  // This program missed no sample. Its sampler only woke a little later than the victims' did.
  expect timeline.kept_working(Span { from: 3001, to: 4001 })
}

test "a gap is work only if it's within the limit, whatever the options and the episode's length" {
  period = each(100, 101, 1000)
  min_stall = each(1, 150, 200, 500, 3000, 5000)
  limit = min(max(min_stall, period + period / 2), period * 3 + period / 2)
  gap = limit + each(0, 1)

  var timeline =
    Timeline.new(first_owner(1), Thresholds { min_stall, period, max_gap: period * 7 / 2 })
  for sighting in 0..=10 { timeline.add_sample(sighting * gap, []) }
  for from in [0, 1, gap - 1] {
    for length in [1, gap - 2, gap, 9 * gap] {
      expect timeline.kept_working(Span { from, to: from + length }) == (gap <= limit)
    }
  }
}

table Mark | symbol: Str {
  working  | "."
  waiting  | "D"
  missed   | " "
}

type RunLength = Int where 1 <= it <= 12

test "nobody is healthy who wasn't seen working for half a second" (runs: [(Mark, RunLength)]) {
  samples = "." + runs.map(((mark, length)) => mark.symbol.repeat(length)).join("") + "."
  if samples.replace("D", " ").contains("    ") { expect not is_healthy(samples) }
  if not samples.replace("D", " ").contains("   ") { expect is_healthy(samples) }
}
