import sim
import system { FakeDisk, FakeStdout }
import tasks
import unix { FakeProcess }
import ./fake_proc { FakeLinks, SlowProc, stat_text }
import ./links { Links }

with Fs, Disk, FileInfo, FileControl = FakeDisk.new(),
  Links = FakeLinks {},
  Process = FakeProcess.new(),
  Stdout = FakeStdout.new()

fn put(name: Str, text: Str) { Fs.files["/proc/7/task/7/{name}"] = text.bytes }

// Samples a working program every 100 ms. It's changed at 150 ms, and exits at 350 ms.
fn events_of(reading: Reading, change: concurrent fn()) -> List<(Int, Sight)> {
  sim.set_max_delay(0ms)
  put("stat", stat_text("S"))
  Fs.folders["/proc/7/task/7/fd"] = true
  put("mountinfo", fake_proc.mountinfo)
  selection = each(Selection.by_number, Selection.by_name(500))
  sampler = Sampler { pid: 7, selection, reading, period: 100, stopwatch: stopwatch.start() }
  _ = tasks.all(
    () => sampler.run(),
    () => {
      _ = tasks.sleep(150ms)
      change()
      _ = tasks.sleep(200ms)
      put("stat", stat_text("Z"))
    },
  )

  printed()
}

fn printed() -> List<(Int, Sight)> {
  Stdout.out.utf8_lossy()
    .lines()
    .map(line => json.decode<Event>(line))
    .map(event => (Int(event.at), event.saw))
}

test "the state is sent at each tick until the program exits, and the name when it changes" {
  expect events_of(:state, () => put("stat", stat_text("D", name: "tar"))) == [
    (0, :working),
    (0, :name("intake")),
    (100, :working),
    (200, :waiting([7])),
    (200, :name("tar")),
    (300, :waiting([7])),
    (400, :exit),
  ]
}

test "a reading that fails is reported, and sampling goes on" {
  events = events_of(:state, () => Fs.read.answer_next(:failed(:denied)))
  expect events[3..]
    == [(200, :state_unreadable("access is denied")), (300, :working), (400, :exit)]
}

test "a listing is only sent in full when it has changed" {
  events = events_of(:files, () => { Links.targets["7/cwd"] = "/nas" })
  expect events is [(0, :files(_)), (100, :same_files), (200, :files(moved)), (300, :same_files)]
    and moved.paths[0].path == "/nas"
}

test "a listing that fails is reported, and isn't sent as an empty one or as the same" {
  events = events_of(:files, () => Fs.list.answer_next(:failed(:denied)))
  expect events[1..]
    == [(100, :same_files), (200, :files_unreadable("access is denied")), (300, :same_files)]
}

test "nothing is sent of the files of a program that's exiting" {
  events = events_of(:files, () => put("stat", stat_text("D", flags: 4)))
  expect events[1..] == [(100, :same_files)]
}

// The program works until `stalls_at`, and then waits until it exits at 2 s.
fn slow_samples(stalls_at: Int, delay: Duration) -> List<(Int, Sight)> {
  sim.set_max_delay(0ms)
  put("stat", stat_text("S"))
  sampler = Sampler {
    pid: 7,
    selection: :by_number,
    reading: :state,
    period: 100,
    stopwatch: stopwatch.start(),
  }

  _ = tasks.all(
    () => with Fs = SlowProc { delay } { sampler.run() },
    () => {
      _ = tasks.sleep(Duration.from_ms(stalls_at))
      put("stat", stat_text("D"))
      _ = tasks.sleep(Duration.from_ms(2000 - stalls_at))
      put("stat", stat_text("Z"))
    },
  )

  printed().filter(((_, saw)) => saw is :working | :waiting(_))
}

test "work is dated from the start of a slow reading, and a wait from its end" {
  expect slow_samples(500, 420ms)
    == [(420, :working), (1320, :waiting([7])), (1820, :waiting([7])), (2320, :waiting([7]))]
}

test "however slow the readings, no work is dated after a wait began, and no wait before it" {
  began = each(705, 750, 799, 1001)
  samples = slow_samples(began, each(0ms, 7ms, 60ms, 130ms, 420ms))
  expect samples[0].1 is :working and samples[samples.size - 1].1 is :waiting(_)
  expect samples.all(((at, saw)) => (saw is :working) == (at < began))

  // History refuses a sample that isn't later than the one before it.
  for index in 1..samples.size { expect samples[index - 1].0 < samples[index].0 }
}

test "a process that a search found has simply exited if it's gone, or its number is another's" {
  sim.set_max_delay(0ms)
  if each(none, some(stat_text("Z")), some(stat_text("D", start_time: 501))) is some(stat) {
    put("stat", stat)
    put("mountinfo", fake_proc.mountinfo)
    Fs.folders["/proc/7/task/7/fd"] = true
  }

  for reading in Reading.all {
    Sampler {
      pid: 7,
      selection: :by_name(500),
      reading,
      period: 100,
      stopwatch: stopwatch.start(),
    }.run()
  }

  expect printed() == [(0, :exit)]
}
