import sim
import system { FakeDisk, FakeStdout }
import tasks
import unix { FakeProcess }
import ./fake_proc { FakeLinks, stat_text }
import ./links { Links }

with Fs, Disk, FileInfo, FileControl = FakeDisk.new(),
  Links = FakeLinks {},
  Process = FakeProcess.new(),
  Stdout = FakeStdout.new()

fn put(name: Str, text: Str) { Fs.files["/proc/7/task/7/{name}"] = text.bytes }

// Samples a working program every 100 ms. It's changed at 150 ms, and exits at 350 ms.
fn events_of(reading: Reading, change: concurrent fn()) -> List<(Int, Sight)> {
  sim.set_max_delay(0ms)
  put("stat", stat_text("S"))
  put("mountinfo", fake_proc.mountinfo)
  sampler = Sampler { pid: 7, reading, period: 100, stopwatch: stopwatch.start() }
  _ = tasks.all(
    () => sampler.run(),
    () => {
      _ = tasks.sleep(150ms)
      change()
      _ = tasks.sleep(200ms)
      put("stat", stat_text("Z"))
    },
  )

  Stdout.out.utf8_lossy()
    .lines()
    .map(line => json.decode<Event>(line))
    .map(event => (Int(event.at), event.saw))
}

test "the state is sent at each tick until the program exits, and the name when it changes" {
  expect events_of(:state, () => put("stat", stat_text("D", name: "tar"))) == [
    (0, :working),
    (0, :name("intake")),
    (100, :working),
    (200, :waiting([7])),
    (200, :name("tar")),
    (300, :waiting([7])),
    (400, :exit),
  ]
}

test "a reading that fails is reported, and sampling goes on" {
  events = events_of(:state, () => Fs.read.answer_next(:failed(:denied)))
  expect events[3..]
    == [(200, :state_unreadable("access is denied")), (300, :working), (400, :exit)]
}

test "a listing is only sent in full when it has changed" {
  events = events_of(:files, () => { Links.targets["7/cwd"] = "/nas" })
  expect events is [(0, :files(_)), (100, :same_files), (200, :files(moved)), (300, :same_files)]
    and moved.paths[0].path == "/nas"
}
