import sim
import system { FakeDisk, FakeStdout }
import tasks
import unix { FakeProcess }
import ./fake_proc { stat_text }

const recorder = 40
const searcher = 41

with Fs, Disk, FileInfo, FileControl = FakeDisk.new(),
  Process = FakeProcess { own_pid: searcher, parent: recorder },
  Stdout = FakeStdout.new()

fn put(pid: Int, name: Str, state: Str = "S", parent: Int = 1, threads: Int = 1) {
  Fs.files["/proc/{pid}/comm"] = system.raw_name_bytes(name + "\n")
  Fs.files["/proc/{pid}/task/{pid}/stat"] =
    system.raw_name_bytes(stat_text(state, name, threads, start_time: pid * 100, parent: parent))
}

// Searches every 100 ms, for that long.
fn findings(names: List<Text>, length: Duration = 50ms) -> List<Finding> {
  sim.set_max_delay(0ms)
  put(recorder, "stalls")
  put(searcher, "exe", parent: recorder)
  Fs.files["/proc/uptime"] = []
  tasks.limit_waits(
    length,
    () => Searcher {
      names,
      period: 100,
      stopwatch: stopwatch.start(),
      installed_at: "/opt/stalls-of-the-night",
    }.run(),
  )
  Stdout.out.utf8_lossy().lines().map(line => json.decode<Finding>(line))
}

fn found(pid: Pid, name: Str) -> Finding { :found(Match { pid, start_time: pid * 100, name }) }

test "a name has to be the whole of a process's, and one that matches nothing is named" {
  put(5, "web")
  put(6, each("webs", "we", "Web", "a web", "web\n", ""))
  put(7, "web", "D")
  expect findings(["cron", "web", "db"])
    == [found(5, "web"), found(7, "web"), :unmatched("cron"), :unmatched("db")]
}

test "both names are cut to 15 bytes, and a match comes under the first that fits" {
  put(5, each("payroll-nightly", "payroll-nightly/0:1"))
  expect findings(["payroll-nightl", "payroll-nightly-b", "payroll-nightly"])
    == [found(5, "payroll-nightly-b"), :unmatched("payroll-nightl")]
}

test "a name may be cut in the middle of a character" {
  name = "éééééééé"
  put(5, system.decode_file_name(name.bytes[..15]))
  expect findings(["ééééééé", name]) == [found(5, name), :unmatched("ééééééé")]
}

test "a zombie isn't found, but a process whose main thread alone has ended is" {
  put(5, "web", "Z")
  put(6, "web", "Z", threads: 2)
  put(7, "db", "Z")
  expect findings(["web", "db"]) == [found(6, "web"), :unmatched("db")]
}

test "this run's own processes aren't found, but another run's are, and an inherited child is" {
  put(50, "exe", parent: recorder)
  put(51, "stalls", parent: recorder)
  put(52, "web", parent: recorder)
  put(60, "stalls")
  put(61, "exe", parent: 60)
  expect findings(["stalls", "exe", "web"])
    == [found(52, "web"), found(60, "stalls"), found(61, "exe")]
}

test "nor are the samplers that have the file's name, as they do after an upgrade" {
  put(50, "stalls-of-the-n", parent: recorder)
  put(60, "stalls-of-the-n")
  expect findings(["stalls-of-the-night"]) == [found(60, "stalls-of-the-night")]
}

test "it searches at each tick, and only names what matched nothing at the start" {
  (all, _) = tasks.all(
    () => findings(["web"], 350ms),
    () => {
      _ = tasks.sleep(150ms)
      put(5, "web")
    },
  )

  expect all == [:unmatched("web"), found(5, "web"), found(5, "web")]
}

test "a process that can't be read, or that ends or is replaced as it's read, hides no other" {
  for pid in 3..=7 { put(pid, "web") }
  Fs.denied.append(["/proc/3/comm", "/proc/4/task/4/stat"])
  _ = Fs.files.swap_remove("/proc/5/task/5/stat")
  Fs.files["/proc/6/task/6/stat"] =
    each(stat_text("S", "other"), stat_text("S", "web", exit_signal: -1)).bytes
  expect findings(["web"]) == [found(7, "web"), :failed("access is denied")]
}

test "a search that fails is reported, and the next is still made" {
  put(5, "web")
  Fs.list.answer_next(:failed(:denied))
  expect findings(["web"], 150ms)
    == [:failed("access is denied"), :unmatched("web"), found(5, "web")]
}

test "nothing but its name is read of a process that doesn't match" {
  put(5, "other")
  Fs.denied.push("/proc/5/task/5/stat")
  expect findings(["web"]) == [:unmatched("web")]
}
