import sim
import system { FakeDisk }
import tasks
import unix { FakeProcess }
import ./fake_proc { FakeLinks, SlowProc, stat_text }
import ./naming

with Fs, Disk, FileInfo, FileControl = FakeDisk.new(),
  Links = FakeLinks {},
  Process = FakeProcess.new()

fn put(path: Str, text: Str) { Fs.files["/proc/{path}"] = text.bytes }

test "a wait in any thread is seen, even if the main thread has ended" {
  put("7/task/7/stat", stat_text(each("S", "Z"), threads: 3))
  put("7/task/8/stat", stat_text("R"))
  put("7/task/9/stat", stat_text("D"))
  expect find(7).state() == State { name: "intake", waiting: [9] }
}

test "a zombie has exited, and so has a process whose number was given to another" {
  put("7/task/7/stat", stat_text("D"))
  target = find(7)
  expect target.state()?.waiting == [7]
  put("7/task/7/stat", each(stat_text("Z"), stat_text("D", start_time: 501)))
  expect target.state() is none
}

test "a reading that's refused isn't taken for an exit" {
  put("7/task/7/stat", stat_text("S"))
  target = find(7)
  Fs.read.answer_next(:failed(:denied))
  expect target.state() fails Unreadable { reason: "access is denied" }
}

test "a thread that has ended hides no other's wait, and one that can't be read isn't working" {
  put("7/task/7/stat", stat_text("S", threads: 3))
  Fs.folders["/proc/7/task/8"] = true
  put("7/task/9/stat", stat_text("D"))
  target = find(7)
  expect target.state()?.waiting == [9]

  put("7/task/9/stat", "")
  expect target.state() fails Unreadable { reason: "stat isn't in a known format" }
}

test "an error of any other kind isn't taken for an exit either" {
  put("7/task/7/stat", stat_text("S"))
  target = find(7)
  Fs.read.answer_next(:failed(each(system.FsError.invalid, :busy)))
  expect target.state() fails Unreadable { .. }
}

test "only a process can be watched" {
  put("8/task/8/stat", stat_text("S", exit_signal: -1))
  expect find(7) fails Unreadable { reason: "no such process" }
  expect find(8) fails Unreadable { reason: "it's a thread, and not a process" }
}

fn open(number: Int, target: Str, mount: Int, flags: Str = "02") {
  put("7/task/7/fd/{number}", "")
  put("7/task/7/fdinfo/{number}", "flags:\t{flags}\nmnt_id:\t{mount}\n")
  Links.targets["7/fd/{number}"] = target
}

fn intake() -> Target {
  put("7/task/7/stat", stat_text("D"))
  put("7/task/7/mountinfo", fake_proc.mountinfo)
  open(3, "/nas/aid/a.db", 45)
  find(7)
}

fn paths_of(target: Target) -> List<Text> {
  listing = target.open_paths() else panic("it's running")
  listing.paths.map(each => "{each.mount} {each.path}{if each.is_folder { " folder" } else { "" }}")
}

test "it lists files, folders and the working folder, each once and with its mount" {
  target = intake()
  open(4, "/nas/aid/a.db", 45)
  open(5, "socket:[99]", 9)
  open(6, "/var/spool", 21, flags: "0200000")
  Links.targets["7/cwd"] = "/nas/home"
  expect paths_of(target) == ["45 /nas/aid/a.db", "21 /var/spool folder", "45 /nas/home folder"]
}

test "a descriptor that's closed or reused as it's read is left out" {
  target = intake()
  if each(true, false) {
    Links.descriptor.answer_next("/var/earlier".bytes)
  } else {
    _ = Links.targets.swap_remove("7/fd/3")
  }

  expect paths_of(target) == ["21 / folder"]
}

test "a mount that the process can't see is looked up in this program's table" {
  target = intake()
  open(4, "/log/intake", 90)
  put("{Process.pid()}/task/{Process.pid()}/mountinfo", "90 1 8:3 / /log rw - xfs /dev/sda3 rw\n")
  expect target.open_paths()?.mounts.map(mount => mount.id) == [21, 45, 90]
}

data Mounted { id: Int, point: Text, kind: Text }

const machine: List<Mounted> = [
  Mounted { id: 21, point: "/", kind: "ext4" },
  Mounted { id: 45, point: "/nas", kind: "xfs" },
  Mounted { id: 46, point: "/nas/aid/nas", kind: "xfs" },
  Mounted { id: 47, point: "/nas/aid/dev", kind: "tmpfs" },
]

// Linux only shows a process the mounts inside its root, and names them from there.
fn table_inside(root: Str) -> Text {
  machine
    .filter_map(mount => {
      below = try path_within(root, mount.point)
      point = if below.is_empty() { "/" } else { below }
      "{mount.id} 1 8:{mount.id} / {point} rw - {mount.kind} disk rw\n"
    })
    .join("")
}

fn held_from(root: Str, target: Target) -> Set<locations.Location> {
  Links.targets["7/root"] = root
  put("7/task/7/mountinfo", table_inside(root))
  (target.open_paths() else panic("it's running")).locations(_ => true)
}

test "a file or a working folder is in the same locations, wherever its holder's root is" {
  target = intake()
  put("{Process.pid()}/task/{Process.pid()}/mountinfo", table_inside("/"))
  (folder, mount) = each(
    ("/var/jail/aid", 21),
    ("/nas", 45),
    ("/nas/aid", 45),
    ("/nas/aid/nas/old", 46),
    ("/nas/aid/dev", 47),
  )

  if each(true, false) { Links.targets["7/cwd"] = folder } else { open(4, "{folder}/x", mount) }
  root = each("/var/jail", "/nas", "/nas/aid", "/nas/aid/nas")
  expect held_from(root, target) == held_from("/", target)
}

// Linux gives every NFS mount the root "/", and puts the mounted folder in its source. Mounts of
// one export share a device.
fn nfs_mount(id: Int, folder: Str, point: Str, kind: Str = "nfs4", server: Str = "depot") -> Text {
  "{id} 21 0:52 / {point} rw - {kind} {server}:{folder} rw\n"
}

test "a folder on one NFS mount isn't named as if it were on another" {
  target = intake()
  table_text = nfs_mount(45, "/share/web", "/web") + nfs_mount(46, "/share/pay", "/pay")
  put("7/task/7/mountinfo", "21 1 8:1 / / rw - ext4 /dev/sda1 rw\n" + table_text)
  open(3, "/web/html/index", 45)
  open(4, "/pay/db/x", 46)
  listing = target.open_paths() else panic("it's running")
  names = listing.locations(_ => true).filter_map(each => naming.visible_path(each, listing.mounts))
  expect names.has("/pay/db") and not names.has("/web/db")
}

test "a file is in the same folders, whichever of them is mounted and however" {
  target = intake()
  (mounted, below) = each(("/", "/share/a:/b"), ("/share", "/a:/b"), ("/share/a:/b", ""))
  line = each(
    "45 21 0:52 {mounted} /nas rw - btrfs /dev/sdb1 rw\n",
    "45 21 0:52 {mounted} /nas rw - fuse.sshfs ann@depot:/home rw\n",
    nfs_mount(45, mounted, "/nas"),
    nfs_mount(45, mounted, "/nas", kind: "nfs", server: "[fd00::5]"),
    nfs_mount(45, mounted.trim_suffix("/") + "/", "/nas", server: ""),
  )

  put("7/task/7/mountinfo", line)
  Links.targets["7/cwd"] = "/nas"
  open(3, "/nas{below}/x", 45)
  held = (target.open_paths() else panic("it's running")).locations(_ => true)
  expect held.map(each => each.folder else "all") == ["/share/a:/b", "/share/a:", "/share", "all"]
}

test "a process that's exiting, or that can't be read, isn't said to hold nothing" {
  target = intake()
  Fs.list.answer_next(:failed(:denied))
  expect target.open_paths() fails Unreadable { reason: "access is denied" }

  put("7/task/7/stat", stat_text("D", flags: 4))
  expect target.open_paths() is none
}

// What /proc shows of a process that's on its way out, in the order that Linux goes through them.
type Ending = files_closed | zombie | gone | number_reused | reused_and_denied

fn remove_below(folder: Str) {
  Fs.files.retain((path, _) => not path.starts_with("/proc/{folder}/"))
  Fs.folders.retain((path, _) => not "{path}/".starts_with("/proc/{folder}/"))
}

fn end_process(ending: Ending) {
  Links.targets.clear()
  remove_below("7/task/7/fd")
  Fs.folders["/proc/7/task/7/fd"] = true
  match ending {
    :files_closed => put("7/task/7/stat", stat_text("R", flags: 4))
    :zombie => {
      remove_below("7")
      put("7/task/7/stat", stat_text("Z", flags: 4))
    }
    :gone => remove_below("7")
    :number_reused => put("7/task/7/stat", stat_text("S", start_time: 501))
    :reused_and_denied => {
      put("7/task/7/stat", stat_text("S", start_time: 501))
      Fs.denied.push("/proc/7/task/7/mountinfo")
    }
  }
}

const reading_time = 10ms

// Ends the process once that many files and folders have been read.
fn end_after(readings: Int, ending: Ending) {
  _ = tasks.sleep(reading_time * readings - reading_time / 2)
  end_process(ending)
}

test "a process that ends at any point in a listing gives none, and not a part of it" {
  target = intake()
  open(4, "/var/log/intake", 21)
  whole = target.open_paths() else panic("it's running")

  // The listing is complete after six readings, and two more confirm it.
  readings = each(1, 2, 3, 4, 5, 6, 8)
  ending = each(Ending.all)
  sim.set_max_delay(0ms)
  (listing, _) = tasks.all(
    () => with Fs = SlowProc { delay: reading_time } { target.open_paths() },
    () => end_after(readings, ending),
  )

  expect listing == if readings == 8 { whole } else { none }
}

test "a process that's gone before its threads are listed isn't said to be working" {
  put("7/task/7/stat", stat_text("D", threads: 2))
  put("7/task/8/stat", stat_text("D", threads: 2))
  target = find(7)
  sim.set_max_delay(0ms)
  (state, _) = tasks.all(
    () => with Fs = SlowProc { delay: reading_time } { target.state() },
    () => end_after(1, :gone),
  )

  expect state is none
}

test "the threads of a number's next owner aren't taken for this one's" {
  put("7/task/7/stat", stat_text("S", threads: 2))
  target = find(7)
  sim.set_max_delay(0ms)
  (state, _) = tasks.all(
    () => with Fs = SlowProc { delay: reading_time } { target.state() },
    () => {
      end_after(1, :number_reused)
      put("7/task/8/stat", stat_text("D", threads: 2, start_time: 501))
    },
  )

  expect state is none
}

test "a link, a descriptor or a mount table that can't be read fails the whole listing" {
  target = intake()
  reason = match each(0..6) {
    0 => {
      Links.is_denied = true
      "Permission denied"
    }
    1 => {
      Fs.denied.push("/proc/7/task/7/fdinfo/3")
      "access is denied"
    }
    2 => {
      put("7/task/7/fdinfo/3", "pos:\t0\n")
      "fdinfo isn't in a known format"
    }
    3 => {
      put("7/task/7/mountinfo", "21 1 8:1\n")
      "mountinfo isn't in a known format"
    }
    4 => {
      remove_below("7/task/7/fd")
      "fd is missing"
    }
    else => {
      _ = Fs.files.swap_remove("/proc/7/task/7/mountinfo")
      "mountinfo is missing"
    }
  }

  _ = target.open_paths() catch e {
    expect e.reason == reason
    return
  }

  panic("the listing should have failed")
}

test "once the main thread has ended, the files are listed through one that hasn't" {
  target = intake()
  put("7/task/7/stat", stat_text("Z", threads: 2, flags: 4))
  put("7/task/8/stat", stat_text("S", threads: 2, start_time: 600))
  for name in ["fd/3", "fdinfo/3", "mountinfo"] {
    Fs.files["/proc/7/task/8/{name}"] = Fs.files.swap_remove("/proc/7/task/7/{name}") else []
  }

  expect paths_of(target) == ["45 /nas/aid/a.db", "21 / folder"]
}

test "the main thread that an exec has just thrown away isn't taken for the process's end" {
  put("7/task/7/stat", stat_text("D"))
  target = find(7)
  Process.live_pids = [7]
  Fs.read.answer_next(:ok(stat_text("Z", threads: 0, exit_signal: -1).bytes))
  expect target.state() == State { name: "intake", waiting: [7] }
}

// What a reading of the main thread may give while another thread takes its place.
table Glimpse   | state: Str? | threads: Int | exit_signal: Int {
  not_yet       | "S"         | 2            | 17
  killed        | "Z"         | 2            | 17
  replaced      | "Z"         | 2            | -1
  new_main      | "R"         | 2            | -1
  thrown_away   | "Z"         | 0            | -1
  freed         | "X"         | 0            | -1
  read_too_soon | "R"         | 0            | -1
  missing       | none        | 0            | 0
}

fn show_next(glimpse: Glimpse) {
  Fs.read.answer_next(match glimpse.state {
    some(state) =>
      :ok(stat_text(state, threads: glimpse.threads, exit_signal: glimpse.exit_signal).bytes)
    none => :failed(:missing)
  })
}

test "whatever is read during an exec, a running process is found, sampled and matched" {
  put("7/task/7/stat", stat_text("S", threads: 2))
  Process.live_pids = [7]
  target = find(7)
  for _ in 0..3 { show_next(each(Glimpse.all)) }
  match each(0..5) {
    0 => expect find(7) == target
    1 => expect live_process(7)?.start_time == target.start_time
    2 => expect target.state() is not none
    3 => {
      Fs.list.answer_next(:ok([]))
      expect target.state() is not none
    }
    else => {
      Fs.list.answer_next(:failed(:missing))
      expect target.state() is not none
    }
  }
}

test "a process that's running, but that /proc has stopped showing, is unreadable and hasn't exited" {
  put("7/task/7/stat", stat_text("S"))
  Process.live_pids = [7]
  target = find(7)
  remove_below("7")
  expect target.state() fails Unreadable { .. }

  Process.live_pids = []
  expect target.state() is none
}
