import system { FakeDisk }
import unix { FakeProcess }
import ./fake_proc { FakeLinks, stat_text }

with Fs, Disk, FileInfo, FileControl = FakeDisk.new(),
  Links = FakeLinks {},
  Process = FakeProcess.new()

fn put(path: Str, text: Str) { Fs.files["/proc/{path}"] = text.bytes }

test "a wait in any thread is seen, even if the main thread has ended" {
  put("7/task/7/stat", stat_text(each("S", "Z"), threads: 3))
  put("7/task/8/stat", stat_text("R"))
  put("7/task/9/stat", stat_text("D"))
  expect find(7).state() == State { name: "intake", waiting: [9] }
}

test "a zombie has exited, and so has a process whose number was given to another" {
  put("7/task/7/stat", stat_text("D"))
  target = find(7)
  expect target.state()?.waiting == [7]
  put("7/task/7/stat", each(stat_text("Z"), stat_text("D", start_time: 501)))
  expect target.state() is none
}

test "a reading that's refused isn't taken for an exit" {
  put("7/task/7/stat", stat_text("S"))
  target = find(7)
  Fs.read.answer_next(:failed(:denied))
  expect target.state() fails Unreadable { reason: "access is denied" }
}

test "only a process can be watched" {
  put("8/task/8/stat", stat_text("S", exit_signal: -1))
  expect find(7) fails Unreadable { reason: "no such process" }
  expect find(8) fails Unreadable { reason: "it's a thread, and not a process" }
}

fn open(number: Int, target: Str, mount: Int, flags: Str = "02") {
  put("7/task/7/fd/{number}", "")
  put("7/task/7/fdinfo/{number}", "flags:\t{flags}\nmnt_id:\t{mount}\n")
  Links.targets["7/fd/{number}"] = target
}

fn intake() -> Target {
  put("7/task/7/stat", stat_text("D"))
  put("7/task/7/mountinfo", fake_proc.mountinfo)
  open(3, "/nas/aid/a.db", 45)
  find(7)
}

fn paths_of(target: Target) -> List<Text> {
  listing = target.open_paths() else panic("it's running")
  listing.paths.map(each => "{each.mount} {each.path}{if each.is_folder { " folder" } else { "" }}")
}

test "it lists files, folders and the working folder, each once and with its mount" {
  target = intake()
  open(4, "/nas/aid/a.db", 45)
  open(5, "socket:[99]", 9)
  open(6, "/var/spool", 21, flags: "0200000")
  Links.targets["7/cwd"] = "/nas/home"
  expect paths_of(target) == ["45 /nas/aid/a.db", "21 /var/spool folder", "45 /nas/home folder"]
}

test "a descriptor that's closed or reused as it's read is left out" {
  target = intake()
  if each(true, false) {
    Links.descriptor.answer_next("/var/earlier".bytes)
  } else {
    _ = Links.targets.swap_remove("7/fd/3")
  }

  expect paths_of(target) == ["21 / folder"]
}

test "a mount that the process can't see is looked up in this program's table" {
  target = intake()
  open(4, "/log/intake", 90)
  put("{Process.pid()}/task/{Process.pid()}/mountinfo", "90 1 8:3 / /log rw - xfs /dev/sda3 rw\n")
  expect target.open_paths()?.mounts.map(mount => mount.id) == [21, 45, 90]
}

test "a process that's exiting, or that can't be read, isn't said to hold nothing" {
  target = intake()
  Fs.list.answer_next(:failed(:denied))
  expect target.open_paths() fails Unreadable { reason: "access is denied" }

  put("7/task/7/stat", stat_text("D", flags: 4))
  expect target.open_paths() is none
}
