import system { FakeDisk }
import ./fake_proc { stat_text }

with Fs, Disk, FileInfo, FileControl = FakeDisk.new()

fn put(path: Str, text: Str) { Fs.files["/proc/{path}"] = text.bytes }

test "a wait in any thread is seen, even if the main thread has ended" {
  put("7/task/7/stat", stat_text(each("S", "Z"), threads: 3))
  put("7/task/8/stat", stat_text("R"))
  put("7/task/9/stat", stat_text("D"))
  expect find(7).state() == State { name: "intake", waiting: [9] }
}

test "a zombie has exited, and so has a process whose number was given to another" {
  put("7/task/7/stat", stat_text("D"))
  target = find(7)
  expect target.state()?.waiting == [7]
  put("7/task/7/stat", each(stat_text("Z"), stat_text("D", start_time: 501)))
  expect target.state() is none
}

test "a reading that's refused isn't taken for an exit" {
  put("7/task/7/stat", stat_text("S"))
  target = find(7)
  Fs.read.answer_next(:failed(:denied))
  expect target.state() fails io.Error { reason: :denied, .. }
}

test "only a process can be watched" {
  put("8/task/8/stat", stat_text("S", exit_signal: -1))
  expect find(7) fails Unreadable { reason: "no such process" }
  expect find(8) fails Unreadable { reason: "it's a thread, and not a process" }
}
