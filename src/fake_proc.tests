// The files and links of /proc, for tests on a fake disk.
import system { At }
import tasks
import ./links { LinkError, Links }

// The share was mounted by an automounter, whose own mount it hides.
pub const mountinfo = """
  21 1 8:1 / / rw - ext4 /dev/sda1 rw
  44 21 0:51 / /nas rw - autofs systemd-1 rw
  45 44 0:52 / /nas rw - nfs4 depot:/share rw
  """

pub fn stat_text(
  state: Str,
  name: Str = "intake",
  threads: Int = 1,
  start_time: Int = 500,
  flags: Int = 0,
  exit_signal: Int = 17,
  parent: Int = 1,
) -> Text {
  "1 ({name}) {state} {parent} 1 1 0 -1 {flags}{" 0".repeat(10)} {threads} 0 {start_time}{" 0".repeat(15)} {exit_signal} 0\n"
}

// Its keys are such as "7/fd/3", "7/cwd", "7/root" and "self/exe".
pub shared type FakeLinks { pub targets: Map<Text, Text> = Map(), pub is_denied: Bool = false }

pub FakeLinks is Links {
  fn descriptor(self, pid: Int, _thread: Int, number: Int) -> List<u8> fails LinkError {
    if @is_denied { fail LinkError.other("Permission denied") }
    (@targets.get("{pid}/fd/{number}") else fail LinkError.gone).bytes
  }

  fn working_folder(self, pid: Int, _thread: Int) -> List<u8> fails LinkError {
    (@targets.get("{pid}/cwd") else "/").bytes
  }

  fn root_folder(self, pid: Int, _thread: Int) -> List<u8> fails LinkError {
    (@targets.get("{pid}/root") else "/").bytes
  }

  fn own_program(self) -> List<u8> fails LinkError {
    (@targets.get("self/exe") else "/opt/stalls").bytes
  }

  fn is_folder(self, flags: Int) -> Bool { (flags & 0x10000) != 0 }
}

// Wraps the disk. Each reading gives what was there when it began, and only returns after `delay`.
pub type SlowProc { pub delay: Duration }

pub SlowProc is Fs {
  fn read(self, at: At, max_bytes: Int) -> Fs.read {
    answer = Fs.read(at, max_bytes)
    _ = tasks.sleep(@delay)
    answer
  }

  fn list(self, at: At) -> Fs.list {
    answer = Fs.list(at)
    _ = tasks.sleep(@delay)
    answer
  }

  forward begin, write, list_with_stat, stat_path, prefetch, mkdir, mkdir_above, rename, remove
}
