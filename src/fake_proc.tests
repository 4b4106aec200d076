// The text of files in /proc, for tests on a fake disk.

pub fn stat_text(
  state: Str,
  name: Str = "intake",
  threads: Int = 1,
  start_time: Int = 500,
  flags: Int = 0,
  exit_signal: Int = 17,
) -> Text {
  "1 ({name}) {state} 1 1 1 0 -1 {flags}{" 0".repeat(10)} {threads} 0 {start_time}{" 0".repeat(15)} {exit_signal} 0\n"
}
