// The clock that the recorder and its samplers share. Setting the date doesn't move it.
import tasks
import unix
import ./recording { ClockTime, Period }

// `origin` is in milliseconds since the machine started.
pub data Stopwatch { origin: ClockTime }

pub fn since_boot() -> ClockTime { Process.read_clock(:since_boot) / 1_000_000 }

pub fn start() -> Stopwatch { Stopwatch { origin: since_boot() } }

pub fn Stopwatch.now(self) -> ClockTime { since_boot() - @origin }

// Waits for the next multiple of the period, so that all samplers read at the same moments, and one
// that falls behind doesn't try to catch up. Returns false if it's canceled.
pub fn Stopwatch.wait_for_tick(self, period: Period) -> Bool {
  tick = (@now() / period + 1) * period
  loop {
    left = tick - @now()
    if left <= 0 { return true }
    if tasks.sleep(Duration.from_ms(left)) is not :woke { return false }
  }
}
