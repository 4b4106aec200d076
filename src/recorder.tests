import exec { FakeExec, FakeStreams, Script, Scripts }
import unix { FakeProcess }
import ./recording { Sight }

with Exec, Scripts = FakeExec.new(), Net = FakeStreams.new(), Process = FakeProcess.new()

// Scripts the state sampler of that process. Any other sampler ends at once.
fn script(pid: Int, steps: Script) { Exec.register("/proc/self/exe", steps, ["{pid}", "state"]) }

fn record_for(length: Duration) -> List<Event> {
  header = Header { began: Moment.epoch(), every_ms: 100, files_every_ms: 500, pids: [7, 8] }
  var events = List<Event>()
  record(header, length, event => events.push(event))
  events
}

fn sights(events: [Event], pid: Int) -> List<Sight> {
  events.filter(event => event.pid == pid).map(event => event.saw)
}

test "a sampler that's stuck in the middle of a line holds up neither the others nor the end" {
  Exec.register("/proc/self/exe", Script {})
  script(7, Script { steps: [:stdout(`{"at":0,"pi`), :sleep(24h)], ignores_signals: true })
  script(8, Script {
    steps: [
      :sleep(1s),
      :stdout(`{"at":1000,"pid":8,`),
      :sleep(1s),
      :stdout(`"saw":"working"}` + "\n"),
    ],
  })

  began = Clock.monotonic()
  events = record_for(3s)
  expect sights(events, 7) == [:end_of_recording]
  expect sights(events, 8) == [:working, :end_of_recording]
  expect 3s <= Clock.monotonic() - began < 3.1s
}

test "a sampler that fails is reported, and the recording ends when none is left" {
  Exec.register("/proc/self/exe", Script {})
  script(7, Script { code: 101 })
  script(8, Script { runnable: false })
  events = record_for(forever)
  expect sights(events, 7) == [:state_unreadable("its sampler exited with 101"), :end_of_recording]
  expect sights(events, 8) == [:state_unreadable("its sampler didn't start"), :end_of_recording]
}
