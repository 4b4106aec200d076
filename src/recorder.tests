import exec { FakeExec, FakeStreams, Script, ScriptStep, Scripts }
import sim
import unix { FakeProcess }
import ./recording { Sight }

with Exec, Scripts = FakeExec.new(), Net = FakeStreams.new(), Process = FakeProcess.new()

// Scripts the state sampler of that process. Any other sampler ends at once.
fn script(pid: Int, steps: Script) { Exec.register("/proc/self/exe", steps, ["{pid}", "state"]) }

fn record_for(length: Duration) -> List<Event> {
  header = Header { began: Moment.epoch(), every_ms: 100, files_every_ms: 500, pids: [7, 8] }
  var events = List<Event>()
  record(header, length, event => events.push(event))
  events
}

fn sights(events: [Event], pid: Int) -> List<Sight> {
  events.filter(event => event.pid == pid).map(event => event.saw)
}

test "a sampler that's stuck in the middle of a line holds up neither the others nor the end" {
  Exec.register("/proc/self/exe", Script {})
  script(7, Script { steps: [:stdout(`{"at":0,"pi`), :sleep(24h)], ignores_signals: true })
  script(8, Script {
    steps: [
      :sleep(1s),
      :stdout(`{"at":1000,"pid":8,`),
      :sleep(1s),
      :stdout(`"saw":"working"}` + "\n"),
    ],
  })

  began = Clock.monotonic()
  events = record_for(3s)
  expect sights(events, 7) == [:end_of_recording]
  expect sights(events, 8) == [:working, :end_of_recording]
  expect 3s <= Clock.monotonic() - began < 3.1s
}

test "a sampler that fails is reported, and the recording ends when none is left" {
  Exec.register("/proc/self/exe", Script {})
  script(7, Script { code: 101 })
  script(8, Script { runnable: false })
  events = record_for(forever)
  expect sights(events, 7) == [:state_unreadable("its sampler exited with 101"), :end_of_recording]
  expect sights(events, 8) == [:state_unreadable("its sampler didn't start"), :end_of_recording]
}

test "each sampler is given its own period, and all are given the same origin" {
  Exec.register("/proc/self/exe", Script {})
  _ = tasks.sleep(5s)
  origin = stopwatch.since_boot()
  _ = record_for(forever)
  expect Exec.calls.map(words => words[1..].join(" ")) == [
    "sample --pid 7 --reading state --period 100 --origin {origin}",
    "sample --pid 7 --reading files --period 500 --origin {origin}",
    "sample --pid 8 --reading state --period 100 --origin {origin}",
    "sample --pid 8 --reading files --period 500 --origin {origin}",
  ]
}

test "all that was written before the end is passed on, however slowly it's taken" {
  Exec.register("/proc/self/exe", Script {})
  written = [0, 500, 1000, 1500].map(at => Event { at, pid: 7, saw: :working })
  steps = written.flat_map(event => [ScriptStep.stdout(json.encode(event) + "\n"), :sleep(500ms)])
  script(7, Script { steps: steps + [:sleep(24h)] })

  header = Header { began: Moment.epoch(), every_ms: 500, files_every_ms: 500, pids: [7] }
  (length, canceled_after) = each((2s, forever), (forever, 2s))
  (slow, pause) = (each(written), each(0s, 700ms, 5s))
  var events = List<Event>()
  tasks.limit_waits(canceled_after, () => record(header, length, event => {
    if event == slow { _ = tasks.uncanceled(forever, () => tasks.sleep(pause)) }
    events.push(event)
  }))

  expect events[..events.size - 1] == written and events.last()?.saw == :end_of_recording
}

test "it ends just when the last program has exited, whatever the files' samplers are doing" {
  lives = [each(1s, 3s), each(1s, 2s)]
  for index, life in lives {
    script(7 + index, Script { steps: [:sleep(life)] })
    lister = Script { steps: [:sleep(each(0s, 4s, 24h))], ignores_signals: true }
    Exec.register("/proc/self/exe", lister, ["{7 + index}", "files"])
  }

  began = Clock.monotonic()
  _ = record_for(forever)
  expect 0s <= Clock.monotonic() - began - max(lives[0], lives[1]) < 200ms
}

const samplers: List<Key> = [
  Key { pid: 7, reading: :state },
  Key { pid: 7, reading: :files },
  Key { pid: 8, reading: :state },
  Key { pid: 8, reading: :files },
]

fn Key.event(self, at: Int) -> Event {
  Event { at, pid: @pid, saw: if @reading is :state { :working } else { :same_files } }
}

test "whichever sampler is stuck, the others' events come as they're written, in any order" {
  stuck = each(samplers)
  for key in samplers {
    var steps = List<ScriptStep>()
    for at in [0, 1000, 2000] {
      line = json.encode(key.event(at)) + "\n"
      steps.append([:stdout(line[..12]), :sleep(if key == stuck { 24h } else { 500ms })])
      steps.append([:stdout(line[12..]), :sleep(500ms)])
    }

    Exec.register("/proc/self/exe", Script { steps, ignores_signals: true }, [
      "{key.pid}",
      key.reading.name,
    ])
  }

  header = Header { began: Moment.epoch(), every_ms: 100, files_every_ms: 500, pids: [7, 8] }
  simulate(only: [], () => {
    sim.set_max_delay(5ms)
    clock = stopwatch.start()
    var arrivals = List<(Event, Int)>()
    record(header, 4s, event => arrivals.push((event, clock.now())))
    expect clock.now() < 4100 and arrivals.size == 3 * 3 + 2
    for key in samplers.filter(each => each != stuck) {
      for at in [0, 1000, 2000] {
        expect arrivals.any(((event, time)) => event == key.event(at) and time < at + 700)
      }
    }
  })
}
