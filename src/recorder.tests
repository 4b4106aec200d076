import exec { FakeExec, FakeStreams, Script, ScriptStep, Scripts }
import sim
import unix { FakeProcess }
import ./fake_proc { FakeLinks }
import ./recording { Sight }

with Exec, Scripts = FakeExec.new(),
  Net = FakeStreams.new(),
  Process = FakeProcess.new(),
  Links = FakeLinks {}

// Scripts the state sampler of that process. Any other sampler ends at once.
fn script(pid: Int, steps: Script) { Exec.register("/proc/self/exe", steps, ["{pid}", "state"]) }

fn record_for(length: Duration) -> List<Event> {
  header = Header { began: Moment.epoch(), every_ms: 100, files_every_ms: 500, pids: [7, 8] }
  var events = List<Event>()
  record(header, length, event => events.push(event))
  events
}

fn sights(events: [Event], pid: Int) -> List<Sight> {
  events.filter(event => event.pid == pid).map(event => event.saw)
}

test "a sampler that's stuck in the middle of a line holds up neither the others nor the end" {
  Exec.register("/proc/self/exe", Script {})
  script(7, Script { steps: [:stdout(`{"at":0,"pi`), :sleep(24h)], ignores_signals: true })
  script(8, Script {
    steps: [
      :sleep(1s),
      :stdout(`{"at":1000,"pid":8,`),
      :sleep(1s),
      :stdout(`"saw":"working"}` + "\n"),
    ],
  })

  began = Clock.monotonic()
  events = record_for(3s)
  expect sights(events, 7) == [:end_of_recording]
  expect sights(events, 8) == [:working, :end_of_recording]
  expect 3s <= Clock.monotonic() - began < 3.1s
}

test "a sampler that fails is reported, and the recording ends when none is left" {
  Exec.register("/proc/self/exe", Script {})
  script(7, Script { code: 101 })
  script(8, Script { runnable: false })
  events = record_for(forever)
  expect sights(events, 7) == [:state_unreadable("its sampler exited with 101"), :end_of_recording]
  expect sights(events, 8) == [:state_unreadable("its sampler didn't start"), :end_of_recording]
}

test "each sampler is given its own period, and all are given the same origin" {
  Exec.register("/proc/self/exe", Script {})
  _ = tasks.sleep(5s)
  origin = stopwatch.since_boot()
  _ = record_for(forever)
  expect Exec.calls.map(words => words[1..].join(" ")) == [
    "sample --pid 7 --reading state --period 100 --origin {origin}",
    "sample --pid 7 --reading files --period 500 --origin {origin}",
    "sample --pid 8 --reading state --period 100 --origin {origin}",
    "sample --pid 8 --reading files --period 500 --origin {origin}",
  ]
}

test "all that was written before the end is passed on, however slowly it's taken" {
  Exec.register("/proc/self/exe", Script {})
  written = [0, 500, 1000, 1500].map(at => Event { at, pid: 7, saw: :working })
  steps = written.flat_map(event => [ScriptStep.stdout(json.encode(event) + "\n"), :sleep(500ms)])
  script(7, Script { steps: steps + [:sleep(24h)] })

  header = Header { began: Moment.epoch(), every_ms: 500, files_every_ms: 500, pids: [7] }
  (length, canceled_after) = each((2s, forever), (forever, 2s))
  (slow, pause) = (each(written), each(0s, 700ms, 5s))
  var events = List<Event>()
  tasks.limit_waits(canceled_after, () => record(header, length, event => {
    if event == slow { _ = tasks.uncanceled(forever, () => tasks.sleep(pause)) }
    events.push(event)
  }))

  expect events[..events.size - 1] == written and events.last()?.saw == :end_of_recording
}

test "it ends just when the last program has exited, whatever the files' samplers are doing" {
  lives = [each(1s, 3s), each(1s, 2s)]
  for index, life in lives {
    script(7 + index, Script { steps: [:sleep(life)] })
    lister = Script { steps: [:sleep(each(0s, 4s, 24h))], ignores_signals: true }
    Exec.register("/proc/self/exe", lister, ["{7 + index}", "files"])
  }

  began = Clock.monotonic()
  _ = record_for(forever)
  expect 0s <= Clock.monotonic() - began - max(lives[0], lives[1]) < 200ms
}

const samplers: List<Key> = [
  Key { pid: 7, selection: :by_number, reading: :state },
  Key { pid: 7, selection: :by_number, reading: :files },
  Key { pid: 8, selection: :by_number, reading: :state },
  Key { pid: 8, selection: :by_number, reading: :files },
]

fn Key.event(self, at: Int) -> Event {
  Event { at, pid: @pid, saw: if @reading is :state { :working } else { :same_files } }
}

test "whichever sampler is stuck, the others' events come as they're written, in any order" {
  stuck = each(samplers)
  for key in samplers {
    var steps = List<ScriptStep>()
    for at in [0, 1000, 2000] {
      line = json.encode(key.event(at)) + "\n"
      steps.append([:stdout(line[..12]), :sleep(if key == stuck { 24h } else { 500ms })])
      steps.append([:stdout(line[12..]), :sleep(500ms)])
    }

    Exec.register("/proc/self/exe", Script { steps, ignores_signals: true }, [
      "{key.pid}",
      key.reading.name,
    ])
  }

  header = Header { began: Moment.epoch(), every_ms: 100, files_every_ms: 500, pids: [7, 8] }
  simulate(only: [], () => {
    sim.set_max_delay(5ms)
    clock = stopwatch.start()
    var arrivals = List<(Event, Int)>()
    record(header, 4s, event => arrivals.push((event, clock.now())))
    expect clock.now() < 4100 and arrivals.size == 3 * 3 + 2
    for key in samplers.filter(each => each != stuck) {
      for at in [0, 1000, 2000] {
        expect arrivals.any(((event, time)) => event == key.event(at) and time < at + 700)
      }
    }
  })
}

fn found_line(pid: Pid, start_time: Int) -> ScriptStep {
  :stdout(json.encode(Finding.found(Match { pid, start_time, name: "web" })) + "\n")
}

fn event_line(at: Int, pid: Pid, saw: Sight) -> ScriptStep {
  :stdout(json.encode(Event { at, pid, saw }) + "\n")
}

// Scripts the child that has those arguments. It's stuck for good once its steps are done.
fn then_stuck(arguments: Str, steps: List<ScriptStep>) {
  stuck = Script { steps: steps + [:sleep(24h)], ignores_signals: true }
  Exec.register("/proc/self/exe", stuck, arguments.words().map(word => "{word}"))
}

fn header_with_names(pids: List<Pid>) -> Header {
  Header { began: Moment.epoch(), every_ms: 100, files_every_ms: 500, pids, names: ["web", "-a b"] }
}

fn record_with_names(pids: List<Pid>, length: Duration) -> List<Event> {
  var events = List<Event>()
  record(header_with_names(pids), length, event => events.push(event))
  events
}

test "a match joins once, and its samplers are told its start time" {
  Exec.register("/proc/self/exe", Script {})
  _ = tasks.sleep(5s)
  origin = stopwatch.since_boot()
  search: List<ScriptStep> = [found_line(7, 30), found_line(9, 40), :sleep(500ms)]
  then_stuck("search", search + search)
  script(9, Script { steps: [event_line(10, 9, :exit)] })

  events = record_with_names([7], 2s)
  expect sights(events, 7) == [:end_of_recording] and sights(events, 9) == [:joined("web"), :exit]
  expect Exec.calls[2..].map(words => words[1..].join(" ")) == [
    "search --period 500 --origin {origin} --name=web --name=-a b",
    "sample --pid 9 --reading state --period 100 --origin {origin} --start-time=40",
    "sample --pid 9 --reading files --period 500 --origin {origin} --start-time=40",
  ]
}

test "with names, it goes on to the end though nobody is left, or even the searcher" {
  Exec.register("/proc/self/exe", Script {})
  if each(true, false) { then_stuck("search", []) }
  began = Clock.monotonic()
  _ = record_with_names(if each(true, false) { [7] } else { [] }, 3s)
  expect 3s <= Clock.monotonic() - began < 3.1s
}

test "a search that blocks holds up neither those already watched nor the end" {
  Exec.register("/proc/self/exe", Script {})
  then_stuck("search", [found_line(9, 40), :stdout(`{"found":{"pi`)])
  for pid in [7, 9] {
    steps =
      [500, 1000, 1500].flat_map(at => [ScriptStep.sleep(500ms), event_line(at, pid, :working)])
    then_stuck("{pid} state", steps)
  }

  simulate(only: [], () => {
    sim.set_max_delay(5ms)
    clock = stopwatch.start()
    var delays = List<Int>()
    record(header_with_names([7]), 3s, event => {
      if event.saw is :working { delays.push(clock.now() - event.at) }
    })

    expect clock.now() < 3100 and delays.size == 6 and delays.all(delay => delay < 100)
  })
}

test "nothing from the last owner's samplers is recorded once its number has joined again" {
  exit: List<ScriptStep> = if each(true, false) { [event_line(0, 9, :exit)] } else { [] }
  late = each(999ms, 1s, 1001ms, 2s)
  then_stuck("search", [found_line(9, 40), :sleep(1s), found_line(9, 41)])
  then_stuck("state --start-time=40", exit + [:sleep(late), event_line(1, 9, :name("old"))])
  then_stuck("files --start-time=40", [:sleep(late), event_line(1, 9, :same_files)])
  then_stuck("state --start-time=41", [event_line(1100, 9, :working)])
  then_stuck("files --start-time=41", [])

  simulate(only: [], () => {
    sim.set_max_delay(5ms)
    seen = sights(record_with_names([], 3s), 9)
    expect seen.last_items(3) == [:joined("web"), :working, :end_of_recording]
    expect seen.count(saw => saw is :exit) == 1 and seen.all(saw => saw.problem() is none)
  })
}

test "a last owner's samples are kept, even if its number's next owner is heard of with them" {
  Exec.register("/proc/self/exe", Script {})
  then_stuck("search", [found_line(9, 40), :sleep(1s), found_line(9, 41)])
  then_stuck("state --start-time=40", [:sleep(500ms), event_line(500, 9, :waiting([9]))])

  var events = List<Event>()
  record(header_with_names([]), 5s, event => {
    if events.is_empty() { _ = tasks.sleep(2s) }
    events.push(event)
  })

  expect sights(events, 9)
    == [:joined("web"), :waiting([9]), :exit, :joined("web"), :end_of_recording]
}

// Process 9 joins before the tool's file leaves its place, and process 10 joins afterwards.
fn record_across_a_move(link: Str) -> List<Event> {
  Exec.register("/proc/self/exe", Script {})
  then_stuck("search", [found_line(9, 40), :sleep(2s), found_line(10, 41)])
  (events, _) = tasks.all(
    () => record_with_names([], 3s),
    () => {
      _ = tasks.sleep(1s)
      Links.targets["self/exe"] = link
    },
  )

  events
}

test "once its file has left its place, samplers are started from the release that's there" {
  Exec.register("/opt/stalls", Script {})
  origin = stopwatch.since_boot()
  _ = record_across_a_move(each("/opt/stalls (deleted)", "/opt/stalls.old"))
  expect Exec.calls[1..].map(words => words.join(" ")) == [
    "/proc/self/exe sample --pid 9 --reading state --period 100 --origin {origin} --start-time=40",
    "/proc/self/exe sample --pid 9 --reading files --period 500 --origin {origin} --start-time=40",
    "/opt/stalls sample --pid 10 --reading state --period 100 --origin {origin} --start-time=41",
    "/opt/stalls sample --pid 10 --reading files --period 500 --origin {origin} --start-time=41",
  ]
}

test "a line that another release prints and this one can't read is just a failed reading" {
  Exec.register("/opt/stalls", Script {})
  steps: List<ScriptStep> = [
    :stdout(`{"at":2000,"pid":10,"saw":"dozing"}` + "\n"),
    event_line(2100, 10, :working),
  ]
  Exec.register("/opt/stalls", Script { steps }, ["state"])
  expect sights(record_across_a_move("/opt/stalls (deleted)"), 10) == [
    :joined("web"),
    :state_unreadable("its sampler printed a line that this release can't read"),
    :working,
    :end_of_recording,
  ]
}
