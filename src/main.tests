// The command line, and watch and record as a whole. The tests of a rule about the report are in
// the file for that rule, and use tool.tests to run it.
import exec { Script, ScriptStep }
import json
import sim
import system { FakeDisk, FakeStdout }
import unix { FakeProcess }
import server/scenarios { CommandResult, run_command }
import ./fake_proc { FakeLinks }
import ./recording { Sight }
import ./search { Finding, Match }
import ./sketches { json_lines, recording_of, sketch }
import ./tool { with_tool }

test "an option that's out of range exits with 2" with scenarios {
  with_tool(() => {
    expect run_command(each("report --min-stall 0s", "report --top 0")).exit_code == 2
  })
}

test "the header has each period in its own place, and each process once" {
  header = Sampling { length: none, period: 20ms, files_period: 3s }.header([8, 7, 8])
  expect header.every_ms == 20 and header.files_every_ms == 3000 and header.pids == [8, 7]
}

test "a sampler dates its events from the origin that it's given"
    with Fs, Disk, FileInfo, FileControl = FakeDisk.new(),
      Links = FakeLinks {},
      Process = FakeProcess.new(),
      Stdout = FakeStdout.new() {
  sim.set_max_delay(0ms)
  origin = stopwatch.since_boot()
  _ = tasks.sleep(3s)
  expect run_sampler(Sample { pid: 7, reading: :state, period: 100, origin }) == 0
  expect json.decode<Event>(Stdout.out)
    == Event { at: 3000, pid: 7, saw: :state_unreadable("no such process") }
}

fn printing<T: json.Json>(lines: [T]) -> ScriptStep { :stdout(json_lines(lines)) }

test "watch and report agree on what they make of the same events" with scenarios {
  program = sketch("a", each("", "x", ".", "D", ".DDDDDDx"), each(some("/x"), none))
  recording = recording_of([program])
  with_tool(() => {
    Exec.register("/proc/self/exe", Script {})
    Exec.register("/proc/self/exe", Script { steps: [printing(recording.events)] }, ["1", "state"])
    watched = run_command("watch 1")
    replayed = run_command("report", input: recording.text())
    expect watched.exit_code == replayed.exit_code
    expect watched.stdout.cut_text(", and found").1 == replayed.stdout.cut_text(", and found").1
  })
}

test "watch follows --min-stall, and reports on programs that were never seen working"
    with scenarios {
  (min_stall, found) = each(("700ms", "found 1 episode."), ("701ms", "found 0 episodes."))
  events = recording_of([sketch("a", "DDDDDDDD"), sketch("b", "DDDDDDDD")]).events
  with_tool(() => {
    Exec.register("/proc/self/exe", Script {})
    for pid in [1, 2] {
      steps = [printing(events.filter(event => event.pid == pid))]
      Exec.register("/proc/self/exe", Script { steps }, ["{pid}", "state"])
    }

    result = run_command("watch 1 2 --min-stall {min_stall}")
    expect result.exit_code == 0 and result.stdout.contains(found)
  })
}

test "there has to be a number or a name to watch, and no name may be empty" with scenarios {
  command = "{each("watch", "record")} {each("--for 1s", "--name=", "7 --name web --name=")}"
  with_tool(() => {
    result = run_command(command)
    expect result.exit_code == 2 and result.stdout == ""
  })
}

test "the header has each name once, in the order given, and none if there are none" {
  expect Sampling { names: ["web", "db", "web"], length: none }.header([]).names == ["web", "db"]
  expect Sampling { length: none }.header([7]).names is none
}

test "a name that matches nothing is warned of, and with nothing sampled it fails" with scenarios {
  denied = Finding.failed("access is denied")
  with_tool(() => {
    steps = [printing([denied, Finding.unmatched("nobody-has-it"), denied]), :sleep(24h)]
    Exec.register("/proc/self/exe", Script { steps })
    expect run_command("watch --name nobody-has-it --for 1s") == CommandResult {
      exit_code: 1,
      stderr: """
        stalls: a search may have missed a process: access is denied
        stalls: no running process is named nobody-has-it yet
        stalls: no process could be sampled

        """,
    }
  })
}

test "each of a number's owners is warned of, and watch reports as a recording does"
    with scenarios {
  with_tool(() => {
    search = [1, 2].flat_map(owner => [
      printing([Finding.found(Match { pid: 7, start_time: owner, name: "web" })]),
      :sleep(2.5s),
    ])
    Exec.register("/proc/self/exe", Script {})
    Exec.register("/proc/self/exe", Script { steps: search }, ["search"])
    for owner in [1, 2] {
      denied = Sight.files_unreadable("access is denied")
      events = [denied, denied, :working].map(saw => Event { at: owner * 2000 - 1000, pid: 7, saw })
      steps = [:sleep(1s), printing(events)]
      Exec.register("/proc/self/exe", Script { steps }, ["state", "--start-time={owner}"])
    }

    watched = run_command("watch --name web --for 4s")
    expect watched.stderr
      == "stalls: process 7: couldn't list its files: access is denied\n".repeat(2)
    expect watched.stdout.starts_with("Watched 2 programs for 4.0")
      and watched.stdout.contains("web (7#2)")

    replayed = run_command("report", input: run_command("record --name web --for 4s").stdout)
    expect watched.stdout.cut_text(", and found").1 == replayed.stdout.cut_text(", and found").1
  })
}

test "what a child prints as an error is passed on, and a searcher that ends is warned of"
    with scenarios {
  with_tool(() => {
    Exec.register("/proc/self/exe", Script {})
    Exec.register("/proc/self/exe", Script { steps: [:stderr("oh no\n")] }, ["state"])
    searcher = Script { steps: [:sleep(1s), :stderr("nor I\n"), :sleep(1s)], code: 101 }
    Exec.register("/proc/self/exe", searcher, ["search"])
    expect run_command("watch 7 --name web --for 3s").stderr == """
      stalls: a sampler of 7 says "oh no"
      stalls: the searcher says "nor I"
      stalls: no more processes can join: the searcher exited with 101
      stalls: no process could be sampled

      """
  })
}
