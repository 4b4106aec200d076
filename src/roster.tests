import ./history { History }
import ./recording { Header, ProgramId, Sight }

fn web(pid: Pid, start_time: Int) -> Match { Match { pid, start_time, name: "web" } }

fn sights(events: [Event]) -> List<Sight> { events.map(event => event.saw) }

test "a given number is only new to a process that started after the recording did" {
  roster = Roster.new([7], origin: 5009)
  expect not roster.is_new(web(7, 3)) and not roster.is_new(web(7, 500))
  expect roster.is_new(web(7, 501)) and roster.is_new(web(8, 3))
}

test "the last owner's exit is recorded once, before its number joins again" {
  var roster = Roster.new([7], origin: 0)
  expect sights(roster.join(web(7, 1), 100)) == [:exit, :joined("web")]
  expect roster.accept(:by_name(1), Event { at: 200, pid: 7, saw: :exit })
  expect not roster.is_new(web(7, 1))
  expect sights(roster.join(web(7, 2), 300)) == [:joined("web")]
}

test "the end is recorded for those given or still running, or else for one that has exited" {
  (given, exiting, ended) = each((1, 0, [1, 8, 9]), (1, 2, [1]), (0, 1, [9]), (0, 2, [9]))
  var roster = Roster.new(List.filled(given, Pid(1)), origin: 0)
  for pid in [8, 9] { _ = roster.join(web(pid, 1), 0) }
  for pid in 8..8 + exiting {
    _ = roster.accept(:by_name(1), Event { at: 0, pid, saw: :exit })
  }

  expect roster.last_lines(500).map(event => Int(event.pid)) == ended
}

expect Roster.new([], origin: 0).last_lines(500).is_empty()

type Number = Int where 1 <= it <= 2
type Age = Int where 0 <= it <= 2

// A sampler's step is for the owner that joined that many owners ago.
type Step = reuse(Number) | search(Number) | sample(Number, Age) | exit(Number, Age)

// Number 1 is given. Any sampler may be heard from at any time.
test "whatever comes late, the recording is sound and gives each line to its own process" (
  steps: [Step],
) {
  header = Header {
    began: Moment.epoch(),
    every_ms: 1,
    files_every_ms: 1,
    pids: [1],
    names: ["web"],
  }

  var roster = Roster.new(header.pids, origin: 0), history = History.new(header, 1)
  var start_times = [0, 0, 0], watched: List<List<Selection>> = [[], [:by_number], []]
  for at, step in steps {
    match step {
      :reuse(pid) => start_times[pid] += 1
      :search(pid) => {
        found = web(pid, start_times[pid])
        is_watched = watched[pid].any(each => match each {
          :by_number => found.start_time == 0
          :by_name(start_time) => found.start_time == start_time
        })

        expect roster.is_new(found) != is_watched
        if is_watched { continue }
        for event in roster.join(found, at) { history.add(event) }
        watched[pid].push(:by_name(found.start_time))
      }
      :sample(pid, age) | :exit(pid, age) => {
        owner = watched[pid].size - age
        if owner < 1 { continue }
        event = Event { at, pid, saw: if step is :exit(_, _) { :exit } else { :working } }
        expect roster.accept(watched[pid][owner - 1], event) == (age == 0)
        if age > 0 { continue }
        history.add(event)
        program = history.program(ProgramId { pid, owner })
        expect program.timeline.last_sample == at or program.exited == at
      }
    }
  }
}
