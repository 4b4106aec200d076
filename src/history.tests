import json
import ./fake_files { listing_of }
import ./locations { Listing, OpenPath }
import ./recording { Sight }
import ./sketches { first_owner }
import ./spans { Span }

fn new_history() -> History {
  header = Header { began: Moment.epoch(), every_ms: 100, files_every_ms: 500, pids: [7] }
  History.new(header, 200)
}

fn History.add_line(edit self, line: Str) { @add(json.decode<Event>(line)) }

test "a listing may arrive after later samples" {
  var history = new_history()
  history.add_line(`{"at":0,"pid":7,"saw":{"name":"mail"}}`)
  for at in [0, 100, 200] { history.add(Event { at, pid: 7, saw: :waiting([7]) }) }
  history.add_line(
    `{"at":5,"pid":7,"saw":{"files":{"paths":[{"path":"/a/b","mount":3}],"mounts":[]}}}`
  )

  program = history.programs.get(first_owner(7)) else panic("it's in the header")
  expect program.name == "mail" and program.timeline.stalls.size == 1
  expect program.holdings.by_item().size == 2 and history.length == 200
}

test "events that no sampler would write are refused" {
  var history = new_history()
  history.add_line(`{"at":9,"pid":7,"saw":"working"}`)
  expect history.add_line(`{"at":9,"pid":7,"saw":{"waiting":[7]}}`) fails Inconsistency.out_of_order
  expect history.add_line(`{"at":9,"pid":8,"saw":"working"}`) fails Inconsistency.unknown_pid
  expect history.add_line(
    `{"at":9,"pid":7,"saw":"same_files"}`
  ) fails Inconsistency.nothing_to_repeat
}

test "no run of events makes it panic" (events: [(recording.ClockTime, Sight)], in_order: Bool) {
  var history = new_history(), arriving = copy events
  if in_order { arriving.sort_by(event => event.0) }
  for (at, saw) in arriving {
    history.add(Event { at, pid: 7, saw }) catch _ { continue }
    expect history.length >= at
  }
}

test "a listing stands for 3.5 of its own periods, and a sample for 3.5 of the samples' periods" {
  var history = new_history()
  history.add_line(`{"at":0,"pid":7,"saw":{"files":{"paths":[],"mounts":[]}}}`)
  history.add_line(`{"at":500,"pid":7,"saw":{"files_unreadable":"access is denied"}}`)
  for at in [0, 350, 701] { history.add(Event { at, pid: 7, saw: :working }) }

  program = history.program(first_owner(7))
  expect program.holdings.are_known(Span { from: 1749, to: 3000 })
  expect not program.holdings.are_known(Span { from: 1750, to: 3000 })
  expect program.timeline.sampled == 350
}

test "the mounts of every listing are kept" {
  var history = new_history()
  for id in [21, 45] {
    mount = Mount { id, device: "8:{id}", root: "/", point: "/", kind: "ext4", source: "disk" }
    history.add(Event { at: id, pid: 7, saw: :files(Listing { paths: [], mounts: [mount] }) })
  }

  expect history.mounts.map(mount => mount.id) == [21, 45]
}

fn history_with_names() -> History {
  History.new(Header { ..new_history().header, names: ["web", "db"] }, 200)
}

test "a header has its names last, and only if there are any" {
  plain = `{"began":"1970-01-01T00:00:00.000Z","every_ms":100,"files_every_ms":500,"pids":[7]`
  expect json.encode(new_history().header) == plain + "}"
  expect json.encode(history_with_names().header) == plain + `,"names":["web","db"]}`
}

test "a process that joins has the name that it was found by, until it's given another" {
  var history = history_with_names()
  history.add_line(`{"at":2000,"pid":3,"saw":{"joined":"db"}}`)
  expect history.program(first_owner(3)).name == "db" and history.length == 2000

  history.add_line(`{"at":2000,"pid":3,"saw":{"name":"writer"}}`)
  program = history.program(first_owner(3))
  expect program.name == "writer" and program.joined == Joining { at: 2000, name: "db" }
}

test "a number's new owner starts afresh, and takes all of its later lines" {
  var history = history_with_names()
  history.add(Event { at: 0, pid: 7, saw: :files(listing_of("/nas/a")) })
  for at in [0, 100] { history.add(Event { at, pid: 7, saw: :waiting([7]) }) }
  history.add_line(`{"at":150,"pid":7,"saw":"exit"}`)
  history.add_line(`{"at":150,"pid":7,"saw":{"joined":"web"}}`)
  for at in [200, 300] { history.add(Event { at, pid: 7, saw: :waiting([7]) }) }
  expect history.add_line(
    `{"at":300,"pid":7,"saw":"same_files"}`
  ) fails Inconsistency.nothing_to_repeat

  [first, second] = history.programs.values() else panic("there are two")
  expect first.timeline.last_sample == 100 and first.exited == 150
  expect second.id == ProgramId { pid: 7, owner: 2 } and second.exited is none
  expect second.timeline.stalls.is_empty() and second.holdings.by_item().is_empty()
}

test "a process can only join under a name in the header, and once its number is free" {
  var history = history_with_names(), nameless = new_history()
  expect nameless.add_line(
    `{"at":0,"pid":3,"saw":{"joined":"web"}}`
  ) fails Inconsistency.unknown_name
  expect history.add_line(
    `{"at":0,"pid":3,"saw":{"joined":"cron"}}`
  ) fails Inconsistency.unknown_name

  history.add_line(`{"at":0,"pid":3,"saw":{"joined":"web"}}`)
  pid = each(3, 7)
  expect history.add(Event { at: 500, pid, saw: :joined("db") }) fails Inconsistency.number_in_use
  history.add(Event { at: 500, pid, saw: :exit })
  expect history.add(Event { at: 499, pid, saw: :joined("db") }) fails Inconsistency.number_in_use
  history.add(Event { at: 500, pid, saw: :joined("db") })
}

test "no sample or listing may be dated before its process joined" {
  var history = history_with_names()
  history.add_line(`{"at":1000,"pid":3,"saw":{"joined":"web"}}`)
  saw = each(Sight.working, Sight.waiting([3]), Sight.files(listing_of("/a")))
  expect history.add(Event { at: 999, pid: 3, saw }) fails Inconsistency.before_joining
  history.add(Event { at: 1000, pid: 3, saw })
}
