// Makes recordings from sketches, for the tests of several modules.
import ./history { History }
import ./locations { Listing, Mount, OpenPath }
import ./recording { Event, Header, Pid, ProgramId, Sight }

// `samples` has a character for each tenth of a second: "." is working, "D" is waiting, "x" is an
// exit and " " has no sample. `paths` are open throughout, and are none if they can't be listed.
pub data Sketch { name: Text, samples: Text, paths: Text? }

pub fn sketch(name: Str, samples: Str, paths: Str? = "") -> Sketch {
  Sketch { name, samples, paths }
}

const mounts: List<Mount> = [
  Mount { id: 21, device: "8:1", root: "/", point: "/", kind: "ext4", source: "/dev/sda1" },
  Mount { id: 45, device: "0:52", root: "/", point: "/nas", kind: "nfs4", source: "depot:/share" },
]

pub fn listing_of(paths: Str) -> Listing {
  open = paths.words()
    .map(path => OpenPath { path, mount: if path.starts_with("/nas/") { 45 } else { 21 } })
  Listing { paths: open, mounts }
}

pub fn first_owner(pid: Pid) -> ProgramId { ProgramId { pid } }

// The programs are numbered from 1.
pub fn header_of(sketches: [Sketch]) -> Header {
  pids = List.filled_by(sketches.size, index => Pid(index + 1))
  Header { began: Moment.from_seconds(1_799_400_000), every_ms: 100, files_every_ms: 100, pids }
}

pub fn events_of(sketches: [Sketch]) -> List<Event> {
  var events = List<Event>()
  for index, program in sketches {
    pid = index + 1
    events.push(Event { at: 0, pid, saw: :name(program.name) })
    for tick, sample in program.samples.bytes {
      at = tick * 100
      if sample == '.' { events.push(Event { at, pid, saw: :working }) }
      if sample == 'D' { events.push(Event { at, pid, saw: :waiting([pid]) }) }
      if sample == 'x' { events.push(Event { at, pid, saw: :exit }) }

      files: Sight = match program.paths {
        none => :files_unreadable("access is denied")
        some(paths) => if tick == 0 { :files(listing_of(paths)) } else { :same_files }
      }

      events.push(Event { at, pid, saw: files })
    }
  }

  events
}

// Three waiting samples in a row make a stall.
pub fn history_of(sketches: [Sketch]) -> History {
  var history = History.new(header_of(sketches), min_stall: 200)
  for event in events_of(sketches) { history.add(event) }
  history
}
