// Makes recordings from sketches, for the tests of several modules.
import json { Json }
import ./fake_files { listing_of }
import ./history { History }
import ./locations { Listing }
import ./recording { Event, Header, Pid, ProgramId, Sight }

// `samples` has a character for each tenth of a second: "." is working, "D" is waiting, "x" is an
// exit and " " has no sample. `paths` are open throughout, and are none if they can't be listed.
pub data Sketch { name: Text, samples: Text, paths: Text?, joins_as: Pid? = none }

pub fn sketch(name: Str, samples: Str, paths: Str? = "") -> Sketch {
  Sketch { name, samples, paths }
}

pub fn first_owner(pid: Pid) -> ProgramId { ProgramId { pid } }

// A program that joins by its name, at its first character that isn't "-".
pub fn joiner(name: Str, pid: Pid, samples: Str, paths: Str? = "") -> Sketch {
  Sketch { name, samples, paths, joins_as: pid }
}

// The programs that are given by number come first, and are numbered from 1.
pub fn header_of(sketches: [Sketch]) -> Header {
  names = Set.of(sketches.filter(each => each.joins_as is not none).map(each => each.name)).keys()
  Header {
    began: Moment.from_seconds(1_799_400_000),
    every_ms: 100,
    files_every_ms: 100,
    pids: List.filled_by(sketches.count(each => each.joins_as is none), index => Pid(index + 1)),
    names: if names.is_empty() { none } else { names },
  }
}

pub fn events_of(sketches: [Sketch]) -> List<Event> {
  var events = List<Event>()
  for index, program in sketches {
    pid = program.joins_as else Pid(index + 1)
    first = program.samples.count("-")
    named: Sight = if program.joins_as is none {
      :name(program.name)
    } else {
      :joined(program.name)
    }

    events.push(Event { at: first * 100, pid, saw: named })
    for tick, sample in program.samples.bytes {
      if tick < first { continue }
      at = tick * 100
      if sample == '.' { events.push(Event { at, pid, saw: :working }) }
      if sample == 'D' { events.push(Event { at, pid, saw: :waiting([pid]) }) }
      if sample == 'x' { events.push(Event { at, pid, saw: :exit }) }

      files: Sight = match program.paths {
        none => :files_unreadable("access is denied")
        some(paths) => if tick == first { :files(listing_of(paths)) } else { :same_files }
      }

      events.push(Event { at, pid, saw: files })
    }
  }

  events
}

pub data Recording { header: Header, events: List<Event> }

pub fn recording_of(sketches: [Sketch]) -> Recording {
  Recording { header: header_of(sketches), events: events_of(sketches) }
}

pub fn Recording.text(self) -> Text { json_lines([@header]) + json_lines(@events) }

pub fn json_lines<T: Json>(values: [T]) -> Text {
  values.map(value => json.encode(value) + "\n").join("")
}

// Three waiting samples in a row make a stall.
pub fn history_of(sketches: [Sketch]) -> History {
  var history = History.new(header_of(sketches), min_stall: 200)
  for event in events_of(sketches) { history.add(event) }
  history
}

// For a program whose files change at times of the test's choosing.
pub fn list_files(edit history: History, at: Int, pid: Pid, listing: Listing) {
  history.add(Event { at, pid, saw: :files(listing) })
}
