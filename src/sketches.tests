// Makes recordings from sketches. Each test that needs a recording, or a history, starts here.
import json { Json }
import ./fake_files { listing_of }
import ./history { History }
import ./locations { Listing }
import ./recording { Event, Header, Period, Pid, ProgramId, Sight }

// The time between two marks of a sketch, and between two listings of its files.
pub data Pace { every_ms: Period, files_every_ms: Period }

pub const tenths = Pace { every_ms: 100, files_every_ms: 100 }

// Two waiting marks in a row make a stall at the default --min-stall, and each fourth is listed.
pub const half_seconds = Pace { every_ms: 500, files_every_ms: 2000 }

// One program's part in a recording.
pub data Sketch {
  name: Text,
  // A mark for each period: "." is working, "D" is waiting, "x" is an exit and " " has no sample.
  // One that joins has a "-" for each period before it does.
  samples: Text,
  // What its listings show in turn, of which the last goes on being shown. If this is empty it's
  // never listed, and if it's none, each listing fails.
  listings: List<Listing>?,
  // Without one, its number is its place among the sketches, counting from 1.
  pid: Pid? = none,
  joins: Bool = false,
  // All of its lines are dated this many milliseconds after their marks.
  delay: Int = 0,
}

// A program that's given by number. `paths` are open throughout, or none if they can't be listed.
pub fn sketch(name: Str, samples: Str, paths: Str? = "") -> Sketch {
  Sketch { name, samples, listings: if paths is some(open) { [listing_of(open)] } else { none } }
}

// A program that joins by its name.
pub fn joiner(name: Str, pid: Pid, samples: Str, paths: Str? = "") -> Sketch {
  Sketch { ..sketch(name, samples, paths), pid, joins: true }
}

// Gives it these listings, in place of its paths.
pub fn Sketch.listed(self, listings: List<Listing>) -> Sketch { Sketch { ..self, listings } }

pub fn first_owner(pid: Pid) -> ProgramId { ProgramId { pid } }

pub data Recording { header: Header, events: List<Event> }

// The lines come a program at a time.
pub fn recording_of(sketches: [Sketch], pace: Pace = tenths) -> Recording {
  var pids = List<Pid>(), names = List<Text>(), events = List<Event>()
  for index, program in sketches {
    pid = program.pid else Pid(index + 1)
    if program.joins { names.push_unique(program.name) } else { pids.push(pid) }
    events.append(program.events(pid, pace))
  }

  header = Header {
    began: Moment.from_seconds(1_799_400_000),
    every_ms: pace.every_ms,
    files_every_ms: pace.files_every_ms,
    pids,
    names: if names.is_empty() { none } else { names },
  }

  Recording { header, events }
}

fn Sketch.events(self, pid: Pid, pace: Pace) -> List<Event> {
  marks = @samples.trim_chars("-")
  start = @samples.count("-") * pace.every_ms + @delay
  named: Sight = if @joins { :joined(@name) } else { :name(@name) }
  var events: List<Event> = [Event { at: start, pid, saw: named }]
  for tick, mark in marks.bytes {
    age = tick * pace.every_ms
    at = start + age
    if mark == '.' { events.push(Event { at, pid, saw: :working }) }
    if mark == 'D' { events.push(Event { at, pid, saw: :waiting([pid]) }) }
    if mark == 'x' { events.push(Event { at, pid, saw: :exit }) }
    if age % pace.files_every_ms == 0 and @listing(age / pace.files_every_ms) is some(saw) {
      events.push(Event { at, pid, saw })
    }
  }

  events
}

// As a sampler does, it only gives a listing in full if it has changed.
fn Sketch.listing(self, index: Int) -> Sight? {
  listings = @listings else return :files_unreadable("access is denied")
  if listings.is_empty() { return none }
  listing = listings.get(index) else return :same_files
  if listings.get(index - 1) == listing { :same_files } else { :files(listing) }
}

// Intake and payroll freeze every two seconds, with each pair of listings in turn. Mail works on.
pub fn freezes_holding(listings: [(Listing, Listing)], mail: Listing) -> Recording {
  programs = [
    sketch("intake", ".DD.".repeat(listings.size)).listed(listings.map(pair => pair.0)),
    sketch("payroll", ".DD.".repeat(listings.size)).listed(listings.map(pair => pair.1)),
    sketch("mail", "....".repeat(listings.size)).listed([mail]),
  ]
  recording_of(programs, half_seconds).sorted()
}

// Adds lines that no mark stands for.
pub fn Recording.plus(self, events: List<Event>) -> Recording {
  Recording { ..self, events: @events + events }
}

// Gives the header these names, in place of just those that programs join under.
pub fn Recording.seeking(self, names: List<Text>) -> Recording {
  Recording { ..self, header: Header { ..@header, names } }
}

// Puts the lines in order of time, as a recorder's nearly are.
pub fn Recording.sorted(self) -> Recording {
  Recording { ..self, events: @events.sorted_by(event => event.at) }
}

pub fn Recording.text(self) -> Text { json_lines([@header]) + json_lines(@events) }

pub fn json_lines<T: Json>(values: [T]) -> Text {
  values.map(value => json.encode(value) + "\n").join("")
}

// Three waiting marks in a row make a stall.
pub fn history_of(sketches: [Sketch]) -> History {
  recording = recording_of(sketches)
  var history = History.new(recording.header, min_stall: 200)
  for event in recording.events { history.add(event) }
  history
}

// For a program whose files change at times of the test's choosing.
pub fn list_files(edit history: History, at: Int, pid: Pid, listing: Listing) {
  history.add(Event { at, pid, saw: :files(listing) })
}
