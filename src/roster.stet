// Keeps track of which process has each number, so that the recorder never takes two for one.
import ./recording { ClockTime, Event, Pid }
import ./search { Match }

// `start_time` is none for a process that was given by number.
data Owner { start_time: Int?, has_exited: Bool = false }

pub type Roster {
  // When the recording began, in the same ticks as a start time.
  began: Int,
  owners: Map<Pid, Owner>,
}

const tick_ms = 10  // /proc counts start times since boot, in hundredths of a second (USER_HZ).

pub fn Roster.new(given: [Pid], origin: ClockTime) -> Roster {
  // A process that had a given number when the recording began never joins.
  claim every found: Match {
    result.is_new(found) == (not given.has(found.pid) or found.start_time * 10 > origin)
  }

  Roster {
    began: origin / tick_ms,
    owners: Map.of(given, pid => (pid, Owner { start_time: none })),
  }
}

pub fn Roster.is_new(self, found: Match) -> Bool {
  owner = @owners.get(found.pid) else return true
  found.start_time > (owner.start_time else @began)
}

// Returns the lines that record it. The last owner is surely gone, though its sampler may be too
// slow or too stuck to say so.
pub fn Roster.join(edit self, found: Match, at: ClockTime) -> List<Event> {
  require @is_new(found)

  // No process joins twice.
  claim not @is_new(found)
  claim every other: Match {
    if @is_new(other) { (old self).is_new(other) }
  }

  pid = found.pid
  var events = List<Event>()
  if @owners.get(pid) is some(last) and not last.has_exited {
    events.push(Event { at, pid, saw: :exit })
  }

  @owners[pid] = Owner { start_time: found.start_time }
  events.push(Event { at, pid, saw: :joined(found.name) })
  events
}

// Returns none if nobody has had the number, or it was last given on the command line.
pub fn Roster.start_time_of(self, pid: Pid) -> Int? { @owners.get(pid)?.start_time }

// Takes an event from a sampler of the process with that start time. Returns false if its number
// has since joined again, when the line would be read as the new owner's.
pub fn Roster.accept(edit self, start_time: Int?, event: Event) -> Bool {
  claim every found: Match { @is_new(found) == (old self).is_new(found) }

  edit owner = @owners.get(event.pid) else panic("only a watched process has samplers")
  if owner.start_time != start_time { return false }
  if event.saw is :exit { owner.has_exited = true }
  true
}

// Those that joined and have exited are left out, since they may be thousands. But it takes one
// line to say how long the recording was.
pub fn Roster.last_lines(self, at: ClockTime) -> List<Event> {
  var pids = @owners.filter((_, owner) => owner.start_time is none or not owner.has_exited).keys()
  if pids.is_empty() { pids.extend(@owners.keys().last_items(1)) }
  pids.map(pid => Event { at, pid, saw: :end_of_recording })
}
