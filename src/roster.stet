// Keeps track of which process has each number, so that the recorder never takes two for one.
import ./recording { ClockTime, Event, Pid }
import ./sampler { Selection }
import ./search { Match }

data Owner { selection: Selection, has_exited: Bool = false }

pub type Roster {
  // When the recording began, in the same ticks as a start time.
  began: Int,
  owners: Map<Pid, Owner>,
}

const tick_ms = 10  // /proc counts start times since boot, in hundredths of a second (USER_HZ).

pub fn Roster.new(given: [Pid], origin: ClockTime) -> Roster {
  // A process that had a given number when the recording began never joins.
  claim every found: Match {
    result.is_new(found) == (not given.has(found.pid) or found.start_time * 10 > origin)
  }

  Roster {
    began: origin / tick_ms,
    owners: Map.of(given, pid => (pid, Owner { selection: :by_number })),
  }
}

pub fn Roster.is_new(self, found: Match) -> Bool {
  owner = @owners.get(found.pid) else return true
  match owner.selection {
    :by_number => found.start_time > @began
    :by_name(start_time) => found.start_time > start_time
  }
}

// Returns the lines that record it. The last owner is surely gone, though its sampler may be too
// slow or too stuck to say so.
pub fn Roster.join(edit self, found: Match, at: ClockTime) -> List<Event> {
  require @is_new(found)

  // No process joins twice.
  claim not @is_new(found)
  claim every other: Match {
    if @is_new(other) { (old self).is_new(other) }
  }

  pid = found.pid
  var events = List<Event>()
  if @owners.get(pid) is some(last) and not last.has_exited {
    events.push(Event { at, pid, saw: :exit })
  }

  @owners[pid] = Owner { selection: :by_name(found.start_time) }
  events.push(Event { at, pid, saw: :joined(found.name) })
  events
}

// Returns none if nobody has had the number.
pub fn Roster.last_owner(self, pid: Pid) -> Selection? { @owners.get(pid)?.selection }

// Takes an event from a sampler of the process that was selected that way. Returns false if its
// number has since joined again, when the line would be read as the new owner's.
pub fn Roster.accept(edit self, selection: Selection, event: Event) -> Bool {
  claim every found: Match { @is_new(found) == (old self).is_new(found) }

  edit owner = @owners.get(event.pid) else panic("only a watched process has samplers")
  if owner.selection != selection { return false }
  if event.saw is :exit { owner.has_exited = true }
  true
}

// Those that joined and have exited are left out, since they may be thousands. But it takes one
// line to say how long the recording was.
pub fn Roster.last_lines(self, at: ClockTime) -> List<Event> {
  var pids =
    @owners.filter((_, owner) => owner.selection is :by_number or not owner.has_exited).keys()
  if pids.is_empty() { pids.extend(@owners.keys().last_items(1)) }
  pids.map(pid => Event { at, pid, saw: :end_of_recording })
}
