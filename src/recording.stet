// A recording is lines of JSON: a Header, and then Events. Samplers write the same Events.
import json { Json }
import ./locations { Listing }

pub type Pid = Int where 1 <= it <= 4_194_304  // Linux's PID_MAX_LIMIT.

// Linux reuses numbers, so a program is known by its number and by which of its owners it is.
pub data ProgramId { pid: Pid, owner: Int = 1 }

// The system's clock counts nanoseconds in an Int, which is good for 292 years.
pub const clock_range_ms = Int.max_value() / 1_000_000

pub type ClockTime = Int where 0 <= it <= clock_range_ms
pub type Period = Int where 1 <= it <= clock_range_ms

pub data Header {
  began: Moment,
  every_ms: Period,
  files_every_ms: Period,
  pids: List<Pid>,
  // It's optional, and not just empty, so that a recording without names doesn't mention them.
  names: List<Text>? = none,
}

pub fn Header.names_sought(self) -> [Text] { @names else [] }

// `at` is in milliseconds since the recording began.
pub data Event { at: ClockTime, pid: Pid, saw: Sight }

pub type Sight =
  | joined(name: Text)
  | name(Text)
  | working
  | waiting(threads: List<Int>)
  | state_unreadable(Text)
  | exit
  | files(Listing)
  | same_files
  | files_unreadable(Text)
  | end_of_recording

pub fn Sight.new_listing(self) -> read Listing? {
  if self is :files(listing) { listing } else { none }
}

pub fn Sight.problem(self) -> Text? {
  match self {
    :state_unreadable(reason) => "couldn't read its state: {reason}"
    :files_unreadable(reason) => "couldn't list its files: {reason}"
    else => none
  }
}

pub Header is Json
pub Event is Json
