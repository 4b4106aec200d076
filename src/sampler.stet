// A sampler is a process that makes one kind of reading of one program, and prints its events. So
// when a reading blocks, nothing else waits for it.
import io
import json
import ./locations { Listing }
import ./procfs { Target, Unreadable }
import ./recording { ClockTime, Event, Period, Pid, Sight }
import ./stopwatch { Stopwatch }

pub type Reading = state | files

pub fn Reading.failure(self, reason: Str) -> Sight {
  match self {
    :state => :state_unreadable(reason)
    :files => :files_unreadable(reason)
  }
}

// How a process came to be watched. One that a search found is also known by when it started, so
// its samplers read no other owner of its number, though it may already have exited.
pub type Selection = by_number | by_name(start_time: Int)

pub data Sampler {
  pid: Pid,
  selection: Selection,
  reading: Reading,
  period: Period,
  stopwatch: Stopwatch,
}

// Returns when the program has exited.
pub fn Sampler.run(self) {
  target = @target() catch e { return @send(@reading.failure(e.reason)) }
  var name: Text? = none, listing: Listing? = none
  loop {
    is_running = match @reading {
      :state => @send_state(target, edit name)
      :files => @send_files(target, edit listing)
    } catch Unreadable(e) {
      @send(@reading.failure(e.reason))
      true
    }

    if not is_running or not @stopwatch.wait_for_tick(@period) { return }
  }
}

fn Sampler.target(self) -> Target {
  match @selection {
    :by_number => procfs.find(@pid)
    :by_name(start_time) => Target { pid: @pid, start_time }
  }
}

// Work is dated from the start of the reading, and a wait from its end. However slow the reading
// is, it then can't make a program seem to have worked later, or stalled sooner, than it did.
fn Sampler.send_state(self, target: Target, edit sent_name: Text?) -> Bool {
  began = @stopwatch.now()
  state = target.state() else {
    @send(:exit)
    return false
  }

  if state.waiting.is_empty() { @send_at(began, :working) } else { @send(:waiting(state.waiting)) }
  if sent_name != state.name {
    @send(:name(state.name))
    sent_name = state.name
  }

  true
}

fn Sampler.send_files(self, target: Target, edit sent: Listing?) -> Bool {
  listing = target.open_paths() else return target.state() is not none
  @send(if sent == listing { :same_files } else { :files(listing) })
  sent = listing
  true
}

fn Sampler.send(self, saw: Sight) { @send_at(@stopwatch.now(), saw) }

fn Sampler.send_at(self, at: ClockTime, saw: Sight) {
  io.write_stdout(json.encode(Event { at, pid: @pid, saw }) + "\n")
}
