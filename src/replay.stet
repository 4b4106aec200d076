// Reads a recording back from standard input.
import io
import json
import ./history { History }
import ./recording { Event, Header }
import ./timeline { Milliseconds }

pub data Damaged { line_number: Int, reason: Text }

// A recorder that's killed may leave half a line at the end, which `is_cut_short` reports.
pub data Replayed { history: History, is_cut_short: Bool }

pub fn read(min_stall: Milliseconds) -> Replayed {
  var so_far: History? = none, unfinished: Damaged? = none, line_number = 0
  io.each_stdin_line(line => {
    if unfinished is some(damage) { fail damage }
    line_number += 1
    add_line(edit so_far, line, min_stall) catch e {
      match e {
        history.Inconsistency(problem) => fail Damaged { line_number, reason: problem.message }
        json.Error(problem) => {
          damage = Damaged { line_number, reason: "{problem}" }
          if so_far is none or problem.cause is not :not_json { fail damage }
          unfinished = damage
        }
      }
    }
  })

  whole = so_far else fail Damaged { line_number: 1, reason: "the recording is empty" }
  if whole.programs.all((_, program) => program.timeline.last_sample is none) {
    fail Damaged { line_number, reason: "the recording ends with no process sampled" }
  }

  Replayed { history: whole, is_cut_short: unfinished is not none }
}

fn add_line(edit so_far: History?, line: [u8], min_stall: Milliseconds) {
  if edit so_far is some(started) {
    started.add(json.decode<Event>(line))
  } else {
    so_far = History.new(json.decode<Header>(line), min_stall)
  }
}
