import server/scenarios { CommandResult, run_command }
import ./sketches { half_seconds, joiner, recording_of, sketch }
import ./tool { with_tool }

fn one_freeze() -> Text {
  recording_of([
    sketch("intake", ".DDDDDD..", "/nas/aid/a"),
    sketch("payroll", "..DDDDDD.", "/nas/aid/b"),
    sketch("mail", ".........", "/var/mail/c"),
  ]).text()
}

test "report reads a recording, and its options change what counts" with scenarios {
  with_tool(() => {
    result = run_command("report", input: one_freeze())
    expect result.exit_code == 0 and result.stderr == ""
    expect result.stdout.contains("100%    1 of 1   2 of 2   0 of 1  folder /nas/aid")

    stricter = each("--min-stall 501ms", "--min-victims 3")
    expect run_command("report {stricter}", input: one_freeze()).stdout.contains("0 episodes")
  })
}

test "half a line is left out at the end, and refused anywhere else" with scenarios {
  with_tool(() => {
    cut = one_freeze() + `{"at":900,"pi`
    expect run_command("report", input: cut) == CommandResult {
      stdout: run_command("report", input: one_freeze()).stdout,
      stderr: "stalls: the last line is unfinished, and was left out\n",
    }

    damaged = run_command("report", input: cut + "\n" + `{"at":900,"pid":1,"saw":"working"}`)
    expect damaged.exit_code == 1 and damaged.stderr.starts_with("stalls: line 59: ")
  })
}

test "what isn't a recording is refused" with scenarios {
  with_tool(() => {
    expect run_command("report")
      == CommandResult { exit_code: 1, stderr: "stalls: line 1: the recording is empty\n" }
    expect run_command("report", input: "hello").exit_code == 1
    expect run_command("report", input: one_freeze() + `{"at":-1,"pid":1,"saw":"exit"}`).exit_code
      == 1
    expect run_command("report", input: one_freeze() + `{"at":0,"pid":9,"saw":"exit"}`)
      == CommandResult {
        exit_code: 1,
        stderr: "stalls: line 59: this process isn't in the header\n",
      }
  })
}

test "a recording in which nothing was sampled isn't reported as free of freezes" with scenarios {
  header = json.encode(recording_of([sketch("a", "")]).header)
  failure = `{"at":0,"pid":1,"saw":{"state_unreadable":"no such process"}}`
  with_tool(() => {
    expect run_command("report", input: "{header}\n{failure}\n") == CommandResult {
      exit_code: 1,
      stderr: "stalls: line 2: the recording ends with no process sampled\n",
    }
  })
}

test "a damaged recording gets a report or a message" (position: u16, new_byte: u8?)
    with scenarios {
  var input = one_freeze().into_bytes()
  index = Int(position) % input.size
  if new_byte is some(byte) { input[index] = byte } else { input.truncate(index) }
  with_tool(() => {
    result = run_command("report", input: input)
    expect (result.exit_code == 0 and result.stdout.starts_with("Watched"))
      or (result.exit_code == 1 and result.stderr.starts_with("stalls: line"))
  })
}

test "a number that joins while it's in use, or is sampled too soon, is damage" with scenarios {
  first = joiner("web", 7, ".").listed([])
  again = recording_of([first, joiner("web", 7, "-.").listed([])], half_seconds)
  early = recording_of([first, joiner("web", 8, "--").listed([])], half_seconds)
    .plus([900, 1400].map(at => Event { at, pid: 8, saw: :working }))
  with_tool(() => {
    expect run_command("report", input: again.text()) == CommandResult {
      exit_code: 1,
      stderr: "stalls: line 4: this process joins before its number's last owner has exited\n",
    }

    expect run_command("report", input: early.text()) == CommandResult {
      exit_code: 1,
      stderr: "stalls: line 5: this reading is dated before its process joined\n",
    }
  })
}

test "a wait that only the unfinished last line would make a stall isn't one" with scenarios {
  programs = [sketch("intake", "..D").listed([]), sketch("mail", "...").listed([])]
  cut = recording_of(programs, half_seconds).text() + `{"at":1500,"pid":1,"saw":{"waiting":[1`
  with_tool(() => {
    expect run_command("report", input: cut) == CommandResult {
      stdout: """
        Watched 2 programs for 1.00s from 2027-01-08T09:20:00.000Z, and found 0 episodes.

        Programs
          intake (1)  0 stalls
          mail (2)    0 stalls

        """,
      stderr: "stalls: the last line is unfinished, and was left out\n",
    }
  })
}

test "a recording that's whole, but has only failed readings, is refused too" with scenarios {
  recording = recording_of([sketch("intake", "")], half_seconds).plus([
    Event { at: 0, pid: 1, saw: :state_unreadable("access is denied") },
    Event { at: 1000, pid: 1, saw: :end_of_recording },
  ])
  with_tool(() => {
    expect run_command("report", input: recording.text()) == CommandResult {
      exit_code: 1,
      stderr: "stalls: line 4: the recording ends with no process sampled\n",
    }
  })
}
