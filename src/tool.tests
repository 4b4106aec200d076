// Runs the real main on a simulated machine, so that a rule's tests can be beside its module.
import server/scenarios { run_command }
import ./main
import ./sketches { Recording }

pub fn with_tool(scene: fn()) { scenarios.run(main.main, autostart: false, scene) }

// Returns the report, which has to come with no error or warning. Call it inside `with_tool`.
pub fn report_on(recording: Recording, options: Str = "") -> Text {
  result = run_command("report {options}", input: recording.text())
  expect result.exit_code == 0 and result.stderr == ""
  result.stdout
}

// Returns what the report has between its first line and its first episode.
pub fn ranking_in(recording: Recording) -> Text {
  report_on(recording).cut_text("\nEpisode 1").0.lines()[2..].join("\n")
}
