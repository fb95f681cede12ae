// How to run the real main on a simulated machine. The tests that do are in end_to_end/, with a
// file for each subject.
import json
import server/scenarios { CommandResult, run_command }

pub fn with_tool(scene: fn()) { scenarios.run(main, autostart: false, scene) }

// Runs the command with this circle on its standard input.
pub fn run_on(circle: Circle, options: Str) -> CommandResult {
  run_command("- {options}", input: json.encode(circle))
}

const reports = embed "end_to_end/reports/"

// Returns the result of a run that prints just this file of end_to_end/reports/.
pub fn saved_report(name: Str, exit_code: Int = 0) -> CommandResult {
  (_, bytes) = reports.first_where(saved => saved.0 == "{name}.txt") else panic("no such report")
  CommandResult { exit_code, stdout: bytes.utf8() else panic("a report is text") }
}

// Returns the result of a run that's refused with this message.
pub fn refusal(message: Str) -> CommandResult {
  CommandResult { exit_code: 2, stderr: "sitters: {message}\n" }
}

// Returns the table that --all prints, without the featured policy's marker.
pub fn every_policy(report: Str) -> Text {
  rows = report.cut_text("Every policy\n").1 else panic("the report has no table of every policy")
  rows.replace(">", " ")
}
