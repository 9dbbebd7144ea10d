// Runs the real main on a simulated machine, for the tests in command/, which has a file for each
// subject.
import server/scenarios { CommandResult, run_command }

pub const steady_call = "sent_ms,received_ms\n0,40\n20,60\n40,80\n60,100\n"

pub const drift_warning = "Warning: the drift is uncertain. If you know it, pass --drift-ppm.\n"

pub fn with_tool(scene: fn()) {
  scenarios.run(main, autostart: false, files: [("steady.csv", steady_call)], scene)
}

pub fn refusal(exit_code: Int, message: Str) -> CommandResult {
  CommandResult { exit_code, stderr: "phasefit: {message}\n" }
}

// The report's row for the only phase that these arguments give.
pub fn only_row(arguments: Str) -> Text {
  report = run_command("{arguments} -n 1").stdout
  row = report.lines().first_where(line => line.starts_with("    1 ")) else panic("it has a phase")
  row.words().list().join(" ")
}

expect stem("a.b/call.1.csv") == "call.1" and stem("a.b/call") == "call" and stem(".csv") == ".csv"
