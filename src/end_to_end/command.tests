// Runs the real main on a simulated machine, which has the example hub as lisbon.json.
import json
import server/scenarios { CommandResult, run_command }
import ../main

pub const lisbon: [u8] = embed "../../examples/lisbon.json"

pub fn lisbon_with(before: Str, after: Str) -> Text { lisbon.utf8_lossy().replace(before, after) }

pub fn with_tool(scene: fn()) {
  scenarios.run(main.main, autostart: false, files: [("lisbon.json", lisbon.utf8_lossy())], scene)
}

pub fn refused(exit_code: u8, message: Str) -> CommandResult {
  CommandResult { exit_code, stderr: "share-agents: {message}\n" }
}

pub fn check_text(input: Str, stdout: Str, options: Str = "") {
  with_tool(() => {
    expect run_command(options, input: input) == CommandResult { stdout }
  })
}

// The expected JSON may be wrapped anywhere, and is laid out here as the command prints it.
pub fn check_json(input: Str, expected: Str) {
  check_text(input, json.pretty(expected.replace("\n", "")) + "\n", "--json")
}

pub fn check_refusal(input: Str, message: Str, options: Str = "") {
  with_tool(() => {
    expect run_command(options, input: input) == refused(1, message)
  })
}
