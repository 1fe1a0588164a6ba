// Helpers for the tests in end_to_end/, which run the real main on a simulated machine.
import server/scenarios { CommandResult, run_command }

pub fn with_tool(scene: fn()) { scenarios.run(main, autostart: false, scene) }

// The script is refused with this message, before anything is played.
pub fn expect_refused(script: Str, message: Str) {
  with_tool(() => {
    expect run_command("run -", input: script)
      == CommandResult { exit_code: 2, stderr: "panel: {message}\n" }
  })
}

pub fn expect_story(script: Str, stdout: Str) {
  with_tool(() => {
    expect run_command("run -", input: script) == CommandResult { stdout }
  })
}

pub const header = "crew ann bob\ncircuits oven\n"
