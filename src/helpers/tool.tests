// Runs the real main on a simulated machine.
import server/scenarios { CommandResult, run_command }
import ../main

// Runs the scene where the files "story" and "log" have this text.
pub fn with_tool(story: Str, log: Str, scene: fn()) {
  scenarios.run(main.main, autostart: false, files: [("story", story), ("log", log)], scene)
}

pub fn expect_result(story: Str, log: Str, expected: CommandResult, options: Str = "") {
  with_tool(story, log, () => { expect run_command("story log {options}") == expected })
}

pub fn refused(message: Str) -> CommandResult {
  CommandResult { exit_code: 2, stderr: "scrollstory: {message}\n" }
}
