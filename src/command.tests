// Runs the real main on a simulated machine, for the tests of any module.
import server/scenarios { CommandResult, run_command }
import ./main

// The scene may call `run_command`.
pub fn with_command(scene: fn()) { scenarios.run(main.main, autostart: false, scene) }

pub fn expect_result(options: Str, input: Str, expected: CommandResult) {
  with_command(() => { expect run_command(options, input) == expected })
}

pub fn expect_outline(options: Str, input: Str, outlined: Text) {
  expect_result("--text {options}", input, CommandResult { stdout: outlined })
}
