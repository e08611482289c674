// Helpers for the tests that run the real main on a simulated machine.
import server/scenarios { CommandResult }
import ./grade { Level }
import ./main
import ./maker
import ./picture { Paper, Side }

pub fn with_tool(scene: fn()) { scenarios.run(main.main, autostart: false, scene) }

// Runs a command whose reader has gone, as after `| head`.
pub fn run_unread(arguments: Str) -> CommandResult {
  command = scenarios.start_command(arguments)
  command.close_output()
  exit_code = command.wait_for_exit(1m) else panic("a command ends")
  CommandResult { exit_code, stderr: command.stderr() }
}

pub fn page(level: Level, seed: Int, side: Side, paper: Paper = :letter) -> Text {
  picture.draw(maker.make(level, seed), seed, side, paper)
}
