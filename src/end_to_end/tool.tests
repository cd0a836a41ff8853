// Runs the real main, and the real C core, on a simulated machine. The other files in this folder
// each test one subject that way.
import server/scenarios { CommandResult, run_command, write_file }
import ../main

pub fn with_tool(scene: fn()) { scenarios.run(main.main, autostart: false, scene) }

pub fn run_habits(habits: Str, options: Str) -> CommandResult {
  write_file("mine.txt", habits)
  run_command("habits mine.txt {options}")
}

// The rest of each printed line that has this prefix.
pub fn lines_starting(prefix: Str, ran: CommandResult) -> List<Text> {
  ran.stdout.lines().filter_map(line => "{try line.strip_prefix(prefix)}")
}
