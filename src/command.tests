// Runs the real main on a simulated machine. Every test of the whole command goes through here.
import server/scenarios { CommandResult, run_command, write_file }
import ./main

pub const file_arguments = "log.csv --limits limits.csv"

// Plays a scene on a machine that has the two files. Most tests only need `run_on`.
pub fn with_files(limits: [u8], log: [u8], scene: fn()) {
  scenarios.run(main.main, autostart: false, () => {
    write_file("limits.csv", limits)
    write_file("log.csv", log)
    scene()
  })
}

pub fn run_on(limits: [u8], log: [u8], options: Str = "") -> CommandResult {
  var ran = CommandResult {}
  with_files(limits, log, () => { ran = run_command("{file_arguments} {options}") })
  ran
}
