// Runs the whole command on a written log, for the tests that compare all that it prints.
import server/scenarios { CommandResult, run_command, write_file }
import ./main

const limits_text = """
  material,kind,max_contact,rinse_within,drying_time,max_applications
  salt,compress,20m,30m,2d,2
  pulp,compress,2h,none,1d,2
  water,rinse,,,1d,
  lime,coat,,,1d,2
  """

pub fn run_on_log(log: Str, options: Str, more_limits: Str = "") -> CommandResult {
  var ran = CommandResult {}
  scenarios.run(main.main, autostart: false, () => {
    write_file("limits.csv", "{limits_text}\n{more_limits}")
    write_file("log.csv", log)
    ran = run_command("log.csv --limits limits.csv {options}")
  })

  ran
}

pub fn run_on(rows: Str, options: Str, more_limits: Str = "") -> CommandResult {
  run_on_log("time,action,area,material\n{rows}\n", options, more_limits)
}
