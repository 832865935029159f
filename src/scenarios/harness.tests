// Runs the real main on a simulated machine. Each test file in this folder has one subject.
import sim
import server/scenarios { CommandResult, HostProcess, wait, write_file }
import ../main
import ../sample_jobs { one_lap_job, team_shirts }

// The notices that several subjects expect.
pub const pausing = "carousel: pausing: wait until the press is still\n"
pub const paused = "carousel: paused: the press is still, type resume to go on\n"
pub const still_scheduled = "carousel: a --pause is holding the press, and will end by itself\n"

pub fn with_carousel(scene: fn()) {
  scenarios.run(main.main, autostart: false, () => {
    write_file("team.job", team_shirts)
    scene()
  })
}

// The simulated machine only gives a command's input its own file flags if there's a terminal. So
// each has one, which is its input unless something is piped in.
pub fn start_command(arguments: Str, piped_input: [u8]? = none) -> HostProcess {
  scenarios.start_command(
    arguments,
    piped_input: piped_input,
    has_piped_output: true,
    has_terminal: true,
  )
}

pub fn run_command(arguments: Str, input: [u8] = []) -> CommandResult {
  process = start_command(arguments, input)
  exit_code = process.wait_for_exit(24h) else panic("the command never ended")
  CommandResult { exit_code, stdout: process.stdout(), stderr: process.stderr() }
}

// Returns in the third cycle, while the third shirt is being loaded.
pub fn start_long_order() -> HostProcess {
  sim.set_max_delay(0ms)
  write_file("long.job", one_lap_job("size M 9"))
  process = start_command("run long.job --speed 1")
  wait(12s)
  process
}

// Returns the report's headline and its totals: wanted, good, lost and short.
pub fn outcome(job: Str, options: Str) -> Text {
  write_file("a.job", job)
  lines =
    run_command("run a.job {options}").stdout.lines().map(line => line.words().list().join(" "))
  expect lines[0] == "Each shirt needs 1 lap."
  lines.filter(line => line.contains(" after ") or line.starts_with("total")).join(" ")
}

pub fn refusal(message: Str) -> CommandResult {
  CommandResult { exit_code: 2, stderr: "carousel: {message}\n" }
}
