// The carousel command, which drives an order through a rotating screen printing press.
import cli
import io
import system
import ./job { Job }
import ./job_file
import ./report

// Drives an order through a rotating screen printing press.
type Command =
  | plan(job: cli.File)  // show how many laps each shirt needs

Command is cli.Cli

const exit_bad_input: u8 = 2

fn main() -> u8 {
  command = cli.read<Command>("carousel") catch e { return cli.report(e) }
  :plan(file) = command
  loaded = read_job(file.path()) catch e {
    return io.report(exit_bad_input, "carousel: {system.unquoted_line("{e}")}")
  }

  Console.print(report.plan(loaded))
  0
}

fn read_job(path: Path) -> Job { job_file.parse(io.read_text(path)) }
