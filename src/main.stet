// The carousel command, which drives an order through a rotating screen printing press.
import cli
import io
import sockets
import system
import tasks
import ./drive { Display, Ending }
import ./job { Job }
import ./job_file
import ./keyboard { Input, Keyboard }
import ./mishaps { Fault, Jam, Mishaps, Percent }
import ./notices
import ./operator
import ./panel { Controls, Panel }
import ./press { Press }
import ./report
import ./schedule { Cycle, Pause, Scheduled }
import ./simulator { Simulator, Speed }
import ./watch { Watch }
import ./wheel { Wheel }

// Drives an order through a rotating screen printing press.
type Command =
  | plan(job: cli.File)             // show how many laps each shirt needs
  | run(job: cli.File, RunOptions)  // print the order on a simulated press

data RunOptions {
  watch: Bool,                 // print the wheel after each cycle
  speed: Speed = 100,          // how many times as fast as a real press to run
  faults: List<Fault>,         // spoil the shirt that this station works on in this cycle
  jams: List<Jam>,             // keep this station from clearing for a while
  fault_percent: Percent = 0,  // the chance of a fault each time that a station fires
  seed: Int = 1,               // chooses those faults
  pauses: List<Pause>,         // pause at the start of this cycle
  stop: Cycle?,                // make a normal stop at the start of this cycle
  sizes: List<Scheduled>,      // set how many of this size are wanted, at the start of this cycle
}

Command is cli.Cli

RunOptions is cli.Cli {
  faults as "--fault CYCLE:STATION",
  jams as "--jam CYCLE:STATION:SECONDS",
  pauses as "--pause CYCLE:SECONDS",
  stop as "--stop CYCLE",
  sizes as "--size CYCLE:NAME:COUNT"
}

// The controller's claims cover everything that the program tells the press.
claim never uses Press except [drive.drive]

// Nothing in the program can turn the wheel without first asking every station.
claim never uses Press.turn except [drive.turn_if_clear]

// Nothing else fires a station, or adds to a shirt's record.
claim never uses Press.fire except [drive.fire_stations]
claim never uses Wheel.record except [drive.fire_stations]

// The record turns and stands only where the press does.
claim never uses Wheel.turn except [drive.turn_when_clear]
claim never uses Wheel.stand except [drive.stand]
claim never uses Press.stand except [drive.stand]

// A batch only starts afresh once the press has stood for a wipe.
claim never uses Wheel.wipe except [drive.wipe_screens]

// A count is only changed, or said to be, where the two are proved to go together.
claim never uses Wheel.set_wanted except [drive.change_size]
claim never uses notices.confirm_size except [drive.change_size]

// Commands are only heard where the controller is proved to obey them before it moves.
claim never uses operator.hear_waiting except [drive.hear_commands]

// Only the operator pushes buttons: by typing, by a signal, or by ceasing to watch.
claim never uses Panel.push except [operator.push]

claim never uses operator.push except [
  operator.hear_next,
  operator.listen_to_signals,
  operator.stop_for_lost_output,
]

// The press is only said to be still where the controller is proved to have left it so.
claim never uses notices.confirm_pause except [drive.obey_panel, Display]
claim never uses Display except [drive.drive]

const exit_bad_input: u8 = 2
const exit_lost_output: u8 = 101
const exit_closed_pipe: u8 = 141

table exit_code(ending: Ending) -> u8 {
  :filled    => 0
  :stopped   => 1
  :halted(_) => 3
}

fn main() -> u8 {
  command = cli.read<Command>("carousel") catch e { return cli.report(e) }
  match command {
    :plan(file) => plan(read_job(file.path()) catch e { return refuse("{e}") })
    :run(file, options) => run(read_job(file.path()) catch e { return refuse("{e}") }, options)
  }
}

fn read_job(path: Path) -> Job { job_file.parse(io.read_text(path)) }

fn refuse(message: Str) -> u8 {
  io.report(exit_bad_input, "carousel: {system.unquoted_line(message)}")
}

fn plan(job: Job) -> u8 {
  Console.print(report.plan(job))
  0
}

fn run(job: Job, options: RunOptions) -> u8 {
  // An ordinary print holds up every task until it's read, and the operator would go unheard. Nor
  // does it say when it fails, and a closed pipe would end the program with no report.
  claim never uses Stdout except [io.write_stdout]

  mishaps = Mishaps {
    faults: options.faults,
    jams: options.jams,
    fault_percent: options.fault_percent,
    seed: options.seed,
  }

  if not mishaps.fit(job.stations.size) {
    return refuse("--fault and --jam need a station from 1 to {job.stations.size}")
  }

  for scheduled in options.sizes {
    if job.line_of(scheduled.change.size_name) is none {
      return refuse("--size {scheduled} needs a size that's in the job")
    }
  }

  with Press = Simulator { speed: options.speed, mishaps },
      Panel = Controls.new(options.stop, options.pauses, options.sizes),
      Display = Watch { is_on: options.watch } {
    sockets.receive_signals([:int, :term, :hup], signals => {
      // If the output is lost, the order is still printed, and write_report sees to the report.
      io.write_stdout("{report.laps_line(job)}\n") catch _ {}
      var wheel = Wheel.new(job)
      ending = operate(edit wheel, signals)
      write_report("{report.summary(wheel, ending)}\n", exit_code(ending))
    })
  }
}

// Returns the exit code, which is the run's own unless that would hide a failure to write.
fn write_report(text: Str, run_code: u8) -> u8 {
  // The whole report goes to standard error just when standard output hasn't taken it.
  claim if io.write_stdout(text) returned _ {
    Stderr.write never called and result == run_code
  } else {
    Stderr.write(text) called and result != 0
  }

  io.write_stdout(text) catch e {
    io.print_error("carousel: the report couldn't be written, so here it is")
    _ = Stderr.write(text)
    if run_code != 0 { return run_code }
    return if e.reason is :closed { exit_closed_pipe } else { exit_lost_output }
  }

  run_code
}

// Runs the press, and listens to the operator until that's over.
fn operate(edit wheel: Wheel, signals: sockets.SignalQueue) -> Ending {
  proved require wheel.acted.is_empty()

  // A read through Stdin holds up every task, if another program takes the input first.
  claim never uses Stdin

  longest_name_bytes = wheel.job.order.map(ordered => ordered.size_name.size).max() else 0
  with Keyboard = Input.open(longest_name_bytes) {
    tasks.cancel_when(() => drive.drive(edit wheel), () => operator.listen(signals))
  }
}
