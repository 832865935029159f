// Listens to the operator while the press runs, on standard input and by signals.
import io
import sockets
import system
import tasks
import ./job { Count, Job }
import ./keyboard { Input }
import ./panel { Button, Panel }
import ./size_change

// Why a size's count can't be changed.
pub type Refusal =
  | unreadable
  | no_such_size(size_name: Text)
  | too_few(size_name: Text, committed: Int)

pub Refusal is Shown {
  fn text(self) -> Text {
    match self {
      :unreadable => "expected `size NAME COUNT`, with a count from 0 to 1,000,000,000"
      :no_such_size(size_name) => "the job has no size {size_name}"
      :too_few(size_name, committed) =>
        "{size_name} can't go below the {committed} already good or on the wheel"
    }
  }
}

// Runs until it's canceled.
pub fn listen(signals: sockets.SignalQueue, longest_name_bytes: Size) {
  _ = tasks.all(
    () => listen_to_input(Input.open(longest_name_bytes)),
    () => listen_to_signals(signals),
  )
}

fn listen_to_input(take input: Input) {
  // Only the operator can say that it's safe to move again.
  claim before push(button) {
    if button is :resume {
      last Input.next(_) returned :line(command) and command == "resume"
    }
  }

  // Input from a file never waits, so the stations are given a turn after each line.
  while tasks.yield_now() {
    match input.next() {
      :line(command) => obey(command)
      :long_line => explain_commands()
      :part_of_line => {}
      :nothing => input.wait()
      :end(failure) => return end_input(failure, input.is_terminal)
    }
  }
}

fn obey(command: Str) {
  words = command.words().list()
  if Button.from_name(command) is some(button) {
    push(button)
  } else if words is ["size", ..] {
    Panel.add_request(size_change.parse_request(words[1..]))
  } else if not command.is_empty() {
    explain_commands()
  }
}

fn end_input(failure: system.FsError?, is_terminal: Bool) {
  if failure is some(reason) {
    io.print_error("carousel: can't read any more commands: \"standard input\": {reason}")
  }

  if Panel.is_held() {
    io.print_error("carousel: the input has ended, so nobody can resume")
    push(:halt)
  } else if is_terminal {
    io.print_error(
      "carousel: the input has ended, so typed commands aren't heard: Ctrl-C still stops the press"
    )
  }
}

fn listen_to_signals(signals: sockets.SignalQueue) {
  // A signal never lifts a pause.
  claim before Panel.push(button) { button is :stop | :halt }

  var was_interrupted = false
  while signals.next() is some(signal) {
    push(if signal is :int and was_interrupted { :halt } else { :stop })
    if signal is :int { was_interrupted = true }
  }
}

// Nobody can watch any more shirts, so only those on the wheel are finished.
pub fn stop_for_lost_output(error: io.Error) {
  claim before Panel.push(button) { button is :stop }

  io.print_error("carousel: can't show the wheel any more: {error}")
  push(:stop)
}

fn push(button: Button) {
  // The operator isn't told that a button has been pushed until it has.
  claim before Panel.push(pushed) { pushed == button }
  claim before io.print_error(_) { Panel.push(button) called }

  Panel.push(button)
  if button is :resume and Panel.is_pause_due() {
    io.print_error("carousel: a --pause is holding the press, and will end by itself")
    return
  }

  io.print_error("carousel: {button.notice}")
  if button is :stop and Panel.is_held() {
    io.print_error("carousel: the pause still holds: type resume to go on")
  }
}

// Tells an operator who has typed pause that it's safe to reach in. The press has to be still.
pub fn confirm_pause() {
  claim before io.print_error(_) { last Panel.take_new_pause() returned true }
  claim never uses tasks  // After a wait, that answer could be out of date.

  if Panel.take_new_pause() {
    io.print_error("carousel: paused: the press is still, type resume to go on")
  }
}

pub fn confirm_size(job: Job, line: Size, count: Count) {
  io.print_error("carousel: size {job.order[line].size_name} is now {count}")
}

pub fn refuse_size(refusal: Refusal) {
  io.print_error("carousel: size unchanged: {system.unquoted_line("{refusal}")}")
}

fn explain_commands() {
  buttons = Button.all.map(button => button.name).join(", ")
  io.print_error("carousel: type one of {buttons}, size NAME COUNT")
}
