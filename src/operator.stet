// Listens to the operator while the press runs, on standard input and by signals, and passes each
// command to the panel.
import io
import sockets
import system
import tasks
import ./keyboard { Keyboard }
import ./notices
import ./panel { Button, Panel }
import ./size_change

// The press runs on after this many lines, so that endless input can't keep it standing.
const max_lines_at_a_time = 2000

// Later lines wait while this many typed sizes do, so that endless sizes can't fill the memory.
const max_unanswered_sizes = 2000
const backlog_interval = 10ms  // between looks at whether the controller has taken them

// Runs until it's canceled.
pub fn listen(signals: sockets.SignalQueue) {
  _ = tasks.all(listen_to_input, () => listen_to_signals(signals))
}

fn listen_to_input() {
  // Input from a file never waits, so the stations are given a turn after each line.
  while tasks.yield_now() {
    if Panel.request_count() >= max_unanswered_sizes {
      _ = tasks.sleep(backlog_interval)
    } else if not hear_next() {
      keyboard.wait()
    }
  }
}

// Hears the lines that are waiting now, which the listener may not have had a turn to.
pub fn hear_waiting() {
  claim last Keyboard.next() returned :nothing or Keyboard.next.calls.size == 2000
  claim never uses tasks

  for _ in 0..max_lines_at_a_time {
    if not hear_next() { return }
  }
}

// Returns false if there's nothing to hear.
fn hear_next() -> Bool {
  // Only the operator can say that it's safe to move again.
  claim before push(button) {
    if button is :resume {
      last Keyboard.next() returned :line(command) and command == "resume"
    }
  }

  match Keyboard.next() {
    :line(command) => obey(command)
    :long_line => notices.explain_commands()
    :part_of_line => {}
    :nothing => return false
    :end(failure, is_terminal) => end_input(failure, is_terminal)
  }

  true
}

fn obey(command: Str) {
  words = command.words().list()
  if Button.from_name(command) is some(button) {
    push(button)
  } else if words is ["size", ..] {
    Panel.add_request(size_change.parse_request(words[1..]))
  } else if not command.is_empty() {
    notices.explain_commands()
  }
}

fn end_input(failure: system.FsError?, is_terminal: Bool) {
  if failure is some(reason) { notices.warn_unreadable_input(reason) }
  if Panel.is_held() {
    notices.warn_nobody_can_resume()
    push(:halt)
  } else if is_terminal {
    notices.warn_commands_unheard()
  }
}

fn listen_to_signals(signals: sockets.SignalQueue) {
  // A signal never lifts a pause.
  claim before Panel.push(button) { button is :stop | :halt }

  var was_interrupted = false
  while signals.next() is some(signal) {
    push(if signal is :int and was_interrupted { :halt } else { :stop })
    if signal is :int { was_interrupted = true }
  }
}

// Nobody can watch any more shirts, so only those on the wheel are finished.
pub fn stop_for_lost_output(error: io.Error) {
  claim before Panel.push(button) { button is :stop }

  notices.warn_lost_output(error)
  push(:stop)
}

fn push(button: Button) {
  // The operator isn't told that a button has been pushed until it has.
  claim before Panel.push(pushed) { pushed == button }
  claim before io.print_error(_) { Panel.push(button) called }

  Panel.push(button)
  notices.confirm_button(button)
}
