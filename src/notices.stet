// What the press says to the operator during a run, on standard error.
import io
import system
import tasks
import ./job { Count, Job }
import ./panel { Button, Panel }
import ./size_change { Refusal }

table describe(button: Button) -> Str {
  :pause  => "pausing: wait until the press is still"
  :resume => "resuming"
  :stop   => "stopping: nothing more is loaded, and the shirts on the wheel are finished"
  :halt   => "halting: the shirts on the wheel are lost"
}

// Answers a button that has just been pushed.
pub fn confirm_button(button: Button) {
  if button is :resume and Panel.is_pause_due() {
    io.print_error("carousel: a --pause is holding the press, and will end by itself")
    return
  }

  io.print_error("carousel: {describe(button)}")
  if button is :stop and Panel.is_held() {
    io.print_error("carousel: the pause still holds: type resume to go on")
  }
}

// Tells an operator who has typed pause that it's safe to reach in. The press has to be still.
pub fn confirm_pause() {
  claim before io.print_error(_) { last Panel.take_new_pause() returned true }
  claim never uses tasks  // After a wait, that answer could be out of date.

  if Panel.take_new_pause() {
    io.print_error("carousel: paused: the press is still, type resume to go on")
  }
}

pub fn confirm_size(job: Job, line: Size, count: Count) {
  io.print_error("carousel: size {job.order[line].size_name} is now {count}")
}

pub fn refuse_size(refusal: Refusal) {
  reason: Text = match refusal {
    :unreadable => "expected `size NAME COUNT`, with a count from 0 to 1,000,000,000"
    :signed => "the count is the number wanted in all, so it can't have a sign"
    :no_such_size(size_name) => "the job has no size {size_name}"
    :too_few(size_name, committed) =>
      "{size_name} can't go below the {committed} already good or on the wheel"
  }

  io.print_error("carousel: size unchanged: {system.unquoted_line(reason)}")
}

pub fn explain_commands() {
  buttons = Button.all.map(button => button.name).join(", ")
  io.print_error("carousel: type one of {buttons}, size NAME COUNT")
}

pub fn warn_unreadable_input(reason: system.FsError) {
  io.print_error("carousel: can't read any more commands: \"standard input\": {reason}")
}

pub fn warn_nobody_can_resume() {
  io.print_error("carousel: the input has ended, so nobody can resume")
}

pub fn warn_commands_unheard() {
  io.print_error(
    "carousel: the input has ended, so typed commands aren't heard: Ctrl-C still stops the press"
  )
}

pub fn warn_lost_output(error: io.Error) {
  io.print_error("carousel: can't show the wheel any more: {error}")
}
