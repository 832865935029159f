// The controller, which fires the stations together and turns the wheel when all are clear.
import tasks
import ./job { Count, Seconds }
import ./keyboard { Keyboard }
import ./notices
import ./operator
import ./panel { Panel }
import ./press { Press }
import ./route
import ./size_change { Request }
import ./wheel { Action, Cause, Wheel }

part drive/terms

// Why the press can't go on.
pub type Halt = jammed(station: Size) | silent_station(station: Size) | wheel_failed | by_operator

pub type Ending = filled | stopped | halted(Halt)

// Is told what each station did, once in each cycle, when all have finished. The press waits for
// it, and is still meanwhile, unless a station that didn't answer may be at work.
pub port Display {
  show(wheel: Wheel, actions: [Action?], is_still: Bool) within forever -> shown
}

// A cycle begins with the operator's commands, any pause and any wipe. Then all the stations fire,
// and the wheel turns once they're clear. This fails with the reason if the press halts.
fn run_cycles(edit wheel: Wheel) {
  proved require wheel.acted.is_empty()

  claim if succeeds { wheel.is_finished() }
  claim is_as_confirmed((old wheel).wanted, wheel.wanted)
  claim if fails halt { is_reason(halt) }
  claim if wheel.is_stopping { should_stop(old wheel) }

  loop {
    invariant is_press_answering() and wheel.acted.is_empty()
    invariant wheel.cycle == (old wheel).cycle + Press.turn.calls.size
    invariant wheel.is_stopping or not was_stop_ordered()
    invariant is_as_confirmed((old wheel).wanted, wheel.wanted)

    hear_commands(edit wheel)
    obey_panel(edit wheel)
    if wheel.wipe_due() is some(seconds) { wipe_screens(edit wheel, seconds) }
    fire_stations(edit wheel)
    if wheel.is_finished() { return }
    turn_when_clear(edit wheel)
  }
}

// Runs the press until the wheel is finished or the press halts.
pub fn drive(edit wheel: Wheel) -> Ending uses Press, Panel, Keyboard, Display, Stderr, tasks {
  proved require wheel.acted.is_empty()  // It starts at the beginning of a cycle.

  // A station only fires if the panel allows it, and never ahead of a command that's waiting. The
  // record has turned as often as the wheel, and nothing is loaded after a stop.
  claim before Press.fire(cycle, _, action) {
    may_move()
      and is_no_command_waiting()
      and cycle == (old wheel).cycle + Press.turn.calls.size
      and if action is :load(_) { not was_stop_ordered() }
  } except [Display]

  // The wheel only turns if the panel has allowed it since the stroke, and never while a station
  // that didn't answer may still be at work. turn_if_clear adds that every station is clear.
  claim before Press.turn() {
    may_move()
      and after Press.fire(_, _, _) returned _ { Panel.orders called }
      and is_press_answering()
  } except [Display]

  // No wipe begins after a stop, and the panel is asked about the cycle that the press is in.
  claim before wipe_screens(_, _) { not was_stop_ordered() }
  claim before Panel.orders(cycle, _) { cycle == (old wheel).cycle + Press.turn.calls.size }

  // The press is only said to be still once each stroke and turn is known to be over. The display
  // is excepted here and above because it may say so too, when it's told `is_still`.
  claim before notices.confirm_pause() { is_press_answering() } except [Display]
  claim before Display.show(_, _, is_still) {
    if is_still { is_press_answering() }
  }

  // It only waits for the press and the display, and only fire_together goes on during a stroke.
  claim never uses tasks except [Press, Display, tasks.map_index]
  claim never uses tasks except [Press, Display, fire_together]

  // Whatever happens, each shirt that was loaded ends up good or lost.
  claim wheel.loaded == wheel.good.sum() + wheel.losses.size

  // No count changes without the operator being told, or is said to when it hasn't.
  claim is_as_confirmed((old wheel).wanted, wheel.wanted)

  // Each good shirt that never lost its cooling rode the laps that `plan` shows.
  claim every shirt in wheel.good_shirts {
    if shirt.setback is none { shirt.lap == route.laps(wheel.job) }
  }

  // It only gives up on the order for a reason.
  claim match result {
    :filled => every line in 0..wheel.good.size { wheel.good[line] == wheel.wanted[line] }
    :stopped => not wheel.is_filled() and should_stop(old wheel)
    :halted(halt) => is_reason(halt)
  }

  // Only a halt leaves a shirt on the wheel.
  claim if result is not :halted(_) {
    wheel.pallets.all(pallet => pallet is :bare) and Wheel.abandon never called
  }

  run_cycles(edit wheel) catch halt {
    wheel.abandon()
    return :halted(halt)
  }

  if wheel.is_filled() { :filled } else { :stopped }
}

// Hears every command that's waiting, even a halt, and then makes or refuses each change of a
// size's count. That's done after a turn or a second of standing, and not after a stroke, which may
// be the last.
fn hear_commands(edit wheel: Wheel) {
  claim wheel.differs_only_in_wanted(old wheel)
  claim is_as_confirmed((old wheel).wanted, wheel.wanted)
  claim Panel.take_request returned none
  claim before Panel.take_request(_) { operator.hear_waiting called }

  operator.hear_waiting()
  while Panel.take_request(wheel.cycle) is some(request) { change_size(edit wheel, request) }
}

fn change_size(edit wheel: Wheel, request: Request) {
  // It touches no shirt, batch or stop, and doesn't move the press or take any of its time.
  claim wheel.differs_only_in_wanted(old wheel)
  claim never uses Press
  claim never uses Panel

  // It gets one answer, and only what was asked for is confirmed.
  claim notices.confirm_size.calls.size + notices.refuse_size.calls.size == 1
  claim is_as_confirmed((old wheel).wanted, wheel.wanted)
  claim before notices.confirm_size(job, line, count) {
    job == (old wheel).job
      and line < job.order.size
      and request is :change(change)
      and (change.size_name == job.order[line].size_name and change.count == count)
  }

  // A size in the job is only refused a count that would give more than was ordered.
  claim if request is :change(change) and wheel.job.line_of(change.size_name) is some(line) {
    (notices.confirm_size called) == (change.count >= wheel.committed(line))
  }

  change = match request {
    :change(asked) => asked
    :refused(refusal) => return notices.refuse_size(refusal)
  }

  line = wheel.job.line_of(change.size_name)
    else return notices.refuse_size(:no_such_size(change.size_name))
  if wheel.set_wanted(line, change.count) {
    notices.confirm_size(wheel.job, line, change.count)
  } else {
    notices.refuse_size(:too_few(change.size_name, wheel.committed(line)))
  }
}

// Returns once the operator lets the press move.
fn obey_panel(edit wheel: Wheel) {
  claim has_only_waited(old wheel, wheel)
  claim if succeeds { panel_says_go() and is_ready_to_go_on(old wheel, wheel) }
  claim if fails halt { is_reason(halt) }
  claim before notices.confirm_pause() { is_press_answering() }

  // It only stands for a pause, which the panel times by the seconds that it's told.
  claim Press.stand.calls.size == seconds_paused()
  claim before Panel.orders(cycle, seconds_stood) {
    cycle == (old wheel).cycle
      and seconds_stood == (old wheel).seconds_stood + Press.stand.calls.size
  }

  // A pause makes no new work, wipes nothing and loads nothing.
  claim if (old wheel).is_work_done() { wheel.is_work_done() }
  claim wheel.wipes == (old wheel).wipes and if (old wheel).is_empty() { wheel.is_empty() }

  loop {
    invariant is_as_confirmed((old wheel).wanted, wheel.wanted)

    orders = Panel.orders(wheel.cycle, wheel.seconds_stood)
    if orders.is_halted { fail Halt.by_operator }
    if orders.is_stopped { wheel.stop() }
    if not orders.is_paused { return }
    notices.confirm_pause()
    stand(edit wheel)
  }
}

fn stand(edit wheel: Wheel) {
  // Each second that the press stands counts against the shirts, once.
  claim Press.stand.calls.size == 1 and succeeds == (Press.stand returned :stood)
  claim Wheel.stand.calls.size == if succeeds { 1 } else { 0 }
  claim is_as_confirmed((old wheel).wanted, wheel.wanted)
  claim are_commands_fresh()

  if Press.stand() is not :stood { fail Halt.wheel_failed }
  wheel.stand()
  hear_commands(edit wheel)
}

// Stands for that long, apart from any pauses, and returns once the operator lets the press move.
fn wipe_screens(edit wheel: Wheel, seconds: Seconds) {
  proved require wheel.wipe_due() == seconds

  // No shirt is on the wheel in any second of it.
  claim before Wheel.stand(standing) { standing.pallets.all(pallet => pallet is :bare) }
  claim never uses Press except [Press.stand]

  // It's only counted once it has had its time, on top of any pauses.
  claim wheel.wipes == (old wheel).wipes + if succeeds { 1 } else { 0 }
  claim if succeeds { Press.stand.calls.size == seconds + seconds_paused() }

  // The operator is obeyed throughout. A wipe of no seconds never reads the panel.
  claim has_only_waited(old wheel, wheel)
  claim if succeeds {
    (Panel.orders never called or panel_says_go()) and is_ready_to_go_on(old wheel, wheel)
  }

  claim if fails halt { is_reason(halt) }
  claim before notices.confirm_pause() { is_press_answering() }
  claim before Panel.orders(cycle, _) { cycle == (old wheel).cycle }

  for wiped in 0..seconds {
    invariant wheel.is_empty() and has_only_waited(old wheel, wheel)
    invariant Press.stand.calls.size == wiped + seconds_paused()

    stand(edit wheel)
    obey_panel(edit wheel)
  }

  wheel.wipe()
}

// Fires all the stations that have work at once, and waits for every one of them.
fn fire_stations(edit wheel: Wheel) {
  proved require wheel.acted.is_empty()

  // No shirt is passed over, and none that's spoiled is left at the unloader.
  claim wheel.is_work_done() and wheel.pallets.last() is not some(:spoiled)

  claim before Press.fire(_, station, action) {
    station < (old wheel).pallets.size and (old wheel).action_at(station) == action
  }

  claim before Press.fire(cycle, _, _) { cycle == (old wheel).cycle }
  claim before Display.show(_, _, is_still) {
    if is_still { is_press_answering() }
  }

  // Each station that has work is fired once and recorded once, even if another doesn't answer.
  claim every station in 0..wheel.pallets.size {
    times = if (old wheel).action_at(station) is none { 0 } else { 1 }
    Press.fire(station: station).calls.size == times
      and Wheel.record(station: station).calls.size == times
  }

  claim if succeeds { is_press_answering() }
  claim if fails halt { is_reason(halt) }
  claim wheel.job == (old wheel).job and wheel.cycle == (old wheel).cycle
  claim wheel.is_stopping == (old wheel).is_stopping and wheel.wanted == (old wheel).wanted

  // What's recorded is what that station was told to do, and what it answered.
  claim before Wheel.record(_, station, action, fault) { is_answer(station, action, fault) }

  actions = List.filled_by(wheel.pallets.size, station => wheel.action_at(station))
  faults = fire_together(wheel.cycle, actions)

  // The loader comes first, since a loss at another station could change which size is next.
  for station, planned in actions {
    invariant every later in station..actions.size { wheel.action_at(later) == actions[later] }
    invariant every earlier in wheel.acted { earlier < station }

    if planned is some(action) { wheel.record(station, action, faults[station]) }
  }

  // The command may yet be carried out, even after the station has said that it's clear.
  silent_station = faults.find(:no_answer)
  _ = Display.show(wheel, actions, is_still: silent_station is none)
  if silent_station is some(station) { fail Halt.silent_station(station) }
}

// Returns each station's fault, if it had one.
fn fire_together(cycle: Int, actions: [Action?]) -> List<Cause?> uses Press.fire, tasks {
  claim result.size == actions.size
  claim every station in 0..actions.size {
    if actions[station] is some(action) {
      is_answer(station, action, result[station])
    } else {
      result[station] is none
    }
  }

  claim every station in 0..actions.size {
    Press.fire(station: station).calls.size == if actions[station] is none { 0 } else { 1 }
  }

  claim every Press.fire(_, station, _) returned answer {
    answer is :done | :fault or result.get(station) is some(some(:no_answer))
  }

  tasks.map_index(actions.size, station => { fire(cycle, station, try actions[station]) })
}

// A station is never fired again for want of an answer, since that could print a layer twice.
fn fire(cycle: Int, station: Size, action: Action) -> Cause? {
  claim Press.fire.calls.size == 1
  claim (result is none) == (Press.fire returned :done)

  match Press.fire(cycle, station, action) {
    :done => none
    :fault => :fault
    :timed_out | :canceled | :malformed | :cut_short(_) => :no_answer
  }
}

fn turn_when_clear(edit wheel: Wheel) {
  proved require wheel.is_work_done()

  claim before Press.turn() {
    panel_says_go() and is_panel_fresh() and is_press_answering()
  }

  claim before notices.confirm_pause() { is_press_answering() }
  claim before Panel.orders(cycle, _) { cycle == (old wheel).cycle and Press.turn.calls.size == 0 }
  claim if succeeds { is_press_answering() and wheel.acted.is_empty() }
  claim is_as_confirmed((old wheel).wanted, wheel.wanted)
  claim if fails halt { is_reason(halt) }
  claim if succeeds and should_stop(old wheel) { wheel.is_stopping }
  claim if wheel.is_stopping { should_stop(old wheel) }

  // The record turns once if the real wheel did, and otherwise not at all.
  claim succeeds == (Press.turn returned :turned) and Press.turn.calls.size <= 1
  claim wheel.cycle == (old wheel).cycle + if succeeds { 1 } else { 0 }

  // A jam only halts the press once it has had the time that the job allows. Counting the tries
  // keeps a pause from making up that time.
  claim if fails :jammed(_) {
    Press.stand.calls.size >= wheel.job.limits.jam
      and turn_if_clear.calls.size == wheel.job.limits.jam + 1
  }

  var jammed_seconds = 0
  loop {
    invariant is_press_answering() and wheel.is_work_done()
    invariant is_as_confirmed((old wheel).wanted, wheel.wanted)
    invariant turn_if_clear.calls.size == jammed_seconds <= wheel.job.limits.jam

    obey_panel(edit wheel)
    :blocked(station) = turn_if_clear(wheel) else break
    if jammed_seconds >= wheel.job.limits.jam { fail Halt.jammed(station) }
    stand(edit wheel)
    jammed_seconds += 1
  }

  wheel.turn()
}

type Attempt = turned | blocked(station: Size)

// Asks the stations that weren't fired too, since something may have fallen into one.
fn turn_if_clear(wheel: Wheel) -> Attempt uses Press.is_clear, Press.turn {
  // Every station has just confirmed that it's clear. Nothing has fired or waited since.
  claim before Press.turn() {
    every station in 0..wheel.job.stations.size {
      last Press.is_clear(wheel.cycle, station) returned true
    }
  }

  claim never uses Press.fire
  claim Press.turn.calls.size <= 1

  for station in 0..wheel.pallets.size {
    if not Press.is_clear(wheel.cycle, station) { return :blocked(station) }
  }

  if Press.turn() is not :turned { fail Halt.wheel_failed }
  :turned
}
