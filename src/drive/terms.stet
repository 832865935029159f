// The terms in which the controller's claims are written. None of this runs.
part of drive

import ../notices

// Whether the panel's latest answer lets the press move.
spec fn panel_says_go() -> Bool {
  last Panel.orders(_, _) returned orders and not orders.is_paused and not orders.is_halted
}

// Whether the panel has been read since the press last stood, heard commands or was said to be
// still.
spec fn is_panel_fresh() -> Bool {
  after Press.stand() returned _ { Panel.orders called }
    and after operator.hear_waiting() returned _ { Panel.orders called }
    and after notices.confirm_pause() returned _ { Panel.orders called }
}

// Whether a stroke or a turn may start. A helper that never turns or shows the wheel can't claim
// this, and claims is_panel_fresh.
spec fn may_move() -> Bool {
  panel_says_go()
    and is_panel_fresh()
    and after Press.turn() returned _ { Panel.orders called }
    and after Display.show(_, _, _) returned _ { Panel.orders called }
}

// Whether the waiting lines have been heard since the press last stood, and the panel has then run
// out of changes.
spec fn are_commands_fresh() -> Bool {
  after Press.stand() returned :stood { operator.hear_waiting called }
    and after Press.stand() returned :stood { Panel.take_request returned none }
    and after operator.hear_waiting() returned _ { Panel.take_request returned none }
}

// Whether that has also been done at the start, and since the wheel last turned.
spec fn is_no_command_waiting() -> Bool {
  are_commands_fresh()
    and operator.hear_waiting called
    and Panel.take_request returned none
    and after Press.turn() returned :turned { operator.hear_waiting called }
    and after Press.turn() returned :turned { Panel.take_request returned none }
}

spec fn was_stop_ordered() -> Bool {
  any Panel.orders(_, _) returned orders { orders.is_stopped }
}

// Whether a stop was under way at first, or has been ordered since.
spec fn should_stop(at_first: Wheel) -> Bool { at_first.is_stopping or was_stop_ordered() }

// Whether each size's count is the last that the operator was told, or else what it was at first.
spec fn is_as_confirmed(at_first: [Count], wanted: [Count]) -> Bool {
  at_first.size == wanted.size and every line in 0..wanted.size {
    if notices.confirm_size(line: line) never called {
      wanted[line] == at_first[line]
    } else {
      last notices.confirm_size(_, line, count) returned _ and wanted[line] == count
    }
  }
}

// The controller offers to confirm a pause once in each second of it, so that one which is typed
// meanwhile gets its notice within a second. So those calls count the seconds spent paused.
spec fn seconds_paused() -> Int { notices.confirm_pause.calls.size }

// What holds after a wait for a pause or a wipe, even one that ends in a halt. It's still the same
// point in the cycle, and the operator was heard throughout.
spec fn has_only_waited(at_first: Wheel, wheel: Wheel) -> Bool {
  wheel.cycle == at_first.cycle
    and wheel.acted == at_first.acted
    and is_as_confirmed(at_first.wanted, wheel.wanted)
    and are_commands_fresh()
    and if wheel.is_stopping { should_stop(at_first) }
}

// What also holds if the press goes on after that wait.
spec fn is_ready_to_go_on(at_first: Wheel, wheel: Wheel) -> Bool {
  is_panel_fresh() and is_press_answering() and if should_stop(at_first) { wheel.is_stopping }
}

// Whether the wheel has turned, and every station has answered, each time that it was told to.
spec fn is_press_answering() -> Bool {
  every Press.turn() returned answer { answer is :turned }
    and every Press.stand() returned answer { answer is :stood }
    and every Press.fire(_, _, _) returned answer { answer is :done | :fault }
}

// Whether the station was told to do the action, and this fault, or none, is what came of it.
spec fn is_answer(station: Size, action: Action, fault: Cause?) -> Bool {
  match fault {
    none => Press.fire(_, station, action) returned :done
    some(:fault) => Press.fire(_, station, action) returned :fault
    some(:no_answer) => was_silent(station, action)
    else => false
  }
}

// Whether the station gave no answer when it was told to do the action, or with none, any action.
spec fn was_silent(station: Size, action: Action?) -> Bool {
  any Press.fire(_, fired, told) returned :timed_out | :canceled | :malformed | :cut_short(_) {
    fired == station and (action is none or action == told)
  }
}

// Whether this really happened.
spec fn is_reason(halt: Halt) -> Bool {
  match halt {
    :by_operator => any Panel.orders(_, _) returned orders { orders.is_halted }
    :jammed(station) => Press.is_clear(_, station) returned false
    :silent_station(station) => was_silent(station, none)
    :wheel_failed => any Press.turn() returned answer { answer is not :turned }
      or any Press.stand() returned answer { answer is not :stood }
  }
}
