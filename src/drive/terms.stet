// The terms in which the controller's claims are written. None of this runs.
part of drive

spec fn was_stop_ordered() -> Bool {
  any Panel.orders(_, _) returned orders { orders.is_stopped }
}

spec fn may_move() -> Bool {
  last Panel.orders(_, _) returned orders and not orders.is_paused and not orders.is_halted
}

// Whether the panel has been read since the press last turned or stood.
spec fn is_panel_fresh() -> Bool {
  after Press.turn() returned _ { Panel.orders called }
    and after Press.stand() returned _ { Panel.orders called }
}

spec fn is_panel_read_since_shown() -> Bool {
  after Display.show(_, _, _) returned _ { Panel.orders called }
}

spec fn is_panel_read_since_confirmed() -> Bool {
  after operator.confirm_pause() returned _ { Panel.orders called }
}

// Whether the wheel has turned, and every station has answered, each time that it was told to.
spec fn is_press_answering() -> Bool {
  every Press.turn() returned answer { answer is :turned }
    and every Press.stand() returned answer { answer is :stood }
    and every Press.fire(_, _, _) returned answer { answer is :done | :fault }
}

spec fn was_silent(station: Size) -> Bool {
  Press.fire(station: station) returned :timed_out | :canceled | :malformed | :cut_short(_)
}

// Whether each size's count is the last that the operator was told, or else what it was at first.
spec fn is_as_confirmed(at_first: [Count], wanted: [Count]) -> Bool {
  at_first.size == wanted.size and every line in 0..wanted.size {
    if operator.confirm_size(line: line) never called {
      wanted[line] == at_first[line]
    } else {
      last operator.confirm_size(_, line, count) returned _ and wanted[line] == count
    }
  }
}

// Whether the panel has run out of changes since the press last stood.
spec fn are_changes_taken_since_stood() -> Bool {
  after Press.stand() returned :stood { Panel.take_request returned none }
}

// Whether the waiting lines have been heard since the press last stood, and their changes taken.
spec fn is_input_heard_since_stood() -> Bool {
  after Press.stand() returned :stood { operator.hear_waiting called }
    and after operator.hear_waiting() returned _ { Panel.take_request returned none }
}

spec fn is_panel_read_since_heard() -> Bool {
  after operator.hear_waiting() returned _ { Panel.orders called }
}

// Whether this really happened.
spec fn is_reason(halt: Halt) -> Bool {
  match halt {
    :by_operator => any Panel.orders(_, _) returned orders { orders.is_halted }
    :jammed(station) => Press.is_clear(_, station) returned false
    :silent_station(station) => was_silent(station)
    :wheel_failed => any Press.turn() returned answer { answer is not :turned }
      or any Press.stand() returned answer { answer is not :stood }
  }
}

// Whether the station was told to do the action, and this fault, or none, is what came of it.
spec fn is_answer(station: Size, action: Action, fault: Cause?) -> Bool {
  match fault {
    none => Press.fire(_, station, action) returned :done
    some(:fault) => Press.fire(_, station, action) returned :fault
    some(:no_answer) =>
      Press.fire(_, station, action) returned :timed_out | :canceled | :malformed | :cut_short(_)
    else => false
  }
}
