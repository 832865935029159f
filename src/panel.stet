// The operator's buttons. Tasks that listen to the operator push them, and the controller reads
// them.
import ./mishaps { Cycle, Pause }

pub table Button | notice: Str {
  pause          | "paused: type resume to go on"
  resume         | "resuming"
  stop           | "stopping: nothing more is loaded, and the shirts on the wheel are finished"
  halt           | "halting: the shirts on the wheel are lost"
}

pub data Orders { is_paused: Bool = false, is_stopped: Bool = false, is_halted: Bool = false }

pub type Controls {
  stop_cycle: Cycle?,   // when stop pushes itself
  pauses: List<Pause>,  // which begin and end by themselves
  pushed: Orders = Orders {},
}

pub shared port Panel = Controls { push, is_held, orders }

pub fn Controls.new(stop_cycle: Cycle? = none, take pauses: List<Pause> = []) -> Controls {
  Controls { stop_cycle, pauses }
}

fn Controls.push(edit self, button: Button) {
  match button {
    :pause => @pushed.is_paused = true
    :resume => @pushed.is_paused = false
    :stop => @pushed.is_stopped = true
    :halt => @pushed.is_halted = true
  }
}

// Whether the press is waiting for someone to push resume.
fn Controls.is_held(self) -> Bool { @pushed.is_paused and not @pushed.is_halted }

fn Controls.orders(self, cycle: Int, seconds_stood: Int) -> Orders {
  is_pause_due = @pauses.any(pause => pause.cycle == cycle and seconds_stood < pause.seconds)
  is_stop_due = @stop_cycle is some(stop_cycle) and cycle >= stop_cycle
  Orders {
    is_paused: @pushed.is_paused or is_pause_due,
    is_stopped: @pushed.is_stopped or is_stop_due,
    is_halted: @pushed.is_halted,
  }
}
