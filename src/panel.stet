// The operator's buttons. Tasks that listen to the operator push them, and the controller reads
// them.
import ./mishaps { Cycle }

pub table Button | notice: Str {
  stop           | "stopping: nothing more is loaded, and the shirts on the wheel are finished"
  halt           | "halting: the shirts on the wheel are lost"
}

pub data Orders { is_stopped: Bool = false, is_halted: Bool = false }

pub type Controls {
  stop_cycle: Cycle?,  // when stop pushes itself
  pushed: Orders = Orders {},
}

pub shared port Panel = Controls { push, orders }

pub fn Controls.new(stop_cycle: Cycle?) -> Controls { Controls { stop_cycle } }

fn Controls.push(edit self, button: Button) {
  match button {
    :stop => @pushed.is_stopped = true
    :halt => @pushed.is_halted = true
  }
}

fn Controls.orders(self, cycle: Int) -> Orders {
  is_stop_due = @stop_cycle is some(stop_cycle) and cycle >= stop_cycle
  Orders { ..@pushed, is_stopped: @pushed.is_stopped or is_stop_due }
}
