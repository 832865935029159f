// Holds the operator's commands until the controller reads them: the buttons that have been pushed,
// the sizes that are waiting to be changed, and what the command line has scheduled.
import ./schedule { Cycle, Pause, Scheduled }
import ./size_change { Request }

part panel/proofs

pub type Button = pause | resume | stop | halt

pub data Orders { is_paused: Bool = false, is_stopped: Bool = false, is_halted: Bool = false }

pub type Controls {
  stop_cycle: Cycle?,   // when stop pushes itself
  pauses: List<Pause>,  // which begin and end by themselves
  pushed: Orders = Orders {},
  is_pause_new: Bool = false,  // whether one has been pushed since take_new_pause was last called

  // The changes of a size's count that the controller has yet to take.
  scheduled_sizes: Deque<Scheduled>,      // by cycle
  typed_sizes: Deque<Request> = Deque(),  // in the order that they came

  // Where the controller was when it last asked for orders.
  cycle: Int = 1,
  seconds_stood: Int = 0,
}
  // Nothing calls off a stop or a halt, or changes the schedule of stops and pauses.
  claim every method {
    (@pushed.is_stopped or not old @pushed.is_stopped)
      and (@pushed.is_halted or not old @pushed.is_halted)
      and @stop_cycle == old @stop_cycle
      and @pauses == old @pauses
  }

pub shared port Panel = Controls {
  push,
  is_held,
  take_new_pause,
  is_pause_due,
  add_request,
  request_count,
  take_request,
  orders,
}

pub fn Controls.new(
  stop_cycle: Cycle? = none,
  take pauses: List<Pause> = [],
  sizes: [Scheduled] = [],
) -> Controls {
  claim result.stop_cycle == stop_cycle and result.pauses == old pauses
  claim result.pushed == Orders { is_paused: false, is_stopped: false, is_halted: false }

  scheduled_sizes = Deque.of(sizes.sorted_by(scheduled => scheduled.cycle))
  Controls { stop_cycle, pauses, scheduled_sizes }
}

fn Controls.push(edit self, button: Button) {
  claim @pushed.is_stopped == (button is :stop or old @pushed.is_stopped)
  claim @pushed.is_halted == (button is :halt or old @pushed.is_halted)
  claim @pushed.is_paused == (button is :pause or (old @pushed.is_paused and button is not :resume))
  claim @is_pause_new == (button is :pause or old @is_pause_new)

  match button {
    :pause => {
      @pushed.is_paused = true
      @is_pause_new = true
    }
    :resume => @pushed.is_paused = false
    :stop => @pushed.is_stopped = true
    :halt => @pushed.is_halted = true
  }
}

// Whether the press is waiting for someone to push resume.
fn Controls.is_held(self) -> Bool { @pushed.is_paused and not @pushed.is_halted }

// Whether a pause holds the press, and the operator has yet to be told that it's still.
fn Controls.take_new_pause(edit self) -> Bool {
  claim result == (old @is_pause_new and @pushed.is_paused and not @pushed.is_halted)
  claim @pushed == old @pushed and not @is_pause_new

  replace(edit @is_pause_new, false) and @is_held()
}

// Whether one of the pauses that end by themselves is holding the press.
fn Controls.is_pause_due(self) -> Bool {
  @pauses.any(pause => pause.cycle == @cycle and @seconds_stood < pause.seconds)
}

// Keeps a typed change of a size's count for the controller. After a halt, it's too late for one.
fn Controls.add_request(edit self, take request: Request) {
  claim @pushed == old @pushed and @is_pause_new == old @is_pause_new

  if not @pushed.is_halted { @typed_sizes.push_back(request) }
}

fn Controls.request_count(self) -> Size { @typed_sizes.size }

// Returns the next change that's due. Those that were typed came before this cycle's own.
fn Controls.take_request(edit self, cycle: Int) -> Request? {
  claim @pushed == old @pushed and @is_pause_new == old @is_pause_new

  if @typed_sizes.pop_front() is some(request) { return request }
  if @pushed.is_halted or (try @scheduled_sizes.first()).cycle > cycle { return none }
  :change((try @scheduled_sizes.pop_front()).change)
}

fn Controls.orders(edit self, cycle: Int, seconds_stood: Int) -> Orders {
  claim identical(self, Controls { ..old self, cycle, seconds_stood })
  claim result.is_halted == @pushed.is_halted
  claim result.is_stopped == (@pushed.is_stopped or (@stop_cycle is some(due) and due <= cycle))
  claim result.is_paused
    == (@pushed.is_paused
      or any pause in @pauses { pause.cycle == cycle and seconds_stood < pause.seconds })

  @cycle = cycle
  @seconds_stood = seconds_stood
  is_stop_due = @stop_cycle is some(stop_cycle) and cycle >= stop_cycle
  Orders {
    is_paused: @pushed.is_paused or @is_pause_due(),
    is_stopped: @pushed.is_stopped or is_stop_due,
    is_halted: @pushed.is_halted,
  }
}
