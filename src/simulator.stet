// A simulated press, whose stations take as long as a real one's, divided by a speed.
import tasks
import ./press { Press }
import ./wheel { Action }

pub type Speed = Int where 1 <= it <= 1_000_000

const turn_time = 1s

table work_time(action: Action) -> Duration {
  :load(_)         => 4s
  :work(:print(_)) => 3s
  :work(:dry)      => 6s
  :work(:cool)     => 5s
  :unload          => 2s
}

pub data Simulator { speed: Speed }

// Returns false if the wait was interrupted.
fn Simulator.spend(self, time: Duration) -> Bool { tasks.sleep(time / @speed) is :woke }

pub Simulator is Press {
  fn fire(self, _cycle: Int, _station: Size, action: Action) -> Press.fire {
    if @spend(work_time(action)) { :done } else { :timed_out }
  }

  fn is_clear(self, _cycle: Int, _station: Size) -> Bool { true }

  fn turn(self) -> Press.turn {
    if @spend(turn_time) { :turned } else { :timed_out }
  }

  fn stand(self) -> Press.stand {
    if @spend(1s) { :stood } else { :timed_out }
  }
}
