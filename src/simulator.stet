// A simulated press, whose stations take as long as a real one's, divided by a speed.
import tasks
import ./mishaps { Mishaps }
import ./press { Press }
import ./wheel { Action }

pub type Speed = Int where 1 <= it <= 1_000_000

const turn_time = 1s
const shortest_stand = 1ms  // so that a pause doesn't keep the processor busy at a high speed

table work_time(action: Action) -> Duration {
  :load(_)         => 4s
  :work(:print(_)) => 3s
  :work(:dry)      => 6s
  :work(:cool)     => 5s
  :unload          => 2s
}

// Counts the seconds that the press has stood since anything last moved. Jams are timed by it.
type Stopwatch { seconds: Int = 0 }

pub shared port Standstill = Stopwatch { reset, tick, elapsed }

default Standstill = Stopwatch {}

fn Stopwatch.reset(edit self) { @seconds = 0 }
fn Stopwatch.tick(edit self) { @seconds += 1 }
fn Stopwatch.elapsed(self) -> Int { @seconds }

pub data Simulator { speed: Speed, mishaps: Mishaps }

// Returns false if the wait was interrupted.
fn Simulator.spend(self, time: Duration) -> Bool { tasks.sleep(time / @speed) is :woke }

pub Simulator is Press {
  fn fire(self, cycle: Int, station: Size, action: Action) -> Press.fire {
    Standstill.reset()
    if not @spend(work_time(action)) { return :timed_out }
    if @mishaps.is_fault(cycle, station) { :fault } else { :done }
  }

  fn is_clear(self, cycle: Int, station: Size) -> Bool {
    not @mishaps.is_jammed(cycle, station, Standstill.elapsed())
  }

  fn turn(self) -> Press.turn {
    Standstill.reset()
    if @spend(turn_time) { :turned } else { :timed_out }
  }

  fn stand(self) -> Press.stand {
    Standstill.tick()
    if tasks.sleep(max(1s / @speed, shortest_stand)) is :woke { :stood } else { :timed_out }
  }
}
