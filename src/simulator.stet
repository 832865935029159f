// A simulated press, whose stations take as long as a real one's, divided by a speed.
import tasks
import ./mishaps { Mishaps }
import ./press { Press }
import ./wheel { Action }

pub type Speed = Int where 1 <= it <= 1_000_000

const turn_time = 1s
const shortest_stand = 1ms  // so that standing doesn't keep the processor busy at a high speed

table work_time(action: Action) -> Duration {
  :load(_)         => 4s
  :work(:print(_)) => 3s
  :work(:dry)      => 6s
  :work(:cool)     => 5s
  :unload          => 2s
}

// Times the jams. It counts the seconds that the press has stood since it was first asked, in this
// cycle, whether a station is clear.
type Stopwatch { cycle: Int? = none, seconds: Int = 0 }

pub shared port Standstill = Stopwatch { tick, elapsed_in }

default Standstill = Stopwatch {}

fn Stopwatch.tick(edit self) { @seconds += 1 }

fn Stopwatch.elapsed_in(edit self, cycle: Int) -> Int {
  if @cycle != cycle { self = Stopwatch { cycle } }
  @seconds
}

pub data Simulator { speed: Speed, mishaps: Mishaps }

// A movement always runs to its end. Otherwise, suspending the program for longer than the
// controller waits, as with Ctrl-Z, would make healthy stations look silent.
fn spend(time: Duration) { _ = tasks.uncanceled(forever, () => tasks.sleep(time)) }

pub Simulator is Press {
  fn fire(self, cycle: Int, station: Size, action: Action) -> Press.fire {
    spend(work_time(action) / @speed)
    if @mishaps.is_fault(cycle, station) { :fault } else { :done }
  }

  fn is_clear(self, cycle: Int, station: Size) -> Bool {
    not @mishaps.is_jammed(cycle, station, Standstill.elapsed_in(cycle))
  }

  fn turn(self) -> Press.turn {
    spend(turn_time / @speed)
    :turned
  }

  fn stand(self) -> Press.stand {
    Standstill.tick()
    spend(max(1s / @speed, shortest_stand))
    :stood
  }
}
