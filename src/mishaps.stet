// What goes wrong in a simulated run, as given on the command line.
import random
import ./job { Seconds }
import ./schedule { Cycle, parse_cycle, parse_seconds }

pub type Percent = Int where 0 <= it <= 99  // At 100, no order could ever be filled.

// A station is written from 1, and kept from 0.
pub data Fault { cycle: Cycle, station: Size }
pub data Jam { cycle: Cycle, station: Size, seconds: Seconds }

pub data Mishaps {
  faults: List<Fault> = [],
  jams: List<Jam> = [],
  fault_percent: Percent = 0,
  seed: Int = 1,
}

pub fn Mishaps.fit(self, station_count: Size) -> Bool {
  @faults.all(fault => fault.station < station_count)
    and @jams.all(jam => jam.station < station_count)
}

// Each cycle and station has its own random stream, so the order of the tasks doesn't matter.
pub fn Mishaps.is_fault(self, cycle: Int, station: Size) -> Bool {
  var cycle_rng = random.stream(@seed, cycle)
  var rng = random.stream(cycle_rng.next(), station)
  rng.below(100) < @fault_percent
    or @faults.any(fault => fault.cycle == cycle and fault.station == station)
}

pub fn Mishaps.is_jammed(self, cycle: Int, station: Size, seconds_stood: Int) -> Bool {
  @jams.any(jam => jam.cycle == cycle and jam.station == station and seconds_stood < jam.seconds)
}

fn parse_station(text: Str) -> Size? { Size.of(try (try text.to_int()).checked_sub(1)) }

pub Fault is Shown {
  fn text(self) -> Text { "{@cycle}:{@station + 1}" }
}

pub Fault is FromText {
  misfit = "has to be CYCLE:STATION, both from 1"

  fn read(text: Str) -> Fault? {
    [cycle, station] = text.split(':').list() else return none
    Fault { cycle: try parse_cycle(cycle), station: try parse_station(station) }
  }
}

pub Jam is Shown {
  fn text(self) -> Text { "{@cycle}:{@station + 1}:{@seconds}" }
}

pub Jam is FromText {
  misfit = "has to be CYCLE:STATION:SECONDS, with the cycle and the station from 1"

  fn read(text: Str) -> Jam? {
    [cycle, station, seconds] = text.split(':').list() else return none
    Jam {
      cycle: try parse_cycle(cycle),
      station: try parse_station(station),
      seconds: try parse_seconds(seconds),
    }
  }
}
