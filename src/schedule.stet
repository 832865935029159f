// What the command line has the operator do at the start of a cycle: a pause, or a change of a
// count.
import ./job { Seconds }
import ./size_change { SizeChange }

pub type Cycle = Int where 1 <= it

pub data Pause { cycle: Cycle, seconds: Seconds }
pub data Scheduled { cycle: Cycle, change: SizeChange }

pub fn parse_cycle(text: Str) -> Cycle? { Cycle.of(try text.to_int()) }
pub fn parse_seconds(text: Str) -> Seconds? { Seconds.of(try text.to_int()) }

pub Pause is Shown {
  fn text(self) -> Text { "{@cycle}:{@seconds}" }
}

pub Pause is FromText {
  misfit = "has to be CYCLE:SECONDS, with the cycle from 1"

  fn read(text: Str) -> Pause? {
    [cycle, seconds] = text.split(':').list() else return none
    Pause { cycle: try parse_cycle(cycle), seconds: try parse_seconds(seconds) }
  }
}

pub Scheduled is Shown {
  fn text(self) -> Text { "{@cycle}:{@change.size_name}:{@change.count}" }
}

pub Scheduled is FromText {
  misfit = "has to be CYCLE:NAME:COUNT, with the cycle from 1 and a count from 0 to 1,000,000,000 that has no sign"

  // A size's name may have colons in it.
  fn read(text: Str) -> Scheduled? {
    (cycle, some(rest)) = text.cut(':') else return none
    (size_name, some(count)) = rest.cut_last(':') else return none
    Scheduled {
      cycle: try parse_cycle(cycle),
      change: try size_change.parse_change(size_name, count),
    }
  }
}
