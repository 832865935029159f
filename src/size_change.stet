// A change to how many of a size are wanted, as the operator asks for it.
import ./job { Count }
import ./mishaps { Cycle }

pub data SizeChange { size_name: Text, count: Count }

// One that's given on the command line, for the start of a cycle.
pub data Scheduled { cycle: Cycle, change: SizeChange }

// Why a size's count can't be changed.
pub type Refusal =
  | unreadable
  | signed
  | no_such_size(size_name: Text)
  | too_few(size_name: Text, committed: Int)

// A `size` that can't be read waits its turn too, so that the answers come in order.
pub type Request = change(SizeChange) | refused(Refusal)

// Reads the words that were typed after `size`.
pub fn parse_request(words: [Str]) -> Request {
  if words is [_, typed, ..] and (typed.starts_with("+") or typed.starts_with("-")) {
    return :refused(:signed)
  }

  [size_name, count] = words else return :refused(:unreadable)
  :change(parse_change(size_name, count) else return :refused(:unreadable))
}

fn parse_change(size_name: Str, count: Str) -> SizeChange? {
  SizeChange { size_name, count: try Count.of(try count.parse_digits(10)) }
}

pub Scheduled is Shown {
  fn text(self) -> Text { "{@cycle}:{@change.size_name}:{@change.count}" }
}

pub Scheduled is FromText {
  misfit = "has to be CYCLE:NAME:COUNT, with the cycle from 1 and a count from 0 to 1,000,000,000 that has no sign"

  // A size's name may have colons in it.
  fn read(text: Str) -> Scheduled? {
    (cycle, some(rest)) = text.cut(':') else return none
    (size_name, some(count)) = rest.cut_last(':') else return none
    Scheduled {
      cycle: try Cycle.of(try cycle.to_int()),
      change: try parse_change(size_name, count),
    }
  }
}
