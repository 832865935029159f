// A change to how many of a size are wanted, as the operator asks for it.
import ./job { Count }

pub data SizeChange { size_name: Text, count: Count }

// Why a size's count can't be changed.
pub type Refusal =
  | unreadable
  | signed
  | no_such_size(size_name: Text)
  | too_few(size_name: Text, committed: Int)

// A `size` that can't be read waits its turn too, so that the answers come in order.
pub type Request = change(SizeChange) | refused(Refusal)

// Reads the words that were typed after `size`.
pub fn parse_request(words: [Str]) -> Request {
  if words is [_, typed, ..] and (typed.starts_with("+") or typed.starts_with("-")) {
    return :refused(:signed)
  }

  [size_name, count] = words else return :refused(:unreadable)
  :change(parse_change(size_name, count) else return :refused(:unreadable))
}

pub fn parse_change(size_name: Str, count: Str) -> SizeChange? {
  SizeChange { size_name, count: try Count.of(try count.parse_digits(10)) }
}
