// Reads a job from the text of a job file. README.md describes the format.
import ./job { CoolingStops, Ink, Job, Limits, OrderLine, Quantity, Seconds, Station, Wiping }

pub data BadLine { number: Int, mistake: Mistake }

pub table Mistake   | message: Str {
  unknown_line      | "expected a line that starts with station, ink, size, limit or wipe"
  bad_station       | "a station is one of load, print COLOR, dry, cool, empty and unload"
  bad_ink           | "expected `ink COLOR cool STOPS`, with 0 to 100 stops, or `ink COLOR wet`"
  bad_size          | "expected `size NAME COUNT`, with a count from 1 to 1,000,000,000"
  bad_limit         | "expected `limit KIND SECONDS`, where the kind is wet, warm, heat or jam"
  bad_wipe          | "expected `wipe every SHIRTS for SECONDS`, with 1 to 1,000,000,000 shirts"
  repeated_size     | "this size is already in the order"
  control_character | "the line has a control character in it"
}

pub BadLine is Shown {
  fn text(self) -> Text { "line {@number}: {@mistake.message}" }
}

// The lines that have been read so far.
type Draft {
  stations: List<Station> = [],
  inks: List<Ink> = [],
  order: List<OrderLine> = [],
  limits: Limits = Limits {},
  wiping: Wiping? = none,
}

pub fn parse(text: Str) -> Job {
  var draft = Draft {}
  for index, line in text.trim_prefix("\u{feff}").lines() {
    (content, _comment) = line.cut('#')
    draft.add(content.words().list()) catch mistake { fail BadLine { number: index + 1, mistake } }
  }

  Job.new(draft.stations, draft.inks, draft.order, draft.limits, draft.wiping)
}

fn Draft.add(edit self, words: [Str]) {
  // Colors and sizes are printed as they're written.
  if words.any(word => word.char_list().any(char => char.is_unsafe_to_print())) {
    fail Mistake.control_character
  }

  match words {
    [] => {}
    ["station", ..] => @stations.push(parse_station(words[1..]) else fail Mistake.bad_station)
    ["ink", ..] => @inks.push(parse_ink(words[1..]) else fail Mistake.bad_ink)
    ["size", ..] => {
      line = parse_size(words[1..]) else fail Mistake.bad_size
      if @order.any(other => other.size_name == line.size_name) { fail Mistake.repeated_size }
      @order.push(line)
    }
    ["limit", "wet", seconds] => @limits.wet = parse_limit(seconds)
    ["limit", "warm", seconds] => @limits.warm = parse_limit(seconds)
    ["limit", "heat", seconds] => @limits.heat = parse_limit(seconds)
    ["limit", "jam", seconds] => @limits.jam = parse_limit(seconds)
    ["limit", ..] => fail Mistake.bad_limit
    ["wipe", ..] => @wiping = parse_wiping(words[1..]) else fail Mistake.bad_wipe
    else => fail Mistake.unknown_line
  }
}

fn parse_station(words: [Str]) -> Station? {
  match words {
    ["load"] => :load
    ["print", color] => :work(:print(color))
    ["dry"] => :work(:dry)
    ["cool"] => :work(:cool)
    ["empty"] => :empty
    ["unload"] => :unload
    else => none
  }
}

fn parse_ink(words: [Str]) -> Ink? {
  match words {
    [color, "wet"] => Ink { color, finish: :wet }
    [color, "cool", stops] => Ink { color, finish: :dried(try CoolingStops.of(try stops.to_int())) }
    else => none
  }
}

fn parse_limit(word: Str) -> Seconds {
  Seconds.of(word.to_int() else fail Mistake.bad_limit) else fail Mistake.bad_limit
}

fn parse_size(words: [Str]) -> OrderLine? {
  [size_name, count] = words else return none
  OrderLine { size_name, wanted: try Quantity.of(try count.to_int()) }
}

fn parse_wiping(words: [Str]) -> Wiping? {
  ["every", shirts, "for", seconds] = words else return none
  Wiping {
    shirts: try Quantity.of(try shirts.to_int()),
    seconds: try Seconds.of(try seconds.to_int()),
  }
}
