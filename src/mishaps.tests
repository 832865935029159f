test "a mishap reads back as it's written" (fault: Fault, jam: Jam) {
  expect Fault.read("{fault}") == fault and Jam.read("{jam}") == jam
}

test "cycles and stations count from 1" {
  expect Fault.read("1:1") == Fault { cycle: 1, station: 0 }
  expect Fault.read(each("", "1", "0:1", "1:0", "1:1:1", "1:x", "1:-9223372036854775808")) is none
  expect Jam.read(each("1:1", "1:1:-1", "1:1:5s")) is none
}

fn random_faults(fault_percent: Percent, seed: Int) -> List<Bool> {
  mishaps = Mishaps { fault_percent, seed }
  List.filled_by(10_000, at => mishaps.is_fault(1 + at / 10, at % 10))
}

test "random faults come at about the given rate, and depend on the seed" {
  expect not random_faults(0, 1).has(true)
  expect 900 <= random_faults(10, 1).count(is_fault => is_fault) <= 1100
  expect random_faults(10, 1) != random_faults(10, 2)
}

test "the stations in a cycle don't all fail together" {
  faults = random_faults(50, 1)
  expect faults.chunks(10).filter(cycle => cycle.has(true) and cycle.has(false)).size > 900
}

test "a jam is only at its own station, in its own cycle, for its own time" {
  mishaps = Mishaps { jams: [Jam { cycle: 2, station: 1, seconds: 2 }] }
  (cycle, station, seconds) = (each(1..4), each(0..3), each(0..4))
  expect mishaps.is_jammed(cycle, station, seconds) == (cycle == 2 and station == 1 and seconds < 2)
}
