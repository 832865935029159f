test "a mishap reads back as it's written" (fault: Fault, jam: Jam, pause: Pause) {
  expect Fault.read("{fault}") == fault and Jam.read("{jam}") == jam
  expect Pause.read("{pause}") == pause
}

test "cycles and stations count from 1" {
  expect Fault.read("1:1") == Fault { cycle: 1, station: 0 }
  expect Fault.read(each("", "1", "0:1", "1:0", "1:1:1", "1:x", "1:-9223372036854775808")) is none
  expect Jam.read(each("1:1", "1:1:-1", "1:1:5s")) is none
  expect Pause.read(each("1", "0:5", "1:-1")) is none
}

fn random_faults(fault_percent: Percent, seed: Int) -> List<Bool> {
  mishaps = Mishaps { fault_percent, seed }
  List.filled_by(10_000, at => mishaps.is_fault(1 + at / 10, at % 10))
}

test "random faults come at about the given rate, and depend on the seed" {
  expect not random_faults(0, 1).has(true)
  expect 900 <= random_faults(10, 1).count(is_fault => is_fault) <= 1100
  expect random_faults(10, 1) != random_faults(10, 2)
}
