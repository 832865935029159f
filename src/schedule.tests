import ./job { Count }

test "a pause reads back as it's written" (pause: Pause) { expect Pause.read("{pause}") == pause }

test "a pause needs a cycle from 1, and seconds from 0" {
  expect Pause.read(each("1", "0:5", "1:-1")) is none
}

test "a scheduled change reads back as it's written" (scheduled: Scheduled) {
  expect Scheduled.read("{scheduled}") == scheduled
}

test "a count is from 0 to a billion, and a name may have colons" {
  count = Count(each(0, 1_000_000_000))
  expect Scheduled.read("1:kids:8:{count}")
    == Scheduled { cycle: 1, change: SizeChange { size_name: "kids:8", count } }
  expect Scheduled.read(each("", "1", "1:2", "1:M", "0:M:1", "1:M:", "1:M:-1", "1:M:1000000001"))
    is none
}
