test "a scheduled change reads back as it's written" (scheduled: Scheduled) {
  expect Scheduled.read("{scheduled}") == scheduled
}

test "a count is from 0 to a billion, and a name may have colons" {
  count = Count(each(0, 1_000_000_000))
  expect Scheduled.read("1:kids:8:{count}")
    == Scheduled { cycle: 1, change: SizeChange { size_name: "kids:8", count } }
  expect Scheduled.read(each("", "1", "1:2", "1:M", "0:M:1", "1:M:", "1:M:-1", "1:M:1000000001"))
    is none
}

table Key | text: Str {
  zero    | "0"
  seven   | "7"
  plus    | "+"
  minus   | "-"
  point   | "."
  comma   | ","
  bar     | "_"
  x       | "x"
}

type Keys = List<Key> where 1 <= it.size <= 4

test "a count is only ever plain digits, whether it's typed or in a --size" (keys: Keys) {
  count = keys.map(key => key.text).join("")
  is_plain = keys.all(key => key is :zero | :seven)
  expect (parse_request(["M", count]) is :change(_)) == is_plain
  expect (Scheduled.read("1:M:{count}") is not none) == is_plain
}
