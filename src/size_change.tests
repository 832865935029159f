import ./schedule { Scheduled }

table Key | text: Str {
  zero    | "0"
  seven   | "7"
  plus    | "+"
  minus   | "-"
  point   | "."
  comma   | ","
  bar     | "_"
  x       | "x"
}

type Keys = List<Key> where 1 <= it.size <= 4

test "a count is only ever plain digits, whether it's typed or in a --size" (keys: Keys) {
  count = keys.map(key => key.text).join("")
  is_plain = keys.all(key => key is :zero | :seven)
  expect (parse_request(["M", count]) is :change(_)) == is_plain
  expect (Scheduled.read("1:M:{count}") is not none) == is_plain
}
