import ./job { Step, Unworkable }
import ./sample_jobs { five_stations, one_lap_job }

test "a job is read past comments, blank lines, CR LF and a byte-order mark" {
  parsed = parse(
    "\u{feff}{five_stations}\n# twice\r\nink red cool 2 # thick\r\n\tink red cool 0\nsize M 7"
  )
  expect parsed.stations == [:load, :work(:print("red")), :work(:dry), :work(:cool), :unload]
  expect parsed.recipe == [:print("red"), :dry, :cool, :cool, :print("red"), :dry]
  expect parsed.order == [OrderLine { size_name: "M", wanted: 7 }]
}

test "wet inks share the drying and the cooling of the next ink that's dried" {
  red = Step.print("red")
  inks = "ink red cool 0\nink red wet\nink red wet\nink red cool 1\n"
  expect parse("{five_stations}{inks}size M 1").recipe == [red, :dry, red, red, red, :dry, :cool]
}

fn mistake_in(line: Str) -> Mistake? {
  _ = parse(one_lap_job("size M 1\n{line}")) catch BadLine(bad) {
    expect bad.number == 8
    return bad.mistake
  }

  none
}

test mistake_in {
  "size L 1000000000"           => none
  "ink red cool 100"            => none
  "color red"                   => :unknown_line
  "station print"               => :bad_station
  "station dry twice"           => :bad_station
  "ink red"                     => :bad_ink
  "ink wet"                     => :bad_ink
  "ink red wet 1"               => :bad_ink
  "ink red cool -1"             => :bad_ink
  "ink red cool 101"            => :bad_ink
  "size L 0"                    => :bad_size
  "size L 1000000001"           => :bad_size
  "size L many"                 => :bad_size
  "limit jam 0"                 => none
  "limit jam -1"                => :bad_limit
  "limit wet soon"              => :bad_limit
  "limit warm 0"                => none
  "limit warm -1"               => :bad_limit
  "limit fun 5"                 => :bad_limit
  "wipe every 1 for 0"          => none
  "wipe every 1000000000 for 9" => none
  "wipe every 1000000001 for 9" => :bad_wipe
  "wipe every 0 for 9"          => :bad_wipe
  "wipe every 1 for -1"         => :bad_wipe
  "wipe every 1 for 9s"         => :bad_wipe
  "wipe every 1 for 9 seconds"  => :bad_wipe
  "wipe each 1 for 9"           => :bad_wipe
  "wipe every 1"                => :bad_wipe
  "wipe"                        => :bad_wipe
  "size M 2"                    => :repeated_size
  "size \u{1b}[2J 1"            => :control_character
}

test "a job that the press can't do is refused" {
  order = "ink red cool 1\nsize M 1\n"
  expect parse("") fails Unworkable.bad_ends
  expect parse("station empty\n{five_stations}{order}") fails Unworkable.bad_ends
  expect parse("{five_stations}station empty\n{order}") fails Unworkable.bad_ends
  expect parse("{five_stations}{five_stations}{order}") fails Unworkable.bad_ends
  expect parse("{five_stations}size M 1") fails Unworkable.no_inks
  expect parse("{five_stations}{order}ink red wet") fails Unworkable.ends_wet
  expect parse("{five_stations}ink blue wet\n{order}") fails Unworkable.no_station(:print("blue"))
  expect parse("{five_stations}ink red cool 1") fails Unworkable.no_sizes
  expect parse("{five_stations}{order}ink blue cool 1") fails Unworkable.no_station(:print("blue"))
  expect parse(five_stations.replace("dry", "empty") + order) fails Unworkable.no_station(:dry)
  expect parse(five_stations.replace("cool", "empty") + order) fails Unworkable.no_station(:cool)
}

test "inks that need no cooling need no cooling station" {
  expect parse(five_stations.replace("cool", "empty") + "ink red cool 0\nsize M 1") succeeds
}

test "limits have defaults, and the last line for each one counts" {
  job = one_lap_job("size M 1\n")
  expect parse(job).limits == Limits { wet: 120, warm: 5, heat: 30, jam: 300 }
  expect parse("{job}limit wet 9\nlimit wet 1\nlimit heat 2\nlimit jam 3").limits
    == Limits { wet: 1, heat: 2, jam: 3 }
  expect parse("{job}limit warm 9\nlimit warm 4").limits == Limits { warm: 4 }
}

test "the last wipe line counts, and only in a job with wet ink" {
  job = "ink red cool 1\nsize M 1\n"
  wipes = "wipe every 9 for 8\nwipe every 2 for 30\n"
  expect parse("{five_stations}{wipes}ink red wet\n{job}").wiping
    == Wiping { shirts: 2, seconds: 30 }
  expect parse("{five_stations}ink red wet\n{job}").wiping is none
  expect parse("{five_stations}{wipes}{job}").wiping is none
}
