import ./job_file
import ./sample_jobs { one_lap_job }
import ./wheel { run_cycle }

const size_names: List<Text> = ["S", "M", "L"]

// Runs a cycle for each item, with a fault at the station that it names, and then halts.
fn wheel_after(faulty_stations: [u8]) -> Wheel {
  var wheel = Wheel.new(job_file.parse(one_lap_job("size S 2\nsize M 3\nsize L 9")))
  for faulty in faulty_stations { _ = run_cycle(edit wheel, faulty_station: Int(faulty % 8)) }
  wheel.abandon()
  wheel
}

// Returns the words of each line that starts with the prefix.
fn rows_starting(text: Str, prefix: Str) -> List<List<Text>> {
  text.lines()
    .filter(line => line.starts_with(prefix))
    .map(line => line.words().map(word => "{word}"))
}

fn expect_reads_back(wheel: Wheel) {
  text = summary(wheel, :halted(:by_operator))
  listed = rows_starting(text, "#")
  expect listed.size == wheel.losses.size
  for at, loss in wheel.losses {
    expected: List<Text> = [
      "#{loss.shirt}",
      size_names[loss.line],
      "{loss.cycle}",
      "{loss.station + 1}",
    ]
    expect listed[at][..4] == expected
  }

  // Each size's losses are those in the list below it, and the total covers every shirt loaded.
  for line, name in size_names {
    wanted = wheel.job.order[line].wanted
    good = wheel.good[line]
    lost = listed.count(row => row[1] == name)
    expect rows_starting(text, "{name} ")
      == [[name, "{wanted}", "{good}", "{lost}", "{wanted - good}"]]
  }

  good = wheel.loaded - listed.size
  expect rows_starting(text, "total") == [["total", "14", "{good}", "{listed.size}", "{14 - good}"]]
}

test "the report reads back as the wheel's account" (faulty_stations: List<u8>) {
  expect_reads_back(wheel_after(faulty_stations))
}

test "a long run lists every loss, in every size" {
  // The loader spoils every other shirt at first, and then all of them.
  wheel =
    wheel_after(List.filled_by(200, cycle => if cycle < 15 and cycle % 2 == 1 { 7 } else { 0 }))
  expect wheel.losses.size > 100 and Set.of(wheel.losses.map(loss => loss.line)).size == 3
  expect_reads_back(wheel)
}

test "the report goes by the new counts, and a size that's set to 0 keeps its row" {
  var wheel = wheel_after([7, 7, 7, 7, 7])
  expect wheel.set_wanted(0, 7) and wheel.set_wanted(1, 0)
  expect size_table(wheel) == """
    size   wanted  good  lost  short
    S           7     1     1      6
    M           0     0     3      0
    L           9     0     0      9
    total      16     1     4     15

    """
}

test "a halt by the machine says what failed" {
  wheel = wheel_after([7, 7])
  expect summary(wheel, :halted(:silent_station(2)))
    .starts_with("Halted by no answer from station 3 (dry) after 3 cycles.\n")
  expect summary(wheel, :halted(:wheel_failed))
    .starts_with("Halted by a failure of the wheel after 3 cycles.\n")
}

test "a shirt whose station didn't answer isn't blamed on a fault" {
  var wheel = wheel_after([])
  wheel.record(0, :load(0), :no_answer)
  expect summary(wheel, :halted(:silent_station(0)))
    .ends_with("1 (load)  no answer from the station")
}
