// How long cycles, pauses and jams take.
import sim
import server/scenarios { CommandResult, wait, write_file }
import ../sample_jobs { one_lap_job, team_shirts }
import ./drawn { Moments }
import ./harness { run_command, start_command, start_long_order, with_carousel }

test "a cycle takes as long as its slowest station, and not all of them together" with scenarios {
  with_carousel(() => {
    sim.set_max_delay(0ms)
    write_file("small.job", one_lap_job("size M 3"))
    started = Clock.monotonic()
    expect run_command("run small.job --speed 1").exit_code == 0

    // The cycles take 4, 4, 6, 6, 6, 5 and 2 s, and there are six turns of 1 s between them.
    expect (Clock.monotonic() - started).seconds() == 39

    // By default, it's 100 times as fast.
    process = start_command("run small.job")
    expect process.wait_for_exit(380ms) is none and process.wait_for_exit(40ms) == 0
  })
}

test "a pause doesn't run at more than 1,000 times real time" with scenarios {
  with_carousel(() => {
    sim.set_max_delay(0ms)
    process = start_command("run team.job --speed 1000000 --pause 1:2000")
    expect process.wait_for_exit(1900ms) is none and process.wait_for_exit(1s) == 0
  })
}

test "suspending the program doesn't make its stations look silent" with scenarios {
  with_carousel(() => {
    process = start_long_order()
    wait(1s * each(0..8))
    process.signal(:stop)
    wait(5m)
    process.signal(:cont)
    expect process.wait_for_exit(10m) == 0 and process.stdout().contains("No shirts were lost.")
  })
}

fn timed_run(arguments: Str) -> (CommandResult, Duration) {
  started = Clock.monotonic()
  done = run_command(arguments)
  (done, Clock.monotonic() - started)
}

// How long a run of one shirt takes at real speed, beyond the 24 s that it takes with no mishaps.
fn delay_from(options: Str) -> Duration {
  sim.set_max_delay(0ms)
  write_file("one.job", one_lap_job("size M 1\nlimit heat 99"))
  (done, time) = timed_run("run one.job --speed 1 {options}")
  expect done.exit_code == 0
  time - 24s
}

test "each pause and jam holds the press for as long as it says" with scenarios {
  with_carousel(() => {
    (options, seconds) = each(
      ("--jam 2:5:7", 7),
      ("--jam 2:1:7 --jam 2:4:9", 9),
      ("--jam 2:1:7 --jam 3:1:9", 16),
      ("--pause 2:7 --pause 3:9", 16),
      ("--pause 2:7 --pause 2:9", 9),
      ("--pause 2:7 --jam 2:1:9", 16),
    )

    expect delay_from(options).seconds() == seconds
  })
}

// No station fires in most of this job's 24 cycles, such as the seventh.
fn one_team_shirt(limits: Str) -> Text {
  "{team_shirts.utf8_lossy().cut_text("size S").0}size M 1\n{limits}"
}

test "a jam is timed afresh in a cycle in which no station fires" with scenarios {
  with_carousel(() => {
    write_file("one.job", one_team_shirt("limit jam 8"))
    expect run_command("run one.job --jam 6:1:8 --jam 7:2:9").stdout
      .contains("Halted by a jam at station 2 (print white) after 7 cycles.")
  })
}

test "a pause doesn't use up a jam, even in a cycle in which no station fires" with scenarios {
  with_carousel(() => {
    write_file("one.job", one_team_shirt("limit jam 8"))
    expect run_command("run one.job --pause 7:5 --jam 7:2:9").stdout
      .contains("Halted by a jam at station 2 (print white) after 7 cycles.")
  })
}

// A pause and a jam in one cycle. Either may last no time at all.
data Holdup { cycle: TurningCycle, station: StationNumber, pause: Moments, jam: Moments }
type TurningCycle = Int where 1 <= it <= 23
type StationNumber = Int where 1 <= it <= 8
type Holdups = List<Holdup> where it.size <= 4

test "any cycle is held for its longest pause, then its longest jam" (holdups: Holdups)
    with scenarios {
  with_carousel(() => {
    sim.set_max_delay(0ms)
    write_file("one.job", one_team_shirt("limit jam 15\nlimit wet 9999\nlimit heat 9999"))
    options = holdups.map(held => {
      " --pause {held.cycle}:{held.pause} --jam {held.cycle}:{held.station}:{held.jam}"
    })

    (done, time) = timed_run("run one.job --speed 1{options.join("")}")
    if holdups.filter(held => held.jam > 15).min_by(held => held.cycle) is some(fatal) {
      expect done.exit_code == 3 and done.stdout.contains("after {fatal.cycle.with_noun("cycle")}.")
      return
    }

    var (unheld, expected) = timed_run("run one.job --speed 1")
    for cycle in 1..=23 {
      now = holdups.filter(held => held.cycle == cycle)
      expected += 1s * Int(now.map(held => held.pause).max() else 0)
      expected += 1s * Int(now.map(held => held.jam).max() else 0)
    }

    expect done == unheld and time.seconds() == expected.seconds()
  })
}
