// Changing a count by typing size.
import sim
import server/scenarios { CommandResult, wait, write_file }
import ../sample_jobs { ShirtSize, one_lap_job, red_job, three_sizes }
import ./drawn { Gap, Moments, Word }
import ./harness { paused, pausing, run_command, start_command, start_long_order, with_carousel }

const bad_count = "expected `size NAME COUNT`, with a count from 0 to 1,000,000,000"
const signed_count = "the count is the number wanted in all, so it can't have a sign"

test "each typed size is answered in turn, and the run goes on" with scenarios {
  with_carousel(() => {
    write_file("a.job", red_job("size S 12\nsize M 1"))
    expect run_command("run a.job", input: "size M 3\nsize XL 2\nsize S many\n") == CommandResult {
      stdout: """
        Each shirt needs 1 lap.
        Order filled after 18 cycles.

        size   wanted  good  lost  short
        S          12    12     0      0
        M           3     3     0      0
        total      15    15     0      0

        No shirts were lost.

        """,
      stderr: """
        carousel: size M is now 3
        carousel: size unchanged: the job has no size XL
        carousel: size unchanged: {bad_count}

        """,
    }
  })
}

test "a typed size that can't be made gets one line, and changes nothing" with scenarios {
  with_carousel(() => {
    (line, reason) = each(
      ("size", bad_count),
      ("size M", bad_count),
      ("size M 3 4", bad_count),
      ("size M -1", signed_count),
      ("size M + 2", signed_count),
      ("size M +{"9".repeat(500)}", signed_count),
      ("size M 1000000001", bad_count),
      ("size M {"9".repeat(500)}", bad_count),
      ("size m 3", "the job has no size m"),
      ("size \u{1b}[31m 3", `the job has no size \x1b[31m`),
    )

    expect run_command("run team.job", input: "{line}\n") == CommandResult {
      stdout: run_command("run team.job").stdout,
      stderr: "carousel: size unchanged: {reason}\n",
    }
  })
}

test "a count with a sign doesn't cut the order" with scenarios {
  with_carousel(() => {
    write_file("a.job", red_job(three_sizes))
    expect run_command("run a.job", input: "size M +2\nsize L -0\n") == CommandResult {
      stdout: """
        Each shirt needs 1 lap.
        Order filled after 13 cycles.

        size   wanted  good  lost  short
        S           3     3     0      0
        M           5     5     0      0
        L           2     2     0      0
        total      10    10     0      0

        No shirts were lost.

        """,
      stderr: "carousel: size unchanged: {signed_count}\n".repeat(2),
    }
  })
}

test "a typed count that's below the shirts on the wheel changes nothing" with scenarios {
  with_carousel(() => {
    sim.set_max_delay(0ms)
    process = start_command("run team.job")
    wait(20ms)  // The first S is being loaded.
    process.type_text("size S 0\n")
    expect process.wait_for_exit(1m) == 0 and process.stdout() == run_command("run team.job").stdout
    expect process.stderr()
      == "carousel: size unchanged: S can't go below the 1 already good or on the wheel\n"
  })
}

test "any size that a job can name can be changed" with scenarios {
  with_carousel(() => {
    name = each("kids:8", "größe", "pause", "X".repeat(5000))
    if name.size > 500 { sim.set_max_delay(0ms) }  // A delay for each byte would outlast the run.
    write_file("a.job", red_job("size S 2\nsize {name} 1"))
    done = run_command("run a.job --size 1:{name}:3", input: " size\t{name}  2 \r\n")
    expect done.stderr == "carousel: size {name} is now 2\ncarousel: size {name} is now 3\n"
    expect done.exit_code == 0 and done.stdout.contains("Order filled after 8 cycles.")
  })
}

test "a size that's typed in a stroke is made before the next, and before its --size"
    with scenarios {
  with_carousel(() => {
    sim.set_max_delay(0ms)
    write_file("long.job", one_lap_job("size M 9"))
    process = start_command("run long.job --speed 1 --size 4:M:3")
    wait(12s)
    process.type_text("size M 20\n")
    expect process.wait_for_exit(1m) == 0 and process.stdout().contains("total       3     3     0")
    expect process.stderr() == "carousel: size M is now 20\ncarousel: size M is now 3\n"
  })
}

test "a size is answered within a second of a pause, which it doesn't lift" with scenarios {
  with_carousel(() => {
    process = start_long_order()
    process.type_text("pause\n")
    wait(5500ms)
    process.type_text("size M 3\n")
    wait(1s)
    expect process.stderr() == "{pausing}{paused}carousel: size M is now 3\n"
    expect process.wait_for_exit(10m) is none

    // The long pause has spoiled two of the three, and they're replaced.
    process.type_text("resume\n")
    expect process.wait_for_exit(2m) == 0 and process.stdout().contains("total       3     3     2")
  })
}

test "a size that's typed while the press stands is made, even if halt comes next" with scenarios {
  with_carousel(() => {
    sim.set_max_delay(0ms)
    process = start_command("run team.job --speed 1 --pause 1:500")
    wait(2500ms)
    process.type_text("size M 7\nhalt\n")
    expect process.wait_for_exit(1s) == 3
    expect process.stdout().contains("M           7     0     0      7")
    expect process.stderr().contains("carousel: size M is now 7\n")
  })
}

test "a size that's typed in the last stroke, or after halt, has no effect" with scenarios {
  with_carousel(() => {
    sim.set_max_delay(0ms)
    write_file("small.job", one_lap_job("size M 3"))
    (after, typed) = each(
      (38s, "size M 9\n"),
      (12s, "size M 9\nhalt\n"),
      (4500ms, "halt\nsize M 9\n"),  // in a turn
    )

    process = start_command("run small.job --speed 1")
    wait(after)
    process.type_text(typed)
    expect process.wait_for_exit(1m) == if typed.contains("halt") { 3 } else { 0 }
    expect process.stdout().contains("total       3 ") and not process.stderr().contains("size")
  })
}

// Each call from a customer comes after a gap, and the press may be paused while it's typed in.
type Calls = List<(Gap, ShirtSize, Moments, Bool)> where it.size <= 8

test "whatever is typed, the report wants the last count that was confirmed" (
  calls: Calls,
  last_word: Word,
) with scenarios {
  with_carousel(() => {
    sim.set_max_delay(0ms)
    write_file("a.job", one_lap_job("size small 3\nsize large 5\nlimit wet 9999\nlimit heat 9999"))
    process = start_command("run a.job --speed 1")
    for (gap, size, count, is_paused) in calls {
      if process.wait_for_exit(1s * Int(gap) + 1ms) is not none { break }
      process.type_text(
        "{if is_paused { "pause" } else { "resume" }}\nsize {size.name} {count / 2}\n"
      )
    }

    if process.exit_code() is none { process.type_text("{last_word.name}\nresume\n") }
    exit_code = process.wait_for_exit(10m)
    var is_filled = true
    for (name, in_job) in [("small", 3), ("large", 5)] {
      confirmed = process.stderr().lines().filter_map(line => {
        (try line.strip_prefix("carousel: size {name} is now ")).to_int()
      })

      row = process.stdout().lines().filter(line => line.starts_with(name))[0]
      [wanted, good, _lost, short] =
        row.words().filter_map(word => word.to_int()) else panic("a row has four numbers")
      expect wanted == (confirmed.last() else in_job) and short == wanted - good and short >= 0
      if short > 0 { is_filled = false }
    }

    if exit_code == 3 {
      expect last_word is :halt
    } else {
      expect exit_code == if is_filled { 0 } else { 1 }
      expect (is_filled or last_word is :stop) and process.stdout().contains("No shirts were lost.")
    }
  })
}
