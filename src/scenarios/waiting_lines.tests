// Lines that are already waiting when a cycle begins.
import sim
import server/scenarios { wait, write_file }
import ../sample_jobs { ShirtSize, one_lap_job, red_job, three_sizes, wet_on_wet }
import ./drawn { Gap }
import ./harness { run_command, start_command, with_carousel }

test "four sizes that are waiting are all made before anything is loaded" with scenarios {
  with_carousel(() => {
    write_file("a.job", wet_on_wet)
    done =
      run_command("run a.job --speed 100000", input: "size XL 30\nsize L 60\nsize M 60\nsize S 0\n")
    expect done.exit_code == 0 and done.stderr.contains("size S is now 0")
    expect done.stdout == """
      Each shirt needs 1 lap.
      Order filled after 194 cycles and 3 wipes.

      size   wanted  good  lost  short
      S           0     0     0      0
      M          60    60     0      0
      L          60    60     0      0
      XL         30    30     0      0
      total     150   150     0      0

      No shirts were lost.

      """
  })
}

test "a halt that's waiting behind three sizes loses no shirt" with scenarios {
  with_carousel(() => {
    write_file("a.job", wet_on_wet)
    done = run_command("run a.job", input: "size XL 30\nsize L 60\nsize M 60\nhalt\n")
    expect done.exit_code == 3 and done.stderr.contains("halting")
    expect done.stdout == """
      Each shirt needs 1 lap.
      Halted by the operator after 1 cycle.

      size   wanted  good  lost  short
      S          24     0     0     24
      M          60     0     0     60
      L          60     0     0     60
      XL         30     0     0     30
      total     174     0     0    174

      No shirts were lost.

      """
  })
}

test "a size that's waiting ahead of a halt is made, even with a --pause due" with scenarios {
  with_carousel(() => {
    done = run_command("run team.job --pause 1:500", input: "size M 7\nhalt\n")
    expect done.exit_code == 3 and done.stdout.contains("M           7     0     0      7")
    expect done.stderr.contains("carousel: size M is now 7\n")
  })
}

test "a stop that's waiting behind 300 sizes loads nothing" with scenarios {
  with_carousel(() => {
    write_file("a.job", red_job(three_sizes))
    sizes = List.filled_by(300, at => "size M {at + 1}\n").join("")
    done = run_command("run a.job --speed 100000", input: "{sizes}stop\n")
    expect done.exit_code == 1 and done.stderr.contains("size M is now 300")
    expect done.stdout == """
      Each shirt needs 1 lap.
      Stopped after 1 cycle.

      size   wanted  good  lost  short
      S           3     0     0      3
      M         300     0     0    300
      L           2     0     0      2
      total     305     0     0    305

      No shirts were lost.

      """
  })
}

test "the lines that are waiting come ahead of the cycle's --size" with scenarios {
  with_carousel(() => {
    write_file("a.job", red_job(three_sizes))
    input = "size L 1\nhello\n\nsize XL 2\nsize M 9\nsize S 0\n"
    done = run_command("run a.job --speed 100000 --size 1:M:1", input.bytes)
    expect done.exit_code == 0 and done.stderr.contains("size M is now 9")
    expect done.stdout == """
      Each shirt needs 1 lap.
      Order filled after 5 cycles.

      size   wanted  good  lost  short
      S           0     0     0      0
      M           1     1     0      0
      L           1     1     0      0
      total       2     2     0      0

      No shirts were lost.

      """
  })
}

test "lines beyond the limit let the press run, and are each heard once, in order" with scenarios {
  with_carousel(() => {
    sim.set_max_delay(0ms)
    input = List.filled_by(7000, at => "size M {at}\n").join("")
    done = run_command("run team.job", input: "{input}stop\n")
    expect done.exit_code == 1
    expect done.stderr.lines()
        .filter_map(line => line.strip_prefix("carousel: size M is now ")?.to_int())
      == List.filled_by(7000, at => Int(at))
    expect not done.stdout.contains("Stopped after 1 cycle.")
  })
}

type Changes = List<(ShirtSize, Gap)> where it.size <= 6

test "whatever is waiting as a cycle begins does just what that cycle's options would" (
  changes: Changes,
  is_stopped: Bool,
) with scenarios {
  with_carousel(() => {
    sim.set_max_delay(0ms)
    write_file("a.job", one_lap_job("size small 2\nsize large 4"))
    (cycle, turn_before) = each((1, none), (2, some(4500ms)), (4, some(16500ms)))
    run = "run a.job --speed 1"
    last = "--size {cycle}:large:5"
    var input = " \n".repeat(each(0, 993)), options = ""
    for (size, count) in changes {
      input.add("size {size.name} {count}\n")
      options.add(" --size {cycle}:{size.name}:{count}")
    }

    if is_stopped {
      input.add("stop\n")
      options.add(" --stop {cycle}")
    }

    process = start_command("{run} {last}", if cycle == 1 { input.bytes } else { none })
    if turn_before is some(time) {
      wait(time)
      process.signal(:stop)
      process.type_text(input)
      wait(1s)
      process.signal(:cont)
    }

    expected = run_command("{run}{options} {last}")
    expect process.wait_for_exit(1h) == expected.exit_code and process.stdout() == expected.stdout
    expect process.stderr().lines().filter(line => not line.contains("stopping"))
      == expected.stderr.lines()
  })
}
