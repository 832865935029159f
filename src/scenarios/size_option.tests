// Changing a count with --size.
import server/scenarios { CommandResult, write_file }
import ../sample_jobs { red_job, three_sizes }
import ./harness { outcome, refusal, run_command, with_carousel }

test "--size raises a size, which is loaded ahead of later ones" with scenarios {
  with_carousel(() => {
    write_file("a.job", red_job("size S 1\nsize M 3"))
    expect run_command("run a.job --size 3:S:2 --watch") == CommandResult {
      stdout: """
        Each shirt needs 1 lap.
        cycle  load    print red  dry     unload
            1  #1*     .          .       .
            2  #2*     #1*        .       .
            3  #3*     #2*        #1*     .
            4  #4*     #3*        #2*     off
            5  #5*     #4*        #3*     off
            6  .       #5*        #4*     off
            7  .       .          #5*     off
            8  .       .          .       off
        Order filled after 8 cycles.

        size   wanted  good  lost  short
        S           2     2     0      0
        M           3     3     0      0
        total       5     5     0      0

        No shirts were lost.

        """,
      stderr: "carousel: size S is now 2\n",
    }

    expect run_command("run a.job --size 3:S:2 --fault 3:1").stdout.contains("#3          S ")
  })
}

test "changes go by cycle and then in the order given, and one after the end does nothing"
    with scenarios {
  with_carousel(() => {
    write_file("a.job", red_job("size S 5\nsize M 2\nsize L 4"))
    sizes = each(
      "--size 2:S:3 --size 2:M:0 --size 4:L:9 --size 4:L:1 --size 50:L:6",
      "--size 9:L:6 --size 4:L:9 --size 2:S:3 --size 4:L:1 --size 2:M:0",
    )

    expect run_command("run a.job --fault 3:2 {sizes}") == CommandResult {
      stdout: """
        Each shirt needs 1 lap.
        Order filled after 8 cycles.

        size   wanted  good  lost  short
        S           3     3     1      0
        M           0     0     0      0
        L           1     1     0      0
        total       4     4     1      0

        lost shirt  size  cycle  station        cause
        #2          S         3  2 (print red)  station fault

        """,
      stderr: """
        carousel: size S is now 3
        carousel: size M is now 0
        carousel: size L is now 9
        carousel: size L is now 1

        """,
    }
  })
}

test "a count below the shirts that are good or on the wheel is refused, and the run goes on"
    with scenarios {
  with_carousel(() => {
    write_file("a.job", red_job("size M 9"))
    expect run_command("run a.job --size 6:M:4") == CommandResult {
      stdout: run_command("run a.job").stdout,
      stderr: "carousel: size unchanged: M can't go below the 5 already good or on the wheel\n",
    }

    expect outcome(red_job("size M 9"), "--size 6:M:5")
      == "Order filled after 8 cycles. total 5 5 0 0"

    // The change comes before the pause that scorches one of the five.
    expect outcome(red_job("size M 9"), "--pause 6:31 --size 6:M:4")
      == "Order filled after 13 cycles. total 9 9 1 0"
  })
}

test "a count that's refused doesn't hold up the cycle's next change" with scenarios {
  with_carousel(() => {
    write_file("a.job", red_job(three_sizes))
    done = run_command("run a.job --speed 100000 --size 3:S:1 --size 3:M:1")
    expect done.exit_code == 0 and done.stderr.contains("size unchanged")
    expect done.stdout == """
      Each shirt needs 1 lap.
      Order filled after 9 cycles.

      size   wanted  good  lost  short
      S           3     3     0      0
      M           1     1     0      0
      L           2     2     0      0
      total       6     6     0      0

      No shirts were lost.

      """
  })
}

test "the ending and the exit code go by the new counts, even after a stop" with scenarios {
  with_carousel(() => {
    (options, exit_code, expected) = each(
      (
        "--size 2:M:1000000000 --stop 6",
        1,
        "Stopped after 8 cycles. total 1000000002 5 0 999999997",
      ),
      ("--stop 5 --size 6:M:3", 1, "Stopped after 7 cycles. total 5 4 0 1"),
      ("--stop 4 --size 5:M:1", 0, "Order filled after 6 cycles. total 3 3 0 0"),
      ("--size 1:S:0 --size 1:M:0", 0, "Order filled after 1 cycle. total 0 0 0 0"),
    )

    expect outcome(red_job("size S 2\nsize M 2"), options) == expected
    expect run_command("run a.job {options}").exit_code == exit_code
  })
}

test "a bad --size is refused before anything runs" with scenarios {
  with_carousel(() => {
    expect run_command("run team.job --size 1:S:1 --size 2:XL:3")
      == refusal("--size 2:XL:3 needs a size that's in the job")
    done = run_command("run team.job --size {each("2:S:1000000001", "2:S:-1", "0:S:1", "S:1")}")
    expect done.exit_code == 2
      and done.stdout.is_empty()
      and done.stderr.contains("CYCLE:NAME:COUNT")
  })
}

test "a --size with a sign is refused, though a job file may have one" with scenarios {
  with_carousel(() => {
    write_file("a.job", red_job("size S 3\nsize M +5\nsize L 2"))
    done = run_command("run a.job --size 2:M:{each("+2", "-0")}")
    expect done.exit_code == 2 and done.stdout.is_empty()
    expect run_command("run a.job").stdout.contains("M           5     5")
  })
}
