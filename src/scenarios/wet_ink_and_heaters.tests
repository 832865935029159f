// What standing does to a shirt that's wet or under a heater, and what a wet shirt rides past.
import server/scenarios { CommandResult, write_file }
import ../sample_jobs { one_lap_job, station_lines, three_inks, three_screen_job, two_heater_job }
import ./harness { outcome, run_command, with_carousel }

test "a long pause spoils the wet and the heated shirts, which are replaced" with scenarios {
  with_carousel(() => {
    expect run_command("run team.job --pause 7:30").stdout.contains("No shirts were lost.")
    expect run_command("run team.job --pause 7:121") == CommandResult {
      stdout: """
        Each shirt needs 3 laps.
        Order filled after 54 cycles.

        size   wanted  good  lost  short
        S           3     3     2      0
        M           5     5     1      0
        L           4     4     0      0
        total      12    12     3      0

        lost shirt  size  cycle  station          cause
        #5          M         7  3 (dry)          scorched under the heater
        #2          S         7  6 (print black)  wet ink skinned over
        #1          S         7  7 (empty)        wet ink skinned over

        """,
    }
  })
}

test "the last heat limit counts, pauses overlap, and a loss in a stop isn't replaced"
    with scenarios {
  with_carousel(() => {
    write_file("a.job", "limit heat 2\n" + one_lap_job("size M 4\nlimit heat 9"))
    done = run_command("run a.job --speed 100000 --pause 3:6 --pause 3:9 --pause 5:10 --stop 5")
    expect done == CommandResult {
      exit_code: 1,
      stdout: """
        Each shirt needs 1 lap.
        Stopped after 8 cycles.

        size   wanted  good  lost  short
        M           4     3     1      1
        total       4     3     1      1

        lost shirt  size  cycle  station  cause
        #3          M         5  3 (dry)  scorched under the heater

        """,
    }
  })
}

test "a reheated shirt is still scorched at the heat limit" with scenarios {
  with_carousel(() => {
    expect outcome(two_heater_job("size M 1"), "--pause 5:31")
      == "Order filled after 12 cycles. total 1 1 1 0"
    expect run_command("run a.job --pause 5:31").stdout
      .ends_with("#1          M         5  5 (dry)  scorched under the heater\n")
  })
}

test "a cooled shirt that stands under a heater is cooled again before its next color"
    with scenarios {
  with_carousel(() => {
    write_file("a.job", two_heater_job("size M 1"))
    expect run_command("run a.job --pause 5:30 --watch") == CommandResult {
      stdout: """
        Each shirt needs 1 lap.
        cycle  load    print white  dry     cool    dry     print red  dry     unload
            1  #1*     .            .       .       .       .          .       .
            2  .       #1*          .       .       .       .          .       .
            3  .       .            #1*     .       .       .          .       .
            4  .       .            .       #1*     .       .          .       .
            5  .       .            .       .       #1      .          .       .
            6  .       .            .       .       .       #1         .       .
            7  .       .            .       .       .       .          #1      .
            8  .       .            .       .       .       .          .       #1
            9  #1      .            .       .       .       .          .       .
           10  .       #1           .       .       .       .          .       .
           11  .       .            #1      .       .       .          .       .
           12  .       .            .       #1*     .       .          .       .
           13  .       .            .       .       #1      .          .       .
           14  .       .            .       .       .       #1*        .       .
           15  .       .            .       .       .       .          #1*     .
           16  .       .            .       .       .       .          .       off
        Order filled after 16 cycles.

        size   wanted  good  lost  short
        M           1     1     0      0
        total       1     1     0      0

        No shirts were lost.

        """,
    }
  })
}

test "only standing under a heater for longer than the warm limit costs a lap" with scenarios {
  with_carousel(() => {
    (options, cycles) = each(
      ("--pause 5:5", 8),
      ("--pause 5:6", 16),
      ("--jam 5:2:6", 16),
      ("--pause 4:30 --pause 6:30", 8),              // It only rides past the heater.
      ("--pause 3:30 --jam 7:1:30", 8),              // Neither layer has had any cooling.
      ("--pause 5:6 --pause 7:6 --pause 11:6", 16),  // It has none left to lose.
      ("--pause 5:6 --pause 13:6 --pause 21:6", 32),
    )

    expect outcome(two_heater_job("size M 1"), options)
      == "Order filled after {cycles} cycles. total 1 1 0 0"
  })
}

test "a pause and a jam add up to reheat a shirt, and a stop still finishes it" with scenarios {
  with_carousel(() => {
    expect outcome(two_heater_job("size M 5"), "--jam 5:2:3 --pause 5:3 --stop 4")
      == "Stopped after 16 cycles. total 5 3 0 2"
  })
}

// Takes the rows of --watch for an order of one shirt, and returns that shirt's cell from each.
fn lone_shirt_cells(rows: [Str]) -> Text {
  rows.map(row => row[5..].replace(".", "").replace(" ", "")).join(" ")
}

test "a shirt that's partly cooled starts again at the next coolers" with scenarios {
  with_carousel(() => {
    press = station_lines("print white, dry, cool, dry, cool, cool, print red, dry")
    write_file("a.job", "{press}ink white cool 2\nink red cool 0\nsize M 1")
    lines = run_command("run a.job --pause 5:6 --watch").stdout.lines()
    expect lone_shirt_cells(lines[2..12]) == "#1* #1* #1* #1* #1 #1* #1* #1* #1* off"
    expect lines[12] == "Order filled after 10 cycles."
  })
}

test "a shirt that's reheated after its last color is cooled before it comes off" with scenarios {
  with_carousel(() => {
    job = "{station_lines("print red, dry, cool, dry")}ink red cool 1\nsize L 1\nlimit warm 0"
    expect outcome(job, "") == "Order filled after 6 cycles. total 1 1 0 0"
    expect outcome(job, "--jam 5:1:1") == "Order filled after 12 cycles. total 1 1 0 0"
  })
}

test "a wet shirt that needs another color rides past the heater and the cooler" with scenarios {
  with_carousel(() => {
    press = station_lines("print blue, print white, dry, cool, print red")
    write_file("a.job", "{press}ink white wet\nink red wet\nink blue cool 1\nsize M 1")
    expect run_command("plan a.job") == CommandResult {
      stdout: """
        Each shirt needs 2 laps.
          lap 1: print white at 3, print red at 6
          lap 2: print blue at 2, dry at 4, cool at 5

        """,
    }

    lines = run_command("run a.job --watch").stdout.lines()
    expect lone_shirt_cells(lines[2..16]) == "#1* #1 #1* #1 #1 #1* #1 #1 #1* #1 #1* #1* #1 off"
  })
}

test "the wet limit goes by a shirt's oldest wet layer" with scenarios {
  with_carousel(() => {
    write_file("a.job", three_screen_job("{three_inks}size M 2\nlimit wet 10"))
    expect run_command("run a.job --pause 3:5 --pause 5:5").stdout.contains("No shirts were lost.")
    expect run_command("run a.job --pause 3:6 --pause 5:5") == CommandResult {
      stdout: """
        Each shirt needs 1 lap.
        Order filled after 10 cycles.

        size   wanted  good  lost  short
        M           2     2     1      0
        total       2     2     1      0

        lost shirt  size  cycle  station  cause
        #1          M         5  5 (dry)  wet ink skinned over

        """,
    }
  })
}

// A shirt passes a heater in its third cycle, between its two colors, and is dried in its fifth.
fn heater_between_job(rest: Str) -> Text {
  "{station_lines("print red, dry, print blue, dry")}ink red wet\nink blue cool 0\n{rest}"
}

test "wet ink sets under a heater, if the shirt needs another color" with scenarios {
  with_carousel(() => {
    write_file("a.job", heater_between_job("size S 1\nsize M 2"))
    expect run_command("run a.job --jam 7:1:2 --pause 3:5 --pause 5:6 --pause 7:4")
      == CommandResult {
        stdout: """
          Each shirt needs 1 lap.
          Order filled after 13 cycles.

          size   wanted  good  lost  short
          S           1     1     0      0
          M           2     2     2      0
          total       3     3     2      0

          lost shirt  size  cycle  station  cause
          #3          M         5  3 (dry)  wet ink set under the heater
          #4          M         7  3 (dry)  wet ink set under the heater

          """,
      }
  })
}

test "scorching or skinning over in the same second is the cause, and not setting" with scenarios {
  with_carousel(() => {
    (limits, cause) = each(
      ("limit heat 6\nlimit wet 6", "wet ink set under the heater"),
      ("limit heat 6\nlimit wet 5", "wet ink skinned over"),
      ("limit heat 5\nlimit wet 6", "scorched under the heater"),
      ("limit heat 5\nlimit wet 5", "scorched under the heater"),
    )

    write_file("a.job", heater_between_job("size M 1\n{limits}"))
    expect run_command("run a.job --pause 3:60").stdout.ends_with("3  3 (dry)  {cause}\n")
  })
}

test "one second can scorch one shirt and skin over another" with scenarios {
  with_carousel(() => {
    write_file("a.job", heater_between_job("size M 3\nlimit wet 5\nlimit heat 5"))
    done = run_command("run a.job --speed 100000 --pause 4:6")
    expect done == CommandResult {
      stdout: """
        Each shirt needs 1 lap.
        Order filled after 10 cycles.

        size   wanted  good  lost  short
        M           3     3     2      0
        total       3     3     2      0

        lost shirt  size  cycle  station         cause
        #2          M         4  3 (dry)         scorched under the heater
        #1          M         4  4 (print blue)  wet ink skinned over

        """,
    }
  })
}
