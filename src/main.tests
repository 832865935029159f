// The two commands at their plainest, and the jobs that they refuse. scenarios/ has the other tests
// of the whole program, by subject.
import server/scenarios { CommandResult, write_file }
import ./sample_jobs { one_lap_job, three_screen_job }
import ./scenarios/harness { refusal, run_command, with_carousel }

test "plan shows the laps, and the work in each" with scenarios {
  with_carousel(() => {
    expect run_command("plan team.job").stdout == """
      Each shirt needs 3 laps.
        lap 1: print white at 2, dry at 3, cool at 4, print red at 5
        lap 2: dry at 3, print black at 6
        lap 3: dry at 3, cool at 4

      """
  })
}

test "run fills the order, and reports the shirts by size" with scenarios {
  with_carousel(() => {
    expect run_command("run team.job") == CommandResult {
      stdout: """
        Each shirt needs 3 laps.
        Order filled after 51 cycles.

        size   wanted  good  lost  short
        S           3     3     0      0
        M           5     5     0      0
        L           4     4     0      0
        total      12    12     0      0

        No shirts were lost.

        """,
    }
  })
}

test "README.md's example replaces a shirt that had a fault, and one that was scorched"
    with scenarios {
  with_carousel(() => {
    done = run_command("run team.job --speed 100000 --fault 3:2 --pause 7:60")
    expect done == CommandResult {
      stdout: """
        Each shirt needs 3 laps.
        Order filled after 53 cycles.

        size   wanted  good  lost  short
        S           3     3     1      0
        M           5     5     1      0
        L           4     4     0      0
        total      12    12     2      0

        lost shirt  size  cycle  station          cause
        #2          S         3  2 (print white)  station fault
        #5          M         7  3 (dry)          scorched under the heater

        """,
    }
  })
}

test "a job that can't be used is refused with the reason" with scenarios {
  with_carousel(() => {
    write_file("typo.job", "station load\nsize M\n")
    write_file("bare.job", "station load\nstation unload\nink red cool 1\nsize M 1\n")
    expect run_command("plan missing.job") == refusal(`"missing.job": no such file or folder`)
    expect run_command("plan typo.job")
      == refusal("line 2: expected `size NAME COUNT`, with a count from 1 to 1,000,000,000")
    expect run_command("plan bare.job") == refusal("the inks need a line `station print red`")
  })
}

test "a job whose last ink is wet is refused" with scenarios {
  with_carousel(() => {
    write_file("a.job", three_screen_job("ink red cool 0\nink blue wet\nsize M 1"))
    expect run_command("{each("plan", "run")} a.job") == refusal("the last ink has to be dried")
  })
}

test "a size that's listed twice is refused at its second line" with scenarios {
  with_carousel(() => {
    write_file("a.job", one_lap_job("size M 2\nsize L 1\nsize M 3\n"))
    expect run_command("plan a.job") == refusal("line 9: this size is already in the order")
  })
}
