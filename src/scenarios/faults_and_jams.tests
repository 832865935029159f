// Faults and jams at the stations, as the options bring them on.
import server/scenarios { CommandResult, write_file }
import ../sample_jobs { one_lap_job }
import ./harness { refusal, run_command, with_carousel }

test "a fault's shirt is reported and replaced, and a short jam only delays" with scenarios {
  with_carousel(() => {
    write_file("small.job", one_lap_job("size S 1\nsize M 2"))
    expect run_command("run small.job --fault 4:3 --fault 1:5 --jam 2:4:20") == CommandResult {
      stdout: """
        Each shirt needs 1 lap.
        Order filled after 9 cycles.

        size   wanted  good  lost  short
        S           1     1     0      0
        M           2     2     1      0
        total       3     3     1      0

        lost shirt  size  cycle  station  cause
        #2          M         4  3 (dry)  station fault

        """,
    }
  })
}

test "a fault at the loader, a cooler or the unloader loses its shirt too" with scenarios {
  with_carousel(() => {
    write_file("a.job", one_lap_job("size S 1\nsize M 2"))
    done = run_command("run a.job --speed 100000 --fault 2:1 --fault 6:4 --fault 5:5 --watch")
    expect done == CommandResult {
      stdout: """
        Each shirt needs 1 lap.
        cycle  load    print red  dry     cool    unload
            1  #1*     .          .       .       .
            2  x       #1*        .       .       .
            3  #3*     x          #1*     .       .
            4  #4*     #3*        x       #1*     .
            5  .       #4*        #3*     x       off
            6  #5*     .          #4*     x       off
            7  #6*     #5*        .       #4*     off
            8  .       #6*        #5*     .       off
            9  .       .          #6*     #5*     .
           10  .       .          .       #6*     off
           11  .       .          .       .       off
        Order filled after 11 cycles.

        size   wanted  good  lost  short
        S           1     1     1      0
        M           2     2     2      0
        total       3     3     3      0

        lost shirt  size  cycle  station     cause
        #2          M         2  1 (load)    station fault
        #1          S         5  5 (unload)  station fault
        #3          M         6  4 (cool)    station fault

        """,
    }
  })
}

test "a long jam halts the press" with scenarios {
  with_carousel(() => {
    write_file("small.job", one_lap_job("size M 2\nlimit jam 10"))
    expect run_command("run small.job --jam 5:2:10").exit_code == 0
    expect run_command("run small.job --jam 5:2:11") == CommandResult {
      exit_code: 3,
      stdout: """
        Each shirt needs 1 lap.
        Halted by a jam at station 2 (print red) after 5 cycles.

        size   wanted  good  lost  short
        M           2     1     1      1
        total       2     1     1      1

        lost shirt  size  cycle  station   cause
        #2          M         5  4 (cool)  left on the wheel

        """,
    }
  })
}

test "a halt names the first station that's jammed" with scenarios {
  with_carousel(() => {
    write_file("a.job", one_lap_job("size S 2\nsize M 4\nlimit jam 10"))
    done = run_command("run a.job --speed 100000 --jam 2:3:10 --jam 6:4:11 --jam 6:2:12")
    expect done == CommandResult {
      exit_code: 3,
      stdout: """
        Each shirt needs 1 lap.
        Halted by a jam at station 2 (print red) after 6 cycles.

        size   wanted  good  lost  short
        S           2     2     0      0
        M           4     0     4      4
        total       6     2     4      4

        lost shirt  size  cycle  station        cause
        #6          M         6  1 (load)       left on the wheel
        #5          M         6  2 (print red)  left on the wheel
        #4          M         6  3 (dry)        left on the wheel
        #3          M         6  4 (cool)       left on the wheel

        """,
    }
  })
}

test "random faults are the same at any speed" with scenarios {
  with_carousel(() => {
    slow = run_command("run team.job --fault-percent 5 --seed 3 --speed 1")
    expect slow.exit_code == 0 and slow.stdout.contains("station fault")
    expect run_command("run team.job --fault-percent 5 --seed 3 --speed 1000000") == slow
  })
}

test "random faults follow the seed and the rate that are given" with scenarios {
  with_carousel(() => {
    write_file("small.job", one_lap_job("size M 100"))
    first = run_command("run small.job --fault-percent 10").stdout
    expect run_command("run small.job --fault-percent 10 --seed 2").stdout != first

    // A shirt survives its five firings 59% of the time, so 100 good ones cost about 69 losses.
    expect 48 <= first.count("station fault") <= 90
  })
}

test "a mishap at a station that isn't there is refused" with scenarios {
  with_carousel(() => {
    expect run_command("run team.job {each("--fault 1:9", "--jam 1:9:5")}")
      == refusal("--fault and --jam need a station from 1 to 8")

    write_file("a.job", one_lap_job("size M 2"))
    expect run_command("run a.job --jam 1:6:5")
      == refusal("--fault and --jam need a station from 1 to 5")
  })
}
