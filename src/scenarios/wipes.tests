// Batches of shirts that are printed on wet ink, and the wipes between them.
import sim
import server/scenarios { CommandResult, wait, write_file }
import ../sample_jobs { station_lines, three_inks, three_screen_job, wet_on_wet }
import ./harness { outcome, run_command, start_command, with_carousel }

test "a shirt counts toward a wipe even with a fault, unless it was spoiled before" with scenarios {
  with_carousel(() => {
    press = station_lines("print red, print blue, dry")
    write_file(
      "a.job",
      "{press}ink red wet\nink blue cool 0\nsize S 2\nsize M 2\nwipe every 2 for 30",
    )
    expect run_command("run a.job --fault 2:2 --fault 4:3 --watch") == CommandResult {
      stdout: """
        Each shirt needs 1 lap.
        cycle  load    print red  print blue  dry     unload
            1  #1*     .          .           .       .
            2  #2*     x          .           .       .
            3  #3*     #2*        x           .       .
            4  .       #3*        x           x       .
            5  .       .          #3*         x       off
            6  .       .          .           #3*     off
            7  .       .          .           .       off
            8  #4*     .          .           .       .
            9  #5*     #4*        .           .       .
           10  .       #5*        #4*         .       .
           11  .       .          #5*         #4*     .
           12  .       .          .           #5*     off
           13  .       .          .           .       off
           14  #6*     .          .           .       .
           15  .       #6*        .           .       .
           16  .       .          #6*         .       .
           17  .       .          .           #6*     .
           18  .       .          .           .       off
        Order filled after 18 cycles and 2 wipes.

        size   wanted  good  lost  short
        S           2     2     2      0
        M           2     2     0      0
        total       4     4     2      0

        lost shirt  size  cycle  station         cause
        #1          S         2  2 (print red)   station fault
        #2          S         4  3 (print blue)  station fault

        """,
    }
  })
}

test "the wet-on-wet sample takes one lap, in three batches" with scenarios {
  with_carousel(() => {
    write_file("wet.job", wet_on_wet)
    expect run_command("run wet.job") == CommandResult {
      stdout: """
        Each shirt needs 1 lap.
        Order filled after 177 cycles and 2 wipes.

        size   wanted  good  lost  short
        S          24    24     0      0
        M          48    48     0      0
        L          48    48     0      0
        XL         24    24     0      0
        total     144   144     0      0

        No shirts were lost.

        """,
    }
  })
}

fn three_batch_job() -> Text {
  three_screen_job("{three_inks}size M 6\nwipe every 2 for 30")
}

test "no wipe begins after the last shirt or a stop, and any ending reports the wipes"
    with scenarios {
  with_carousel(() => {
    (options, expected) = each(
      ("", "Order filled after 21 cycles and 2 wipes. total 6 6 0 0"),
      ("--stop 8", "Stopped after 8 cycles. total 6 2 0 4"),
      ("--stop 15", "Stopped after 15 cycles and 1 wipe. total 6 4 0 2"),
      (
        "--jam 8:1:301",
        "Halted by a jam at station 1 (load) after 8 cycles and 1 wipe. total 6 2 1 4",
      ),
    )

    expect outcome(three_batch_job(), options) == expected
  })
}

test "a job with no wet ink, or no wipe line, is loaded without a break" with scenarios {
  with_carousel(() => {
    dry_job = "{station_lines("print red, dry")}ink red cool 0\nsize M 5\nwipe every 2 for 30"
    expect outcome(dry_job, "") == "Order filled after 8 cycles. total 5 5 0 0"
    expect outcome(three_screen_job("{three_inks}size M 6"), "")
      == "Order filled after 11 cycles. total 6 6 0 0"
  })
}

// The first batch is off after six cycles, and the wipe is due in the seventh.
fn batch_of_two_job(sizes: Str) -> Text {
  press = station_lines("print red, print black, dry")
  "{press}ink red wet\nink black cool 0\n{sizes}\nwipe every 2 for 10"
}

test "a change that leaves nothing to load begins no wipe" with scenarios {
  with_carousel(() => {
    write_file("a.job", batch_of_two_job("size S 2\nsize M 2"))
    expect run_command("run a.job --size 7:M:0 --watch") == CommandResult {
      stdout: """
        Each shirt needs 1 lap.
        cycle  load    print red  print black  dry     unload
            1  #1*     .          .            .       .
            2  #2*     #1*        .            .       .
            3  .       #2*        #1*          .       .
            4  .       .          #2*          #1*     .
            5  .       .          .            #2*     off
            6  .       .          .            .       off
            7  .       .          .            .       .
        Order filled after 7 cycles.

        size   wanted  good  lost  short
        S           2     2     0      0
        M           0     0     0      0
        total       2     2     0      0

        No shirts were lost.

        """,
      stderr: "carousel: size M is now 0\n",
    }
  })
}

test "a change doesn't restart a batch" with scenarios {
  with_carousel(() => {
    expect outcome(batch_of_two_job("size S 3"), "--size {each(1..=11)}:S:5")
      .ends_with(" cycles and 2 wipes. total 5 5 0 0")
    expect outcome(batch_of_two_job("size S 3"), "--size 8:S:5")
      == "Order filled after 17 cycles and 2 wipes. total 5 5 0 0"
  })
}

test "a wipe takes its full time, even if a change leaves nothing to load after it" with scenarios {
  with_carousel(() => {
    sim.set_max_delay(0ms)
    write_file("a.job", batch_of_two_job("size S 2\nsize M 2"))
    process = start_command("run a.job --speed 1")

    // The wipe begins 31 s after the start.
    seconds_wiped = each(0..10)
    wait(31500ms + 1s * seconds_wiped)
    process.type_text("size M 0\n")
    expect process.wait_for_exit(1s * (9 - seconds_wiped) + 400ms) is none
    expect process.wait_for_exit(200ms) == 0
    expect process.stdout().contains("Order filled after 7 cycles and 1 wipe.")
  })
}
