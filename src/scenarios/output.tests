// What --watch shows, and what happens when standard output is lost.
import sim
import server/scenarios { wait, write_file }
import ../sample_jobs { one_lap_job }
import ./drawn { Moments }
import ./harness { run_command, start_command, start_long_order, with_carousel }

test "watch shows each cycle" with scenarios {
  with_carousel(() => {
    write_file("small.job", one_lap_job("size M 2"))
    expect run_command("run small.job --watch --fault 2:2").stdout.starts_with("""
      Each shirt needs 1 lap.
      cycle  load    print red  dry     cool    unload
          1  #1*     .          .       .       .
          2  #2*     x          .       .       .
          3  #3*     #2*        x       .       .
          4  .       #3*        #2*     x       .
          5  .       .          #3*     #2*     off
          6  .       .          .       #3*     off
          7  .       .          .       .       off
      Order filled after 7 cycles.
      """)
  })
}

test "watch marks only the shirts that were worked on" with scenarios {
  with_carousel(() => {
    expect run_command("run team.job --watch").stdout.lines()[7].words().list()
      == ["6", "#6*", "#5*", "#4*", "#3*", "#2*", "#1", ".", "."]
  })
}

test "losing the watched output makes a normal stop" with scenarios {
  with_carousel(() => {
    sim.set_max_delay(0ms)
    write_file("endless.job", one_lap_job("size M 1000000"))
    process = start_command("run endless.job --speed 1 --watch")
    wait(12s)
    process.close_output()

    // The third shirt is being loaded, and comes off 39 s after the start.
    expect process.wait_for_exit(26s) is none and process.wait_for_exit(2s) is not none
    expect process.stderr().count("can't show the wheel") == 1
    expect process.stderr().contains("stopping")
  })
}

const report_follows = "carousel: the report couldn't be written, so here it is\n"

test "a Ctrl-C that also ends the output's reader leaves the report on standard error"
    with scenarios {
  with_carousel(() => {
    process = start_long_order()
    process.close_output()
    process.signal(:int)
    expect process.wait_for_exit(1m) == 1
    expect process.stderr().cut_text(report_follows).1 == """
      Stopped after 7 cycles.

      size   wanted  good  lost  short
      M           9     3     0      6
      total       9     3     0      6

      No shirts were lost.

      """
  })
}

test "whenever the output is lost, and however the run ends, there's one whole report" (
  seconds_open: Moments,
) with scenarios {
  with_carousel(() => {
    sim.set_max_delay(0ms)
    write_file("a.job", one_lap_job("size M 2\nlimit jam 1"))
    arguments = "run a.job --speed 4 {each("", "--fault 2:2", "--stop 2", "--jam 3:1:2")}"
    undisturbed = run_command(arguments)
    process = start_command(arguments)
    if seconds_open > 0 { wait(1s * Int(seconds_open) + 1ms) }
    if process.exit_code() is not none {
      expect process.stdout() == undisturbed.stdout and process.stderr().is_empty()
      return
    }

    process.close_output()
    expect process.wait_for_exit(1m)
      == if undisturbed.exit_code == 0 { 141 } else { undisturbed.exit_code }
    expect process.stderr()
      == "{report_follows}{undisturbed.stdout.trim_prefix("Each shirt needs 1 lap.\n")}"
  })
}
