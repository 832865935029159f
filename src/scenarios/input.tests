// How standard input is read, and what happens when it ends.
import sim
import server/scenarios { wait, write_file }
import ../sample_jobs { one_lap_job, station_lines, two_heater_job }
import ./drawn { Words }
import ./harness { pausing, run_command, start_command, start_long_order, with_carousel }

test "other input gets a hint, and the next command still works" with scenarios {
  with_carousel(() => {
    length = each(500, 5000)
    if length > 500 { sim.set_max_delay(0ms) }  // A delay for each byte would outlast the run.
    done = run_command("run team.job", input: "faster\n\n{"x".repeat(length)}\n stop \n")
    hint = "carousel: type one of pause, resume, stop, halt, size NAME COUNT\n"
    expect done.exit_code == 1 and done.stderr.count(hint) == 2
  })
}

test "a command may come in pieces, after a byte-order mark, or with no line ending"
    with scenarios {
  with_carousel(() => {
    process = start_long_order()
    process.type_text(each("", "\u{feff}"))
    process.type_text("st")
    wait(1s)
    process.type_text("op\n")
    expect process.wait_for_exit(1m) == 1
    expect run_command("run team.job", input: "stop").exit_code == 1
  })
}

test "a piped pause that's resumed holds nothing up, and the last line is heard" with scenarios {
  with_carousel(() => {
    press = station_lines("print red, dry").replace("\n", "\r\n")
    order = "\tink  red cool 0 # thin\r\nsize S 12\r\nsize kids:8 1\r\n"
    write_file("a.job", "\u{feff}# An order\r\n\r\n{press}{order}")
    done = run_command("run a.job", input: "pause\nresume\nsize kids:8 3")
    expect done.exit_code == 0 and done.stderr.contains("size kids:8 is now 3")
    expect done.stdout == """
      Each shirt needs 1 lap.
      Order filled after 18 cycles.

      size    wanted  good  lost  short
      S           12    12     0      0
      kids:8       3     3     0      0
      total       15    15     0      0

      No shirts were lost.

      """
  })
}

test "a pause at the end of the input is answered, and then halts" with scenarios {
  with_carousel(() => {
    write_file("a.job", two_heater_job("size M 1"))
    done = run_command("run a.job --pause 1:500", input: "pause\n")
    expect done.exit_code == 3 and done.stdout.contains("Halted by the operator after 1 cycle.")
    expect done.stderr.starts_with(pausing)
  })
}

test "a pause that nobody can resume halts the press" with scenarios {
  with_carousel(() => {
    process = start_long_order()
    process.type_text("pause\n")
    process.close_input()
    expect process.wait_for_exit(1m) == 3
  })
}

test "a pause that nobody can resume halts the press, even after a stop" with scenarios {
  with_carousel(() => {
    process = start_long_order()
    process.type_text("pause\nstop\n")
    process.close_input()
    expect process.wait_for_exit(1m) == 3 and process.stderr().contains("nobody can resume")
  })
}

test "a pause in the last stroke, or one before a halt, isn't blamed on the input" with scenarios {
  with_carousel(() => {
    sim.set_max_delay(0ms)
    write_file("small.job", one_lap_job("size M 3"))
    process = start_command("run small.job --speed 1")
    wait(38s)
    process.type_text("pause\n")
    if each(false, true) {
      process.type_text("halt\n")
      process.close_input()
    }

    expect process.wait_for_exit(1m) == 0 and not process.stderr().contains("nobody can resume")
  })
}

const input_ended =
  "carousel: the input has ended, so typed commands aren't heard: Ctrl-C still stops the press\n"

test "Ctrl-D at a terminal gets a warning at once, and Ctrl-C still stops the press"
    with scenarios {
  with_carousel(() => {
    process = start_long_order()
    process.close_input()
    wait(1ms)
    expect process.stderr() == input_ended
    wait(5s)
    process.signal(:int)
    expect process.wait_for_exit(1m) == 1 and process.stderr().count(input_ended) == 1
  })
}

test "however the input ends, an operator who can't be heard is told so once" (words: Words)
    with scenarios {
  with_carousel(() => {
    sim.set_max_delay(0ms)
    write_file("long.job", one_lap_job("size M 20"))
    typed = words.map(((_, word)) => word.name).filter(word => word is not "stop" | "halt")
    input = typed.map(word => "{word}\n").join("")
    is_terminal = each(true, false)
    process = if is_terminal {
      start_command("run long.job --speed 1")
    } else {
      start_command("run long.job --speed 1", input.bytes)
    }

    if is_terminal {
      for (gap, _) in words { wait(1s * Int(gap)) }
      process.type_text(input)
      process.close_input()
    }

    wait(1ms)
    at_once = process.stderr().lines().filter(line => line.contains("the input has ended"))
    is_held = typed.last_where(word => word != "size") == "pause"
    expect at_once
      == if is_held {
        ["carousel: the input has ended, so nobody can resume"]
      } else if is_terminal {
        [input_ended.trim_end()]
      } else {
        []
      }

    expect process.wait_for_exit(1h) == if is_held { 3 } else { 0 }
    expect process.stderr().count("the input has ended") == at_once.size
  })
}
