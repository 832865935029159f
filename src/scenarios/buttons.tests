// Pause, resume, stop and halt, whether they come by typing, by a signal or by an option.
import sim
import unix
import server/scenarios { HostProcess, wait, write_file }
import ../sample_jobs { one_lap_job, two_heater_job }
import ./drawn { Moments }
import ./harness {
  paused, pausing, run_command, start_command, start_long_order, still_scheduled, with_carousel,
}

test "a stop before anything is loaded, or after everything is, loses nothing" with scenarios {
  with_carousel(() => {
    write_file("small.job", one_lap_job("size M 2"))
    early = run_command("run small.job --stop 1")
    expect early.exit_code == 1 and early.stdout.contains("total       2     0     0      2")
    expect run_command("run small.job --stop 3") == run_command("run small.job")
  })
}

test "typing stop, or a signal, finishes the shirts on the wheel" with scenarios {
  with_carousel(() => {
    process = start_long_order()
    match each(0..4) {
      0 => process.type_text("stop\n")
      1 => process.signal(:int)
      2 => process.signal(:term)
      else => process.signal(:hup)
    }

    expect process.wait_for_exit(1m) == 1
    expect process.stdout().contains("Stopped after 7 cycles.")
    expect process.stdout().contains("total       9     3     0      6")
  })
}

test "typing halt, or a second Ctrl-C, leaves the shirts on the wheel" with scenarios {
  with_carousel(() => {
    process = start_long_order()
    if each(true, false) {
      process.type_text("halt\n")
    } else {
      process.signal(:int)
      wait(1s)
      process.signal(:int)
    }

    expect process.wait_for_exit(1m) == 3
    expect process.stdout().contains("Halted by the operator after 3 cycles.")
    expect process.stdout().count("left on the wheel") == 3
  })
}

test "a typed pause holds the press, even through a stop, until it's resumed" with scenarios {
  with_carousel(() => {
    process = start_long_order()
    process.type_text("pause\nstop\n")
    expect process.wait_for_exit(10m) is none
    expect process.stderr().contains("the pause still holds")

    process.type_text("resume\n")
    expect process.wait_for_exit(1m) == 1
    expect process.stdout().contains("total       9     1     2      8")
    expect process.stdout().contains("#1          M         3  3 (dry)        scorched")
    expect process.stdout().contains("#2          M         3  2 (print red)  wet ink")
  })
}

test "the press doesn't say paused until its stations have ended their strokes" with scenarios {
  with_carousel(() => {
    sim.set_max_delay(0ms)
    process = start_command("run team.job --speed 1")
    wait(10200ms)
    process.type_text("pause\n")
    wait(1ms)
    expect process.stderr() == pausing
    wait(5700ms)
    expect process.stderr() == pausing
    wait(200ms)
    expect process.stderr() == "{pausing}{paused}"
    process.type_text("resume\n")
    expect process.wait_for_exit(10m) == 0
  })
}

test "a stroke's row comes before the notice that the press is still" with scenarios {
  with_carousel(() => {
    sim.set_max_delay(0ms)
    process = scenarios.start_command("run team.job --speed 1 --watch", has_terminal: true)
    wait(1s)
    process.type_text("pause\r")
    wait(1m)
    lines = process.terminal_output().lines().map(line => "{line.trim()}\n")
    expect lines[lines.size - 2].starts_with("1  #1*") and lines.last() == paused
  })
}

test "resume doesn't say resuming while a --pause holds the press" with scenarios {
  with_carousel(() => {
    write_file("a.job", two_heater_job("size M 1"))
    done = run_command("run a.job --pause 1:500", input: "resume\nhalt\n")
    expect done.exit_code == 3 and done.stdout.contains("Halted by the operator after 1 cycle.")
    expect done.stderr == "{still_scheduled}carousel: halting: the shirts on the wheel are lost\n"
  })
}

test "resume doesn't call off a stop or a halt that the controller has yet to see" with scenarios {
  with_carousel(() => {
    (word, exit_code, headline) = each(
      ("stop", 1, "Stopped after 7 cycles."),
      ("halt", 3, "Halted by the operator after 3 cycles."),
    )

    process = start_long_order()
    process.type_text("pause\n{word}\nresume\n")
    expect process.wait_for_exit(1m) == exit_code and process.stdout().contains(headline)
  })
}

test "no signal lifts a pause, and only a second Ctrl-C halts" with scenarios {
  with_carousel(() => {
    process = start_long_order()
    process.type_text("pause\n")
    for signal in [unix.SignalKind.term, :hup, :int, :term, :hup] {
      wait(1m)
      process.signal(signal)
    }

    expect process.wait_for_exit(1m) is none
    process.signal(:int)
    expect process.wait_for_exit(1m) == 3
    expect process.stdout().contains("Halted by the operator after 3 cycles.")
  })
}

// The operator's part in a run. Each step is followed by a wait of some seconds.
type Deed = pause | resume | stop | halt | terminate
type Shift = List<(Deed, Moments)> where it.size <= 8

// What the watched output has shown so far.
data Seen { cycles: Int, shirts: Int }

fn seen(process: HostProcess) -> Seen {
  text = process.stdout()
  rows = text.lines().filter(line => line.words().first()?.to_int() is not none)
  Seen { cycles: rows.size, shirts: rows.count(row => row.words().get(1) != ".") }
}

test "whatever the operator does, the press obeys" (shift: Shift) with scenarios {
  with_carousel(() => {
    sim.set_max_delay(0ms)
    write_file("endless.job", one_lap_job("size M 1000000\nlimit wet 9999\nlimit heat 9999"))
    process = start_command("run endless.job --speed 1 --watch")
    wait(500ms)

    // A stroke that's under way may end after a command, and so show one more row.
    var is_paused = false, is_halted = false
    var most_cycles: Int? = none, most_shirts: Int? = none
    for (deed, seconds) in shift + [(Deed.stop, Moments(0))] {
      if process.exit_code() is not none { break }
      now = seen(process)
      if deed is :terminate { process.signal(:term) } else { process.type_text("{deed.name}\n") }
      match deed {
        :pause => is_paused = true
        :resume => is_paused = false
        :halt => is_halted = true
        :stop | :terminate => most_shirts = most_shirts else now.shirts + 1
      }

      most_cycles = if is_paused or is_halted { most_cycles else now.cycles + 1 } else { none }
      wait(1s * Int(seconds) + 1ms)
      if most_cycles is some(most) { expect seen(process).cycles <= most }
    }

    if process.exit_code() is none { process.type_text("resume\n") }
    exit_code = process.wait_for_exit(2m)
    end = seen(process)
    if most_shirts is some(most) { expect end.shirts <= most }
    if exit_code == 3 {
      expect is_halted and process.stdout().contains("Halted by the operator")
    } else {
      // A halt only comes too late during the very last stroke.
      expect exit_code == 1 and (not is_halted or end.cycles == most_cycles)
      expect process.stdout().words().list().join(" ").contains("total 1000000 {end.shirts} 0 ")
    }
  })
}
