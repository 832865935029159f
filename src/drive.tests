import sim
import tasks
import ./fake_press { FakePress, Floor, Machine, Trouble }
import ./job { Job }
import ./job_file
import ./panel { Controls }
import ./watch { Watch }

with Panel = Controls.new(), Display = Watch { is_on: false }

data Run { ending: Ending, wheel: Wheel, machine: Machine }

// Each shirt needs one lap.
fn small_job(rest: Str) -> Job {
  press = "station load\nstation print red\nstation dry\nstation cool\nstation unload"
  job_file.parse("{press}\nink red cool 1\n{rest}")
}

// Runs the job, and checks that the controller's account agrees with the garments that came off.
fn run(job: Job, troubles: [((Int, Int), Trouble)] = []) -> Run {
  with Floor = Machine { stations: job.stations, troubles: Map.of_pairs(troubles) } {
    var wheel = Wheel.new(job)
    ending = with Press = (FakePress {}) { drive(edit wheel) }
    machine = Floor.snapshot()
    for line, good in wheel.good {
      perfect = machine.unloaded.count(garment => {
        garment.line == line and garment.marks == job.recipe and not garment.is_damaged
      })

      expect good <= perfect <= job.order[line].wanted
    }

    Run { ending, wheel, machine }
  }
}

test "all the stations work at once" {
  done = run(small_job("size S 3\nsize M 4"))
  expect done.ending == :filled and done.wheel.good == [3, 4]
  expect done.machine.most_working == 5 and done.machine.turns == 10
}

test "the wheel waits for a jam, even at a station that wasn't fired" {
  done = run(small_job("size M 1\nlimit jam 20"), [((2, each(0..5)), :jam(20))])
  expect done.ending == :filled and done.wheel.losses.is_empty()
}

test "a jam that outlasts the limit halts the press, and its shirts are lost" {
  done = run(small_job("size M 9\nlimit jam 20"), [((6, 2), :jam(21))])
  expect done.ending == :halted(:jammed(2)) and done.machine.turns == 5
  expect done.wheel.good == [2]
  expect done.wheel.losses.map(loss => (loss.shirt, loss.cause))
    == [(6, :abandoned), (5, :abandoned), (4, :abandoned), (3, :abandoned)]
}

test "faults at several stations at once are each replaced" {
  done = run(small_job("size S 2\nsize M 2"), [((3, 0), :fault), ((3, 2), :fault)])
  expect done.ending == :filled and done.wheel.good == [2, 2]
  expect done.wheel.losses.map(loss => (loss.shirt, loss.line)) == [(3, 1), (1, 0)]
}

test "whatever calls are lost or late, nothing unsafe happens and no bad shirt is called good" {
  job = small_job("size S 2\nsize M 1")
  with Floor = Machine {
    stations: job.stations,
    troubles: Map.of_pairs([((2, 1), Trouble.jam(2))]),
  } {
    var wheel = Wheel.new(job)
    ending = with Press = (FakePress {}) { simulate(() => drive(edit wheel)) }
    machine = Floor.snapshot()
    expect machine.unloaded.all(garment => garment.marks == job.recipe)
    expect wheel.good.sum() <= machine.unloaded.size
    expect machine.unloaded.size + machine.garments.size <= wheel.loaded
    if ending is :filled {
      expect machine.unloaded.map(garment => garment.line) == [0, 0, 1]
    }
  }
}

test "a wheel that won't turn halts the press" {
  job = small_job("size M 1")
  with Floor = Machine { stations: job.stations, troubles: Map() } {
    with Press = FakePress {} {
      var wheel = Wheel.new(job)
      Press.turn.answer_next(:stuck)
      expect drive(edit wheel) == :halted(:wheel_failed)
      expect Press.fire.calls.size == 1 and wheel.losses.size == 1
    }
  }
}

test "a normal stop loads nothing new, even for a loss, and finishes the rest" {
  done = with Panel = Controls.new(4) { run(small_job("size M 9"), [((4, 1), :fault)]) }
  expect done.ending == :stopped and done.wheel.loaded == 3 and done.wheel.good == [2]
  expect done.machine.garments.is_empty()
}

test "a shirt that's spoiled while the wheel waits for a jam is replaced" {
  done = run(small_job("size M 1\nlimit heat 9"), [((3, 4), :jam(10))])
  expect done.ending == :filled and done.wheel.loaded == 2
  expect done.wheel.losses.map(loss => loss.cause) == [:scorched]
}

test "a jam that clears during a pause doesn't turn the wheel, or count toward its limit" {
  sim.set_max_delay(0ms)
  (done, _) = tasks.all(
    () => run(small_job("size M 1\nlimit jam 5"), [((1, 0), :jam(50))]),
    () => {
      _ = tasks.sleep(4500ms)
      Panel.push(:pause)
      _ = tasks.sleep(100s)
      Panel.push(:resume)
    },
  )

  expect done.ending == :filled and done.machine.longest_stand >= 100
}
