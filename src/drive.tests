import net
import random
import sim
import tasks
import ./fake_press { Damage, FakePress, Floor, Garment, Machine, Trouble }
import ./job { Ink, Job, Limits, OrderLine, Station, Step, Wiping }
import ./job_file
import ./keyboard { Typed }
import ./panel { Controls }
import ./route
import ./sample_jobs { ShirtSize, one_lap_job }
import ./schedule { Pause, Scheduled }
import ./size_change { SizeChange }
import ./watch { Watch }

with Panel = Controls.new(), Keyboard = Silent {}, Display = Watch { is_on: false }

data Silent {}

Silent is Keyboard {
  fn next(self) -> Typed { :nothing }
  fn open_stream(self) -> net.ConnId? { none }
}

data Run { ending: Ending, wheel: Wheel, machine: Machine }

fn small_job(rest: Str) -> Job { job_file.parse(one_lap_job(rest)) }

// Runs the job, and checks that the controller's account agrees with the garments that came off.
fn run(job: Job, troubles: [((Int, Int), Trouble)] = []) -> Run {
  with Floor = Machine {
    stations: job.stations,
    recipe: job.recipe,
    limits: job.limits,
    troubles: Map.of_pairs(troubles),
  } {
    var wheel = Wheel.new(job)
    ending = with Press = (FakePress {}) { drive(edit wheel) }
    machine = Floor.snapshot()
    for line, good in wheel.good {
      perfect = machine.unloaded.count(garment => {
        garment.line == line and garment.marks == job.recipe and not garment.is_damaged()
      })

      expect good <= perfect <= wheel.wanted[line]
    }

    Run { ending, wheel, machine }
  }
}

test "all the stations work at once" {
  done = run(small_job("size S 3\nsize M 4"))
  expect done.ending == :filled and done.wheel.good == [3, 4]
  expect done.machine.most_working == 5 and done.machine.turns == 10
}

test "the wheel waits for a jam, even at a station that wasn't fired" {
  done = run(small_job("size M 1\nlimit jam 20"), [((2, each(0..5)), :jam(20))])
  expect done.ending == :filled and done.wheel.losses.is_empty()
}

test "a jam that outlasts the limit halts the press, and its shirts are lost" {
  done = run(small_job("size M 9\nlimit jam 20"), [((6, 2), :jam(21))])
  expect done.ending == :halted(:jammed(2)) and done.machine.turns == 5
  expect done.wheel.good == [2]
  expect done.wheel.losses.map(loss => (loss.shirt, loss.cause))
    == [(6, :abandoned), (5, :abandoned), (4, :abandoned), (3, :abandoned)]
}

test "faults at several stations at once are each replaced" {
  done = run(small_job("size S 2\nsize M 2"), [((3, 0), :fault), ((3, 2), :fault)])
  expect done.ending == :filled and done.wheel.good == [2, 2]
  expect done.wheel.losses.map(loss => (loss.shirt, loss.line)) == [(3, 1), (1, 0)]
}

test "whatever calls are lost or late, nothing unsafe happens and no bad shirt is called good" {
  job = small_job("size S 2\nsize M 1")
  with Floor = Machine {
    stations: job.stations,
    troubles: Map.of_pairs([((2, 1), Trouble.jam(2))]),
  } {
    var wheel = Wheel.new(job)
    ending = with Press = (FakePress {}) { simulate(() => drive(edit wheel)) }
    machine = Floor.snapshot()
    expect machine.unloaded.all(garment => garment.marks == job.recipe)
    expect wheel.good.sum() <= machine.unloaded.size
    expect machine.unloaded.size + machine.garments.size <= wheel.loaded
    if ending is :filled {
      expect machine.unloaded.map(garment => garment.line) == [0, 0, 1]
    }
  }
}

test "a wheel that won't turn halts the press" {
  job = small_job("size M 1")
  with Floor = Machine { stations: job.stations, troubles: Map() } {
    with Press = FakePress {} {
      var wheel = Wheel.new(job)
      Press.turn.answer_next(:stuck)
      expect drive(edit wheel) == :halted(:wheel_failed)
      expect Press.fire.calls.size == 1 and wheel.losses.size == 1
    }
  }
}

test "a press that can't keep time during a jam halts, and doesn't turn" {
  job = small_job("size M 1")
  with Floor = Machine {
    stations: job.stations,
    troubles: Map.of_pairs([((1, 2), Trouble.jam(5))]),
  } {
    with Press = FakePress {} {
      var wheel = Wheel.new(job)
      Press.stand.answer_next(:timed_out)
      expect drive(edit wheel) == :halted(:wheel_failed)
      expect Press.turn.calls.is_empty() and wheel.losses.size == 1
    }
  }
}

test "a station that doesn't answer isn't fired again, and the others' answers still count" {
  sim.set_max_delay(0ms)
  done = run(small_job("size M 9"), [((5, 1), :silence), ((5, 3), :fault)])
  expect done.ending == :halted(:silent_station(1)) and done.machine.turns == 4
  expect done.wheel.good == [1]
  expect done.wheel.losses.map(loss => (loss.shirt, loss.station, loss.cause))
    == [(4, 1, :no_answer), (2, 3, :fault), (5, 0, :abandoned), (3, 2, :abandoned)]
}

test "a normal stop loads nothing new, even for a loss, and finishes the rest" {
  done = with Panel = Controls.new(4) { run(small_job("size M 9"), [((4, 1), :fault)]) }
  expect done.ending == :stopped and done.wheel.loaded == 3 and done.wheel.good == [2]
  expect done.machine.garments.is_empty()
}

test "the controller hears what's waiting by itself, past anything that isn't a command" {
  Keyboard.next.answer_next(each(:line("hello"), :long_line, :part_of_line, :end(none, false)))
  Keyboard.next.answer_next(:line("stop"))
  done = run(small_job("size M 9"))
  expect done.ending == :stopped and done.wheel.loaded == 0
}

test "a shirt that's spoiled while the wheel waits for a jam is replaced" {
  done = run(small_job("size M 1\nlimit heat 9"), [((3, 4), :jam(10))])
  expect done.ending == :filled and done.wheel.loaded == 2
  expect done.wheel.losses.map(loss => loss.cause) == [:scorched]
}

test "a jam that clears during a pause doesn't turn the wheel, or count toward its limit" {
  sim.set_max_delay(0ms)
  (done, _) = tasks.all(
    () => run(small_job("size M 1\nlimit jam 5"), [((1, 0), :jam(50))]),
    () => {
      _ = tasks.sleep(4500ms)
      Panel.push(:pause)
      _ = tasks.sleep(100s)
      Panel.push(:resume)
    },
  )

  expect done.ending == :filled and done.machine.longest_stand >= 100
}

// Generated runs use small numbers, so that their events often meet a shirt, and each other.
type Color = red | blue
type Extra = screen(Color) | heater | cooler | empty
type Few = Int where 0 <= it <= 3
type Early = Int where 1 <= it <= 24
type Brief = u8 where it <= 12
type AFew<T> = List<T> where it.size <= 3

data Story {
  extra_stations: AFew<Extra>,
  layout_seed: u8,
  inks: ((Color, Few), AFew<(Color, Few)>),
  wet_inks: AFew<(Color, Few)>,  // each with the place where it goes in among the others
  sizes: (Few, Few),
  limits: (Brief, Brief, Brief),
  wiping: (Few, Few)?,
  faults: List<(Early, Early)>,
  jams: AFew<(Early, Early, Brief)>,
  pauses: AFew<(Early, Brief)>,
  stop_cycle: Early?,
  changes: AFew<(Early, ShirtSize, Brief)>,
}

fn Story.all_inks(self) -> List<Ink> {
  var inks =
    ([@inks.0] + @inks.1).map(((color, stops)) => Ink { color: color.name, finish: :dried(stops) })
  for (color, at) in @wet_inks {
    inks.insert(at % inks.size, Ink { color: color.name, finish: :wet })
  }

  inks
}

fn Story.job(self) -> Job {
  var middle: List<Station> = [
    :work(:print("red")),
    :work(:print("blue")),
    :work(:dry),
    :work(:cool),
  ]
  for extra in @extra_stations {
    middle.push(match extra {
      :screen(color) => :work(:print(color.name))
      :heater => :work(:dry)
      :cooler => :work(:cool)
      :empty => :empty
    })
  }

  var rng = random.new(@layout_seed)
  rng.shuffle(edit middle)
  Job.new(
    [Station.load] + middle + [Station.unload],
    @all_inks(),
    [
      OrderLine { size_name: ShirtSize.small.name, wanted: 1 + @sizes.0 },
      OrderLine { size_name: ShirtSize.large.name, wanted: 1 + 3 * @sizes.1 },
    ],
    Limits { wet: @limits.0, heat: @limits.1, warm: @limits.2, jam: 10 },
    @wiping.map(((more, seconds)) => Wiping { shirts: 1 + more, seconds }),
  ) catch e {
    panic("the layout has every station: {e}")
  }
}

fn Story.troubles(self, station_count: Int) -> List<((Int, Int), Trouble)> {
  @faults.map(((cycle, at)) => ((Int(cycle), at % station_count), Trouble.fault))
    + @jams.map(((cycle, at, seconds)) => ((Int(cycle), at % station_count), Trouble.jam(seconds)))
}

fn Story.expected_marks(self) -> List<Step> {
  var marks = List<Step>()
  for ink in @all_inks() {
    marks.push(:print(ink.color))
    :dried(cooling_stops) = ink.finish else continue
    marks.push(:dry)
    for _ in 0..cooling_stops { marks.push(:cool) }
  }

  marks
}

// Walks on from where the garment last lost its cooling, and takes each step at the first chance.
fn laps_needed(job: Job, garment: Garment) -> Int {
  setback = garment.setbacks.last() else return route.laps(job)
  var stops = (setback.lap - 1) * job.stations.size + setback.station
  for step in job.recipe[setback.marks_kept..] {
    stops += 1
    while job.stations[stops % job.stations.size] != :work(step) { stops += 1 }
  }

  1 + stops / job.stations.size
}

test "on any press, the report agrees with what happened to the garments" (story: Story) {
  expect_true_report(story)
}

// Few of those stories have a cooled shirt under a heater for long enough, but not too long.
test "however the shirts are reheated, each is cooled again in the fewest laps" (
  story: Story,
  holds: List<(Early, Brief)>,
) {
  expect_true_report(Story { ..story, limits: (12, 12, story.limits.2 / 3) }, holds)
}

// Nor do many have both a wet ink and wipes, and run for long enough to fill several batches.
test "whatever is spoiled, the screens are wiped after each full batch and no sooner" (
  story: Story,
  wet_ink: (Color, Few),
  wiping: (Few, Few),
) {
  wet_inks = [wet_ink] + story.wet_inks.first_items(2)
  expect_true_report(Story { ..story, inks: (story.inks.0, []), wet_inks, wiping })
}

// Here each of the early cycles is held briefly, so that wet time adds up across prints.
test "however wet shirts are held up, just those that skin over or set are lost" (
  story: Story,
  wet_ink: (Color, Few),
  holds: [Few; 24],
  limits: (Brief, Few),
) {
  expect_true_report(
    Story {
      ..story,
      wet_inks: [wet_ink] + story.wet_inks.first_items(2),
      limits: (limits.0, 12, u8(limits.1)),
    },
    List.filled_by(holds.size, at => (Early(at + 1), Brief(holds[at]))),
  )
}

// Here a count changes in each of the early cycles, to near what has been loaded by then.
test "however the counts change, each size gets its latest count and no more" (
  story: Story,
  changes: [(ShirtSize, Few); 12],
) {
  expect_true_report(story, more_changes: List.filled_by(changes.size, at => {
    (Early(at + 1), changes[at].0, Brief(at / 3 + changes[at].1))
  }))
}

// Returns what's wanted of each size once the cycle has begun. A change is refused if more of its
// size had been loaded by then, and not damaged.
fn wanted_in(cycle: Int, job: Job, changes: [Scheduled], garments: [Garment]) -> List<Int> {
  var wanted = job.order.map(line => Int(line.wanted))
  for now in 1..=cycle {
    for scheduled in changes.filter(scheduled => scheduled.cycle == now) {
      line = if scheduled.change.size_name == "small" { 0 } else { 1 }
      sound = garments.count(garment => {
        garment.line == line and garment.loaded_in < now and (garment.damage?.cycle else now) >= now
      })

      if scheduled.change.count >= sound { wanted[line] = scheduled.change.count }
    }
  }

  wanted
}

// Goes through the cycles by the rules in NOTES.md, and checks when the press stood, and what it
// loaded.
fn expect_batches(
  story: Story,
  pauses: [Pause],
  changes: [Scheduled],
  wheel: Wheel,
  machine: Machine,
) {
  everything = machine.unloaded + machine.garments.values()
  wiping = if story.wet_inks.is_empty() { none } else { story.wiping }
  var wipes = 0, wiped_away = 0
  for at, opening in machine.openings {
    cycle = at + 1
    so_far = opening.unloaded + opening.on_wheel
    var seconds =
      pauses.filter(pause => pause.cycle == cycle).map(pause => Int(pause.seconds)).max() else 0
    wanted = wanted_in(cycle, wheel.job, changes, everything)
    short_line = [0, 1].find_where(line => {
      so_far.count(garment => garment.line == line and not garment.is_damaged()) < wanted[line]
    })

    var loads = opening.is_loader_bare
      and short_line is not none
      and not (story.stop_cycle is some(stop) and stop <= cycle)

    if wiping is some((more, wipe_seconds)) {
      printed_wet = so_far.count(garment => garment.was_printed_wet)
      expect printed_wet - wiped_away <= 1 + more
      if loads and opening.on_wheel.is_empty() and printed_wet - wiped_away == 1 + more {
        wipes += 1
        wiped_away = printed_wet
        seconds += wipe_seconds
      }

      to_come =
        opening.on_wheel.count(garment => not garment.is_damaged() and not garment.was_printed_wet)
      loads = loads and printed_wet - wiped_away + to_come < 1 + more
    }

    expect opening.seconds_stood == seconds
    expect everything.first_where(garment => garment.loaded_in == cycle)?.line
      == if loads { short_line.map(line => Int(line)) } else { none }
  }

  expect wheel.wipes == wipes
}

fn expect_true_report(
  story: Story,
  more_pauses: [(Early, Brief)] = [],
  more_changes: [(Early, ShirtSize, Brief)] = [],
) {
  job = story.job()
  pauses = (story.pauses + more_pauses).map(((cycle, seconds)) => Pause { cycle, seconds })
  changes = (story.changes + more_changes).map(((cycle, size, count)) => {
    Scheduled { cycle, change: SizeChange { size_name: size.name, count } }
  })

  Run { ending, wheel, machine } = with Panel = Controls.new(story.stop_cycle, pauses, changes) {
    run(job, story.troubles(job.stations.size))
  }

  // Each garment is either perfect and counted as good, or else listed once as a loss.
  perfect = machine.unloaded.filter(garment => not garment.is_damaged())
  everything = machine.unloaded + machine.garments.values()
  expect perfect.all(garment => garment.marks == story.expected_marks())
  expect perfect.all(garment => garment.wet_layers.is_empty())
  expect perfect.all(garment => garment.laps == laps_needed(job, garment))
  expect everything.all(garment => garment.laps <= laps_needed(job, garment))
  for line in 0..2 {
    expect wheel.good[line] == perfect.count(garment => garment.line == line)
    expect wheel.good[line] + wheel.losses.count(loss => loss.line == line)
      == everything.count(garment => garment.line == line)
  }

  expect Set.of(wheel.losses.map(loss => loss.shirt)).size == wheel.losses.size

  // A loss names its own garment and size, and says when, where and how that was first damaged.
  for loss in wheel.losses {
    garment =
      everything.first_where(each => each.number == loss.shirt) else panic("no such garment")
    expect loss.line == garment.line
    expect garment.damage
      == if loss.cause is :abandoned {
        none
      } else {
        Damage { cycle: loss.cycle, station: loss.station, cause: loss.cause }
      }
  }

  expect_batches(story, pauses, changes, wheel, machine)
  if story.stop_cycle is some(cycle) { expect everything.all(garment => garment.loaded_in < cycle) }

  wanted = wanted_in(machine.turns + 1, job, changes, everything)
  expect wheel.wanted.map(count => Int(count)) == wanted

  is_filled = wheel.good == wanted
  match ending {
    :filled => expect is_filled and machine.garments.is_empty()
    :stopped =>
      expect story.stop_cycle is not none and not is_filled and machine.garments.is_empty()
    :halted(why) => expect why is :jammed(_) and story.jams.any(jam => jam.2 > 10)
  }
}

test "the operator and the stations can act in any order" {
  stop_after = 1s * each(0..12)
  (done, _, _) = simulate(
    only: [],
    () => tasks.all(
      () => run(small_job("size S 2\nsize M 9\nlimit heat 2\nlimit wet 2")),
      () => {
        _ = tasks.sleep(stop_after)
        Panel.push(:stop)
      },
      () => {
        _ = tasks.sleep(6s)
        Panel.push(:pause)
        _ = tasks.sleep(9s)
        Panel.push(:resume)
      },
    ),
  )

  expect done.ending == :stopped and done.machine.garments.is_empty()
  expect done.wheel.good.sum() == done.machine.unloaded.count(garment => not garment.is_damaged())
}

test "a count can change while the stations work, and while the operator pauses" {
  change_after = 1s * each(0..16)
  (done, _, _) = simulate(
    only: [],
    () => tasks.all(
      () => run(small_job("size S 9\nsize M 9")),
      () => {
        _ = tasks.sleep(change_after)
        Panel.add_request(:change(SizeChange { size_name: "S", count: 7 }))
        Panel.add_request(:change(SizeChange { size_name: "M", count: 0 }))
      },
      () => {
        _ = tasks.sleep(6s)
        Panel.push(:pause)
        _ = tasks.sleep(4s)
        Panel.push(:resume)
      },
    ),
  )

  expect done.ending == :filled and done.wheel.good == [7, 0] and done.wheel.loaded == 7
}
