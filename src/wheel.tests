import ./job_file
import ./sample_jobs { five_stations }

// A press on which a shirt needs two laps, for the second stop of its cooling.
fn small_wheel(sizes: Str) -> Wheel {
  Wheel.new(job_file.parse("{five_stations}ink red cool 2\n{sizes}"))
}

// Runs one cycle, and returns what the stations did.
pub fn run_cycle(edit wheel: Wheel, faulty_station: Int? = none) -> List<Action> {
  var actions = List<Action>()
  for station in 0..wheel.pallets.size {
    action = wheel.action_at(station) else continue
    wheel.record(station, action, if faulty_station == station { :fault } else { none })
    actions.push(action)
  }

  wheel.turn()
  actions
}

fn Wheel.run_to_end(edit self) -> List<Action> {
  var actions = List<Action>()
  while not @is_finished() { actions.append(run_cycle(edit self)) }
  actions
}

test "a shirt rides past the stations that it has no use for" {
  var wheel = small_wheel("size M 1")
  expect wheel.run_to_end()
    == [:load(0), :work(:print("red")), :work(:dry), :work(:cool), :work(:cool), :unload]
  expect wheel.good == [1] and wheel.cycle == 11
}

test "sizes are loaded in order, onto bare pallets only" {
  var wheel = small_wheel("size S 4\nsize M 3")
  loads = wheel.run_to_end().filter(action => action is :load(_))
  expect loads == [:load(0), :load(0), :load(0), :load(0), :load(1), :load(1), :load(1)]
  expect wheel.good == [4, 3] and wheel.losses.is_empty()
}

test "a fault at any station loses the shirt, and another of its size is loaded" {
  (cycle, station) = each((1, 0), (2, 1), (3, 2), (4, 3), (10, 4))
  var wheel = small_wheel("size S 1\nsize M 1")
  for _ in 1..cycle { _ = run_cycle(edit wheel) }
  _ = run_cycle(edit wheel, faulty_station: station)
  _ = wheel.run_to_end()
  expect wheel.losses == [Loss { shirt: 1, line: 0, cycle, station, cause: :fault }]
  expect wheel.good == [1, 1] and wheel.loaded == 3
}

test "a spoiled shirt gets no more work, and a fault as it comes off doesn't count it twice" {
  var wheel = small_wheel("size M 1")
  _ = run_cycle(edit wheel, faulty_station: 0)
  expect run_cycle(edit wheel) == [:load(0)]
  expect run_cycle(edit wheel) == [:work(:print("red"))]
  expect run_cycle(edit wheel) == [:work(:dry)]
  expect run_cycle(edit wheel, faulty_station: 4) == [:work(:cool), :unload]
  expect wheel.losses.size == 1
}

test "a size that's raised is loaded ahead of later sizes" {
  var wheel = small_wheel("size S 1\nsize M 3")
  for _ in 0..2 { _ = run_cycle(edit wheel) }
  expect wheel.set_wanted(0, 2)
  expect wheel.run_to_end().filter(action => action is :load(_)) == [:load(0), :load(1), :load(1)]
  expect wheel.good == [2, 3] and wheel.is_filled()
}

test "a size can be lowered to its good and unspoiled shirts, and no further" {
  var wheel = small_wheel("size M 9")
  for _ in 0..10 { _ = run_cycle(edit wheel) }
  _ = run_cycle(edit wheel, faulty_station: 0)

  // Two shirts are good, three are on their second lap, and the sixth is spoiled.
  expect not wheel.set_wanted(0, each(0..5)) and wheel.wanted == [9]
  expect wheel.set_wanted(0, 5)
  _ = wheel.run_to_end()
  expect wheel.good == [5] and wheel.loaded == 6 and wheel.is_filled()
}

// Stands for that long, and returns all the losses so far.
fn Wheel.stand_for(edit self, seconds: Int) -> List<(Int, Cause)> {
  for _ in 0..seconds { @stand() }
  @losses.map(loss => (loss.shirt, loss.cause))
}

test "standing spoils just the wet shirts and the heated ones, each once it's past its limit" {
  var wheel = small_wheel("size M 9\nlimit heat 5\nlimit wet 8")
  for _ in 0..4 { _ = run_cycle(edit wheel) }

  // Shirt 4 has just been printed, 3 is under the heater, 2 is cooling and 1 is at the unloader.
  wheel.record(1, :work(:print("red")), none)
  expect wheel.stand_for(5) == []
  expect wheel.stand_for(1) == [(3, :scorched)]
  expect wheel.stand_for(2) == [(3, :scorched)]
  expect wheel.stand_for(1) == [(3, :scorched), (4, :skinned_over)]
  expect wheel.stand_for(1000).size == 2
}

test "wet time adds up across cycles, and heat doesn't" {
  var wheel = small_wheel("size M 2\nlimit heat 5\nlimit wet 8")
  for _ in 0..2 { _ = run_cycle(edit wheel) }
  wheel.record(1, :work(:print("red")), none)
  expect wheel.stand_for(5) == []
  _ = run_cycle(edit wheel)
  expect wheel.stand_for(3) == []
  expect wheel.stand_for(1) == [(2, :skinned_over)]
}

test "each layer has its own wet time" {
  var wheel = small_wheel("ink red cool 0\nsize M 1\nlimit wet 8\nlimit warm 8")
  while not wheel.is_finished() {
    _ = run_cycle(edit wheel)
    expect wheel.stand_for(8) == []
  }
}
