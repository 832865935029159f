// A press that keeps its own record of what happens to each garment, and fails the test if the
// controller does anything unsafe. It knows nothing of the controller's bookkeeping.
import tasks
import ./job { Limits, Station, Step }
import ./press { Press }
import ./wheel { Action, Cause }

pub data Damage { cycle: Int, station: Int, cause: Cause }

// Where a garment lost its cooling, and how many marks that left it.
pub data Setback { lap: Int, station: Int, marks_kept: Int }

pub data Garment {
  number: Int,
  line: Int,
  loaded_in: Int,  // a cycle
  laps: Int = 0,
  marks: List<Step> = [],  // without any cooling that a heater has undone
  setbacks: List<Setback> = [],
  wet_layers: List<Int> = [],  // how long each has stood
  was_printed_wet: Bool = false,
  heated_seconds: Int = 0,
  damage: Damage? = none,  // the first that it suffered
}

pub fn Garment.is_damaged(self) -> Bool { @damage is not none }

fn Garment.suffer(edit self, cycle: Int, station: Int, cause: Cause) {
  if @damage is none { @damage = Damage { cycle, station, cause } }
}

fn Garment.warm_up(edit self, station: Int) {
  marks_kept = @marks.find_last_where(mark => mark is not :cool).map(at => at + 1) else 0
  if marks_kept == @marks.size { return }
  @marks.truncate(marks_kept)
  @setbacks.push(Setback { lap: @laps + 1, station, marks_kept })
}

// What goes wrong at a station in a cycle. A jam lasts for some seconds of standing.
pub type Trouble = fault | silence | jam(seconds: u8)

// How things stood in a cycle, as the stations were about to fire.
pub data Opening {
  seconds_stood: Int,
  is_loader_bare: Bool,
  on_wheel: List<Garment>,
  unloaded: List<Garment>,
}

pub data Machine {
  stations: List<Station>,
  recipe: List<Step> = [],
  limits: Limits = Limits {},
  troubles: Map<(Int, Int), Trouble>,   // by cycle and station
  garments: Map<Int, Garment> = Map(),  // by pallet
  unloaded: List<Garment> = [],
  openings: List<Opening> = [],
  turns: Int = 0,
  seconds_stood: Int = 0,  // since a station last fired or the wheel turned
  longest_stand: Int = 0,
  fired: Set<Int> = Set(),  // in this cycle
  working: Set<Int> = Set(),
  most_working: Int = 0,
  confirmed: Set<Int> = Set(),
}

pub shared port Floor = Machine { begin, end, sense, rotate, tick, snapshot }

fn Machine.pallet_at(self, station: Int) -> Int { (station - @turns).floor_mod(@stations.size) }

// A cycle opens with its first firing, or with the first check if no station has work.
fn Machine.open_cycle(edit self) {
  if @openings.size > @turns { return }
  @openings.push(Opening {
    seconds_stood: @seconds_stood,
    is_loader_bare: not @garments.has(@pallet_at(0)),
    on_wheel: @garments.values(),
    unloaded: @unloaded,
  })
}

// Returns how long the station will take. The times differ, so that they end in different orders.
fn Machine.begin(edit self, cycle: Int, station: Int) -> Duration {
  expect cycle == @turns + 1 and not @fired.has(station)
  @open_cycle()
  @fired.add(station)
  @working.add(station)
  @most_working = max(@most_working, @working.size)
  @confirmed = Set()
  @seconds_stood = 0
  if @troubles.get((cycle, station)) is some(:silence) {
    1h
  } else {
    1s * (1 + (cycle + station) % 3)
  }
}

// Returns whether there was a fault.
fn Machine.end(edit self, station: Int, action: Action) -> Bool {
  @working.swap_remove(station)
  pallet = @pallet_at(station)
  if action is :load(line) {
    expect @stations[station] is :load and not @garments.has(pallet)
    number = @garments.size + @unloaded.size + 1
    @garments[pallet] = Garment { number, line, loaded_in: @turns + 1 }
  }

  is_fault = @troubles.get((@turns + 1, station)) is some(:fault)
  edit garment = @garments.get(pallet) else panic("a station fired on a bare pallet")
  if is_fault { garment.suffer(@turns + 1, station, :fault) }
  match action {
    :load(_) => {}
    :work(step) => {
      expect @stations[station] == :work(step)
      garment.marks.push(step)
      if step is :print(_) {
        if garment.wet_layers.size > 0 { garment.was_printed_wet = true }
        garment.wet_layers.push(0)
      }

      if step is :dry { garment.wet_layers = [] }
    }
    :unload => {
      expect @stations[station] is :unload
      @unloaded.push(@garments.swap_remove(pallet) else panic("it was just found"))
    }
  }

  is_fault
}

fn Machine.sense(edit self, station: Int) -> Bool {
  @open_cycle()
  trouble = @troubles.get((@turns + 1, station))
  if trouble is some(:jam(seconds)) and @seconds_stood < seconds { return false }
  if @working.has(station) { return false }
  @confirmed.add(station)
  true
}

fn Machine.rotate(edit self) {
  expect @working.is_empty() and @confirmed.size == @stations.size
  @confirmed = Set()
  @seconds_stood = 0
  @fired = Set()
  @turns += 1
  for _, edit garment in @garments { garment.heated_seconds = 0 }
  if edit @garments.get(@pallet_at(@stations.size - 1)) is some(garment) { garment.laps += 1 }
}

fn Machine.tick(edit self) {
  @confirmed = Set()
  @seconds_stood += 1
  @longest_stand = max(@longest_stand, @seconds_stood)
  for at, station in @stations {
    edit garment = @garments.get(@pallet_at(at)) else continue
    if station is :work(:dry) { garment.heated_seconds += 1 }
    for edit seconds in garment.wet_layers { seconds += 1 }
    is_skinned = garment.wet_layers.any(seconds => seconds > @limits.wet)
    if garment.heated_seconds > @limits.warm { garment.warm_up(at) }
    if garment.heated_seconds > @limits.heat { garment.suffer(@turns + 1, at, :scorched) }
    if is_skinned { garment.suffer(@turns + 1, at, :skinned_over) }

    needs_color = @recipe.get(garment.marks.size) is some(:print(_))
    if garment.heated_seconds > @limits.warm and garment.wet_layers.size > 0 and needs_color {
      garment.suffer(@turns + 1, at, :ink_set)
    }
  }
}

fn Machine.snapshot(self) -> Machine { self }

pub data FakePress {}

pub FakePress is Press {
  fn fire(self, cycle: Int, station: Size, action: Action) -> Press.fire {
    _ = tasks.sleep(Floor.begin(cycle, station))
    if Floor.end(station, action) { :fault } else { :done }
  }

  fn is_clear(self, _cycle: Int, station: Size) -> Bool { Floor.sense(station) }

  fn turn(self) -> Press.turn {
    Floor.rotate()
    :turned
  }

  fn stand(self) -> Press.stand {
    _ = tasks.sleep(1s)
    Floor.tick()
    :stood
  }
}
