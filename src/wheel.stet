// Keeps track of the shirts on the wheel, and decides what each station does to them. This file has
// the wheel's state, what always holds of it, and how it turns and stops. The parts have the rest.
import ./job { Count, Job, Seconds, Step }
import ./route { Setback, Visit, is_before }

part wheel/counts, wheel/laps, wheel/shirt, wheel/standing, wheel/terms, wheel/wipes, wheel/work

// What a station is told to do. A line is a position in the job's order, and so stands for a size.
pub type Action = load(line: Size) | work(Step) | unload

pub type Cause = fault | no_answer | skinned_over | scorched | ink_set | abandoned

pub data Loss { shirt: Int, line: Size, cycle: Int, station: Size, cause: Cause }

// A spoiled shirt has been counted as a loss, and is only waiting to be unloaded.
pub type Pallet = bare | sound(Shirt) | spoiled

pub type Wheel {
  pub readonly job: Job,
  pub readonly pallets: List<Pallet>,   // by the station that each is at
  pub readonly cycle: Int = 1,          // one more than the number of turns
  pub readonly seconds_stood: Int = 0,  // in this cycle
  pub readonly loaded: Int = 0,
  pub readonly wanted: List<Count>,  // by line, with any changes since the job was read
  pub readonly good: List<Int>,      // by line
  pub readonly losses: List<Loss> = [],
  pub readonly is_stopping: Bool = false,
  pub readonly wipes: Int = 0,
  pub readonly counted: Int = 0,  // the shirts that were printed on wet ink since the last wipe

  // For the proofs: the line that each shirt was loaded for, and the shirts that came off good.
  pub readonly loaded_lines: ProofOnly<List<Size>> = proof_only([]),
  pub readonly good_shirts: ProofOnly<List<Shirt>> = proof_only([]),

  // For the proofs: the numbers of the shirts that have counted.
  pub readonly batch: ProofOnly<List<Int>> = proof_only([]),

  // For the proofs: the route that `plan` shows, and the stations that have acted in this cycle.
  pub readonly plan: ProofOnly<List<Visit>>,
  pub readonly acted: ProofOnly<List<Size>> = proof_only([]),
}
  claim @pallets.size == @job.stations.size and @good.size == @job.order.size
  claim @wanted.size == @job.order.size

  // No shirt has had a step twice, out of order, or without the one before it.
  claim every pallet in @pallets {
    if pallet is :sound(shirt) {
      shirt.line < @good.size and shirt.received.is_prefix_of(@job.recipe)
    }
  }

  // This keeps the count of laps from overflowing.
  claim every pallet in @pallets {
    if pallet is :sound(shirt) { shirt.lap <= @cycle }
  }
  claim 1 <= @cycle

  // A shirt that has stood under a heater for too long has no cooling to its credit, so it can't
  // get a color or come off until it has had all of it afresh.
  claim every station, pallet in @pallets {
    if pallet is :sound(shirt) and @job.stations[station] is :work(:dry) {
      @seconds_stood <= @job.limits.warm or shirt.received.last() is not some(:cool)
    }
  }

  // No shirt goes missing.
  claim @loaded == @good.sum() + @losses.size + @pallets.count(pallet => pallet is :sound(_))

  // Each shirt that was loaded is in exactly one place: on the wheel, among the good, or lost.
  claim every number: Int {
    @pallets.count(pallet => pallet is :sound(shirt) and shirt.number == number)
        + @good_shirts.count(shirt => shirt.number == number)
        + @losses.count(loss => loss.shirt == number)
      == if 1 <= number <= @loaded { 1 } else { 0 }
  }

  // Wherever it is, it has the size that it was loaded in.
  claim @loaded_lines.size == @loaded
  claim every pallet in @pallets {
    if pallet is :sound(shirt) { @loaded_lines.get(shirt.number - 1) == shirt.line }
  }
  claim every shirt in @good_shirts { @loaded_lines.get(shirt.number - 1) == shirt.line }
  claim every loss in @losses {
    @loaded_lines.get(loss.shirt - 1) == loss.line
      and loss.line < @good.size
      and loss.station < @pallets.size
  }

  // The good counts are of those shirts, and each of them has had exactly its recipe.
  claim every line in 0..@good.size {
    @good[line] == @good_shirts.count(shirt => shirt.line == line)
  }
  claim every shirt in @good_shirts { shirt.received == @job.recipe }

  // Until it loses its cooling, a shirt gets each step just where the plan says, and a good one
  // rode the plan's laps.
  claim @plan == route.route(@job) and route.misses_no_chance(@job, @plan)
  claim every station, pallet in @pallets {
    if pallet is :sound(shirt) and shirt.setback is none {
      is_on_plan(@plan, shirt, station, @acted.has(station))
    }
  }

  claim every shirt in @good_shirts {
    if shirt.setback is none { shirt.lap == (@plan.last() else route.loading).lap }
  }

  // From where it last lost its cooling, no route would have got it further, or off any sooner.
  claim every station, pallet in @pallets {
    if pallet is :sound(shirt) and shirt.setback is some(setback) {
      setback.steps_kept <= shirt.received.size
        and setback.steps_kept < @job.recipe.size
        and every other: List<Visit> {
          if route.makes_up(@job, setback, other) {
            keeps_up_with(other, shirt, station, @acted.has(station))
          }
        }
    }
  }

  claim every shirt in @good_shirts {
    if shirt.setback is some(setback) {
      every other: List<Visit> {
        if route.makes_up(@job, setback, other) {
          shirt.lap <= (other.last() else route.loading).lap
        }
      }
    }
  }

  // The job never changes, and what has happened is never rewritten.
  claim every method {
    @job == old @job
      and (old @losses).is_prefix_of(@losses)
      and (old @loaded_lines).is_prefix_of(@loaded_lines)
      and (old @good_shirts).is_prefix_of(@good_shirts)
  }

  // No size is overfilled, even if every shirt on the wheel comes out well.
  claim every line in 0..@good.size { @good[line] + in_progress(@pallets, line) <= @wanted[line] }

  // Dry ink has no wet time left over to spoil it.
  claim every pallet in @pallets {
    if pallet is :sound(shirt) { shirt.is_wet() or shirt.wet_seconds == 0 }
  }

  // No good shirt came off wet, or had any layer stand wet for longer than the limit.
  claim every shirt in @good_shirts {
    not shirt.is_wet()
      and shirt.wet_layers.is_empty()
      and every seconds in shirt.dried_layers { seconds <= @job.limits.wet }
  }

  claim every pallet in @pallets {
    if pallet is :sound(shirt) { shirt.is_within_wet_limit(@job.limits.wet) }
  }

  // No batch is too large, even if every shirt on the wheel goes on to count.
  claim @batch.size == @counted
  claim if @job.wiping is some(wiping) { @batch.size + yet_to_count(@pallets) <= wiping.shirts }
  claim every pallet in @pallets {
    if pallet is :sound(shirt) and shirt.has_counted { @batch.has(shirt.number) }
  }

  // Only a wipe takes a shirt out of the batch, and the wheel is empty for that.
  claim every method {
    (@wipes == old @wipes and (old @batch).is_prefix_of(@batch)) or (old self).is_empty()
  }

pub fn Wheel.new(take job: Job) -> Wheel {
  claim result.job == old job
    and result.loaded == 0
    and result.cycle == 1
    and not result.is_stopping
  claim result.seconds_stood == 0 and result.pallets.all(pallet => pallet is :bare)
  claim result.acted.is_empty() and result.wipes == 0 and result.counted == 0
  claim every line, ordered in result.job.order { result.wanted[line] == ordered.wanted }

  pallets = List.filled(job.stations.size, Pallet.bare)
  wanted = job.order.map(ordered => Count(ordered.wanted))
  good = List.filled(job.order.size, 0)
  spec plan = route.route(job)
  Wheel { job, pallets, wanted, good, plan: proof_only(plan) }
}

// Writes off the shirt at the station, if there's a sound one.
fn Wheel.spoil(edit self, station: Size, cause: Cause) {
  require station < @pallets.size

  :sound(shirt) = @pallets[station] else return
  @losses.push(Loss { shirt: shirt.number, line: shirt.line, cycle: @cycle, station, cause })
  @pallets[station] = :spoiled
}

// Begins a normal stop, which can't be called off.
pub fn Wheel.stop(edit self) {
  // Every station but the loader goes on just as it would have.
  claim every station in 1..@pallets.size { @action_at(station) == (old self).action_at(station) }
  claim identical(self, Wheel { ..old self, is_stopping: true })

  @is_stopping = true
}

// Writes off every shirt that's still on the wheel.
pub fn Wheel.abandon(edit self) {
  claim @pallets.all(pallet => pallet is not :sound(_))
  claim @loaded == old @loaded
    and @good == old @good
    and @cycle == old @cycle
    and @wipes == old @wipes
  claim every at in old @losses.size..@losses.size {
    (old self).holds_lost(@losses[at]) and @losses[at].cause is :abandoned
  }

  for station in 0..@pallets.size { @spoil(station, :abandoned) }
}

// Moves each pallet on to the next station.
pub fn Wheel.turn(edit self) {
  proved require @is_work_done()

  claim @acted.is_empty()

  // A shirt that goes past the unloader begins another lap.
  claim match (old @pallets)[@pallets.size - 1] {
    :sound(shirt) => @pallets[0] is :sound(later)
      and later.lap == shirt.lap + 1
      and identical(later, Shirt { ..shirt, lap: later.lap })
    other => @pallets[0] == other
  }

  claim @pallets[1..] == (old @pallets)[..@pallets.size - 1]
  claim identical(self, Wheel {
    ..old self,
    pallets: @pallets,
    cycle: @cycle,
    acted: @acted,
    seconds_stood: 0,
  })

  claim @cycle == old @cycle + 1

  @cycle += 1
  var last = @pallets.remove(@pallets.size - 1)
  if edit last is :sound(shirt) { shirt.lap = proof_only(shirt.lap + 1) }
  @pallets.insert(0, last)
  @seconds_stood = 0
  @acted = proof_only([])
}

pub fn Wheel.is_empty(self) -> Bool { @pallets.all(pallet => pallet is :bare) }

// Whether the wheel is empty and nothing is left to load.
pub fn Wheel.is_finished(self) -> Bool {
  claim result == (@pallets.all(pallet => pallet is :bare) and (@is_stopping or @is_filled()))

  @is_empty() and (@is_stopping or @line_to_load() is none)
}
