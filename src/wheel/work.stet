// What each station does to the pallet in front of it, from loading to unloading.
part of wheel

// Returns what the station should do to the pallet that's in front of it, if anything.
pub fn Wheel.action_at(self, station: Size) -> Action? {
  require station < @pallets.size

  claim if @is_stopping { result is not some(:load(_)) }
  claim if result is some(:work(step)) { @job.stations[station] == :work(step) }

  // A station does a shirt's next step if it can, and only that. A shirt comes off as soon as it's
  // finished or spoiled, and not before.
  claim match @pallets[station] {
    :sound(shirt) => if @job.recipe.get(shirt.received.size) is some(next) {
      result == if @job.stations[station] == :work(next) { Action.work(next) } else { none }
    } else {
      result == if station == @pallets.size - 1 { Action.unload } else { none }
    }
    :spoiled => result == if station == @pallets.size - 1 { Action.unload } else { none }
    :bare => result is none or (station == 0 and result is some(:load(_)))
  }

  // Unless the press is stopping or the batch is full, a bare pallet at the loader gets a shirt
  // while any size is short.
  claim if station == 0 and @pallets[0] is :bare and not @is_stopping and not @is_batch_full() {
    result is some(:load(_))
      or every line in 0..@good.size { @good[line] + in_progress(@pallets, line) == @wanted[line] }
  }

  match (@job.stations[station], @pallets[station]) {
    (:load, :bare) if not @is_stopping and not @is_batch_full() => :load(try @line_to_load())
    (:work(step), :sound(shirt)) if @job.recipe.get(shirt.received.size) == step => :work(step)
    (:unload, :sound(shirt)) if shirt.received.size == @job.recipe.size => :unload
    (:unload, :spoiled) => :unload
    else => none
  }
}

// Records that the station has carried out its action, with a fault if it has one.
pub fn Wheel.record(edit self, station: Size, action: Action, fault: Cause?) {
  require station < @pallets.size
  proved require @action_at(station) == action
  proved require not @acted.has(station)  // Otherwise one stop at a cooler could count as two.

  claim @acted == old @acted + [station]
  claim if action is :unload { @pallets[station] is :bare }

  // A shirt only counts as good if it's unloaded without a fault, and has had exactly its recipe.
  claim every line in 0..@good.size {
    is_good = action is :unload and fault is none and (old self).holds_finished(station, line)
    @good[line] == (old @good)[line] + if is_good { 1 } else { 0 }
  }

  // A shirt starts with nothing, and receives just what its stations have done.
  claim if @pallets[station] is :sound(shirt) {
    match action {
      :load(line) => shirt.number == @loaded
        and shirt.line == line
        and shirt.received.is_empty()
        and shirt.setback is none
        and not shirt.has_counted
      :work(step) => (old @pallets)[station] is :sound(earlier)
        and shirt.number == earlier.number
        and shirt.line == earlier.line
        and shirt.setback == earlier.setback
        and shirt.received == earlier.received + [step]
        and keeps_layer_clocks(earlier, step, shirt)
        and shirt.has_counted == (earlier.has_counted or is_wet_print(earlier, action))
      :unload => false
    }
  }

  claim every other in 0..@pallets.size {
    other == station or @pallets[other] == (old @pallets)[other]
  }

  // No other station's work changes, apart from which size the loader would load.
  claim @is_stopping == old @is_stopping and @pallets.size == old @pallets.size
  claim every other in 1..@pallets.size {
    other == station or @action_at(other) == (old self).action_at(other)
  }

  // A shirt that's involved in a fault is never sound afterward.
  claim if fault is not none { @pallets[station] is not :sound(_) }

  // Without a fault, nothing is spoiled. A print leaves its shirt's wet time running, and any other
  // work leaves it none. No other clock changes.
  claim if fault is none and action is not :unload {
    @pallets[station] is :sound(shirt)
      and shirt.wet_seconds
        == if action is :work(:print(_)) and (old @pallets)[station] is :sound(earlier) {
          earlier.wet_seconds
        } else {
          0
        }
  }

  claim @cycle == old @cycle and @seconds_stood == old @seconds_stood

  // A shirt that's printed on its wet ink is in the batch, even after a fault. It joins just once,
  // and nothing else joins.
  claim @wipes == old @wipes
  claim if (old @pallets)[station] is :sound(shirt) and is_wet_print(shirt, action) {
    @batch.has(shirt.number)
      and @batch == if shirt.has_counted { old @batch } else { old @batch + [shirt.number] }
  } else {
    @batch == old @batch
  }

  // A shirt gets its number and its size as it's loaded.
  claim @loaded_lines
    == if action is :load(line) { old @loaded_lines + [line] } else { old @loaded_lines }

  // A fault lists the station's own shirt as lost, unless it was spoiled already.
  claim if fault is some(cause) and (old @pallets)[station] is not :spoiled {
    @losses.size == old @losses.size + 1
      and @losses.last() is some(loss)
      and (loss.cycle, loss.station, loss.cause) == (@cycle, station, cause)
      and loss.shirt
        == if (old @pallets)[station] is :sound(shirt) { shirt.number } else { @loaded }
  } else {
    @losses == old @losses
  }

  @acted = proof_only(@acted + [station])
  match action {
    :load(line) => {
      @loaded += 1
      @loaded_lines = proof_only(@loaded_lines + [line])
      @pallets[station] = :sound(Shirt { number: @loaded, line })
    }
    :work(step) => if edit @pallets[station] is :sound(shirt) {
      if shirt.needs_wet_print(@job) and not shirt.has_counted {
        shirt.has_counted = true
        @counted += 1
        @batch = proof_only(@batch + [shirt.number])
      }

      shirt.receive(step)
    }
    :unload => {}
  }

  if fault is some(cause) { @spoil(station, cause) }
  if action is :unload {
    if @pallets[station] is :sound(shirt) {
      @good[shirt.line] += 1
      @good_shirts = proof_only(@good_shirts + [shirt])
    }

    @pallets[station] = :bare
  }
}
