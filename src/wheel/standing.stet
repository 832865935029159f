// What standing still does to the shirts on the wheel.
part of wheel

// Records that the press has stood still for another second, for a pause, a jam or a wipe.
pub fn Wheel.stand(edit self) {
  claim every station in 0..@pallets.size { (old self).stands_as(station, @pallets[station]) }
  claim @seconds_stood == old @seconds_stood + 1 and @cycle == old @cycle
  claim @loaded == old @loaded and @good == old @good and @is_stopping == old @is_stopping
  claim @acted == old @acted and @wipes == old @wipes and @batch == old @batch
  claim if (old self).is_work_done() { @is_work_done() }
  claim if (old self).is_empty() { @is_empty() }

  // Each new loss says where its shirt stood, and which limit it passed.
  claim every at in old @losses.size..@losses.size {
    loss = @losses[at]
    (old self).holds_lost(loss) and (old self).would_suffer(loss.station) == loss.cause
  }

  // However it got there, no shirt that's past a limit is left sound.
  claim every station, pallet in @pallets {
    if pallet is :sound(shirt) {
      shirt.wet_seconds <= @job.limits.wet
        and (@job.stations[station] is not :work(:dry) or @seconds_stood <= @job.limits.heat)
    }
  }

  if @seconds_stood >= @job.limits.warm { @undo_cooling() }
  @seconds_stood += 1
  spec reheated = @pallets
  for station in 0..@pallets.size {
    invariant @pallets[station..] == reheated[station..]
    invariant every done in 0..station { (old self).stands_as(done, @pallets[done]) }

    prove if (old @seconds_stood) >= @job.limits.warm {
      (old self).reheats_as(station, @pallets[station])
    } else {
      @pallets[station] == (old @pallets)[station]
    }

    if @damage_at(station) is some(cause) { @spoil(station, cause) }
    if edit @pallets[station] is :sound(shirt) and shirt.has_wet_ink() {
      shirt.wet_seconds += 1
      shirt.wet_layers = proof_only(shirt.wet_layers.map(seconds => seconds + 1))
    }

    prove (old self).stands_as(station, @pallets[station])
  }
}

// Takes the latest layer's cooling off the record of each shirt that's under a heater. Those stops
// are then its next steps again.
fn Wheel.undo_cooling(edit self) {
  claim identical(self, Wheel { ..old self, pallets: @pallets })
  claim every station in 0..@pallets.size { (old self).reheats_as(station, @pallets[station]) }

  for station in 0..@pallets.size {
    invariant @pallets[station..] == (old @pallets)[station..]
    invariant every done in 0..station { (old self).reheats_as(done, @pallets[done]) }

    if @job.stations[station] is :work(:dry)
        and edit @pallets[station] is :sound(shirt)
        and shirt.received.last() is some(:cool) {
      shirt.lose_cooling(station)
    }
  }
}

// Returns what spoils the shirt in the second that has just gone by, which its wet time doesn't
// have yet. A heater stays hot while the press stands, whether or not it was fired.
fn Wheel.damage_at(self, station: Size) -> Cause? {
  require station < @pallets.size

  :sound(shirt) = @pallets[station] else return none
  is_heated = @job.stations[station] is :work(:dry)
  if is_heated and @seconds_stood > @job.limits.heat { return :scorched }
  if shirt.has_wet_ink() and shirt.wet_seconds >= @job.limits.wet { return :skinned_over }

  if is_heated and @seconds_stood > @job.limits.warm and shirt.needs_wet_print(@job) {
    return :ink_set
  }

  none
}
