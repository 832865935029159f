// What standing still does to the shirts on the wheel.
part of wheel

// Records that the press has stood still for another second, for a pause, a jam or a wipe.
pub fn Wheel.stand(edit self) {
  claim every station in 0..@pallets.size { (old self).stands_as(station, @pallets[station]) }
  claim @seconds_stood == old @seconds_stood + 1 and @cycle == old @cycle
  claim @loaded == old @loaded and @good == old @good and @is_stopping == old @is_stopping
  claim @acted == old @acted and @wipes == old @wipes and @batch == old @batch
  claim if (old self).is_work_done() { @is_work_done() }
  claim if (old self).is_empty() { @is_empty() }

  // Each new loss says where its shirt stood, and which limit it passed.
  claim every at in old @losses.size..@losses.size {
    loss = @losses[at]
    (old self).holds_lost(loss) and (old self).would_suffer(loss.station) == loss.cause
  }

  // However it got there, no shirt that's past a limit is left sound.
  claim every station, pallet in @pallets {
    if pallet is :sound(shirt) {
      shirt.wet_seconds <= @job.limits.wet
        and (@job.stations[station] is not :work(:dry) or @seconds_stood <= @job.limits.heat)
    }
  }

  for station in 0..@pallets.size { @stand_at(station) }

  @seconds_stood += 1
}

// Gives the shirt at the station, if there's a sound one, the second that's going by.
fn Wheel.stand_at(edit self, station: Size) {
  require station < @pallets.size

  claim (old self).stands_as(station, @pallets[station])
  claim identical(self, Wheel { ..old self, pallets: @pallets, losses: @losses })

  :sound(shirt) = edit @pallets[station] else return

  // The shirt's two times, with this second. A heater stays hot whether or not it was fired.
  heated_seconds = if @job.stations[station] is :work(:dry) { @seconds_stood + 1 } else { 0 }
  wet_seconds = if shirt.has_wet_ink() { shirt.wet_seconds + 1 } else { 0 }

  if heated_seconds > @job.limits.heat { return @spoil(station, :scorched) }
  if wet_seconds > @job.limits.wet { return @spoil(station, :skinned_over) }
  if heated_seconds > @job.limits.warm {
    if shirt.needs_wet_print(@job) { return @spoil(station, :ink_set) }
    if shirt.received.last() is some(:cool) { shirt.lose_cooling(station) }
  }

  shirt.wet_seconds = wet_seconds
  shirt.wet_layers = proof_only(shirt.wet_layers.map(seconds => seconds + 1))
}
