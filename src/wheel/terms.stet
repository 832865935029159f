// The terms in which the wheel's claims are written. None of this runs. They check the code by
// saying the same things another way, so don't merge them with it.
part of wheel

spec fn Shirt.is_wet(self) -> Bool { @received.last() is some(:print(_)) }

spec fn is_wet_print(shirt: Shirt, action: Action) -> Bool {
  shirt.is_wet() and action is :work(:print(_))
}

// Whether the step starts a clock for a new layer, or stops those of the wet ones, and resets none.
spec fn keeps_layer_clocks(shirt: Shirt, step: Step, later: Shirt) -> Bool {
  match step {
    :print(_) =>
      later.wet_layers == shirt.wet_layers + [0] and later.dried_layers == shirt.dried_layers
    :dry =>
      later.wet_layers.is_empty() and later.dried_layers == shirt.dried_layers + shirt.wet_layers
    :cool => later.wet_layers == shirt.wet_layers and later.dried_layers == shirt.dried_layers
  }
}

// Whether no layer has stood wet for too long. The one clock that the code keeps is behind none of
// the wet layers' own.
spec fn Shirt.is_within_wet_limit(self, limit: Int) -> Bool {
  0 <= @wet_seconds <= limit
    and (@is_wet() or @wet_layers.is_empty())
    and every seconds in @wet_layers { seconds <= @wet_seconds }
    and every seconds in @dried_layers { seconds <= limit }
}

spec fn Wheel.holds_finished(self, station: Int, line: Int) -> Bool {
  @pallets.get(station) is some(:sound(shirt))
    and shirt.line == line
    and shirt.received == @job.recipe
}

// The shirt at a station, as a loss would list it now.
spec fn Wheel.holds_lost(self, loss: Loss) -> Bool {
  loss.cycle == @cycle
    and @pallets.get(loss.station) is some(:sound(shirt))
    and (loss.shirt, loss.line) == (shirt.number, shirt.line)
}

// Whether no sound shirt is still waiting to be worked on or unloaded where it is.
pub spec fn Wheel.is_work_done(self) -> Bool {
  every station in 0..@pallets.size {
    if @pallets[station] is :sound(_) and @action_at(station) is some(action) {
      action is :work(_) and @acted.has(station)
    }
  }
}

pub spec fn Wheel.differs_only_in_wanted(self, earlier: Wheel) -> Bool {
  identical(self, Wheel { ..earlier, wanted: @wanted })
}

// Whether `now` is what a second of standing makes of the pallet at the station. A shirt is spoiled
// if it passes the wet or the heat limit. Past the warm limit it's spoiled if its ink sets, or else
// loses any cooling. Otherwise nothing about it changes but its wet time.
spec fn Wheel.stands_as(self, station: Int, now: Pallet) -> Bool {
  some(:sound(shirt)) = @pallets.get(station) else return @pallets.get(station) == now
  if @would_suffer(station) is not none { return now is :spoiled }
  if @would_reheat(station, shirt) {
    return now is :sound(later) and is_uncooled(shirt, station, later)
  }

  now is :sound(later)
    and identical(later, Shirt {
      ..shirt,
      wet_seconds: later.wet_seconds,
      wet_layers: later.wet_layers,
    })
    and later.wet_layers == shirt.wet_layers.map(seconds => seconds + 1)
    and later.wet_seconds == shirt.wet_seconds + if shirt.is_wet() { 1 } else { 0 }
}

// What one more second would do to the shirt at the station, if it would spoil it.
spec fn Wheel.would_suffer(self, station: Int) -> Cause? {
  some(:sound(shirt)) = @pallets.get(station) else return none
  if @would_scorch(station) { return :scorched }
  if @would_skin_over(shirt) { return :skinned_over }
  if @would_set(station, shirt) { :ink_set } else { none }
}

// Whether one more second of standing takes the shirt at the station past the job's heat limit.
spec fn Wheel.would_scorch(self, station: Int) -> Bool {
  @job.stations.get(station) is some(:work(:dry)) and @seconds_stood >= @job.limits.heat
}

spec fn Wheel.would_skin_over(self, shirt: Shirt) -> Bool {
  shirt.is_wet() and shirt.wet_seconds >= @job.limits.wet
}

// Whether one more second sets wet ink that another color has yet to be printed on.
spec fn Wheel.would_set(self, station: Int, shirt: Shirt) -> Bool {
  @job.stations.get(station) is some(:work(:dry))
    and @seconds_stood >= @job.limits.warm
    and shirt.is_wet()
    and @job.recipe.get(shirt.received.size) is some(:print(_))
}

spec fn Wheel.would_reheat(self, station: Int, shirt: Shirt) -> Bool {
  @job.stations.get(station) is some(:work(:dry))
    and @seconds_stood >= @job.limits.warm
    and shirt.received.last() is some(:cool)
}

// Whether `later` has lost all the cooling of the shirt's latest layer, and nothing else.
spec fn is_uncooled(shirt: Shirt, station: Int, later: Shirt) -> Bool {
  identical(later, Shirt { ..shirt, received: later.received, setback: later.setback })
    and later.setback is some(setback)
    and (setback.visit.lap, setback.visit.station) == (shirt.lap, station)
    and setback.steps_kept == later.received.size
    and later.received.is_prefix_of(shirt.received)
    and later.received.last() is not some(:cool)
    and every at in later.received.size..shirt.received.size { shirt.received[at] is :cool }
}
