// The proof that no shirt rides more laps than it needs, and its terms. None of this runs.
part of wheel

// However else the stations might have been used, no shirt would have needed fewer laps than it has
// begun, given the cooling that it lost. That goes for the good shirts, and for those still on the
// wheel.
pub proof fn no_lap_is_wasted(wheel: Wheel, other: List<Visit>) {
  spec needed = (other.last() else route.loading).lap
  claim every shirt in wheel.good_shirts {
    if could_take(wheel.job, shirt, other) { shirt.lap <= needed }
  }

  claim every pallet in wheel.pallets {
    if pallet is :sound(shirt) and could_take(wheel.job, shirt, other) { shirt.lap <= needed }
  }
}

// Whether the route would finish the shirt, from its loading or from where it last lost its
// cooling.
spec fn could_take(job: Job, shirt: Shirt, other: [Visit]) -> Bool {
  if shirt.setback is some(setback) { return route.makes_up(job, setback, other) }
  other.size == job.recipe.size and route.follows_recipe(job, other)
}

// Whether the shirt has had the steps that are planned up to this stop, and no others. One that has
// had them all is still on the lap in which it got the last.
spec fn is_on_plan(plan: [Visit], shirt: Shirt, station: Size, has_acted: Bool) -> Bool {
  here = Visit { lap: shirt.lap, station }
  done = shirt.received.size
  latest = plan.get(done - 1) else route.loading
  if plan.get(done) is some(next) {
    not is_before(next, here) and if has_acted { latest == here } else { is_before(latest, here) }
  } else {
    here.lap == latest.lap
  }
}

// Whether the shirt hasn't yet passed the stop at which the other route gives its next step. One
// that has had them all is on no later a lap than that route ends on.
spec fn keeps_up_with(other: [Visit], shirt: Shirt, station: Size, has_acted: Bool) -> Bool {
  here = Visit { lap: shirt.lap, station }
  if other.get(shirt.received.size) is some(next) {
    is_before(here, next) or (here == next and not has_acted)
  } else {
    here.lap <= (other.last() else route.loading).lap
  }
}
