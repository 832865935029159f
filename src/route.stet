// Works out where a shirt gets each step of its recipe, and so how many laps it needs.
import ./job { Job, Station, Step }

// A stop on a shirt's ride. Laps count from 1, and stations from 0.
pub data Visit { lap: Int, station: Int }

pub const loading = Visit { lap: 1, station: 0 }

pub spec fn is_before(first: Visit, second: Visit) -> Bool {
  first.lap < second.lap or (first.lap == second.lap and first.station < second.station)
}

spec fn does(stations: [Station], visit: Visit, step: Step) -> Bool {
  0 <= visit.station < stations.size and stations[visit.station] == :work(step)
}

// Whether a shirt that's worked on at these visits gets the first steps of its recipe, in order.
pub spec fn follows_recipe(job: Job, visits: [Visit]) -> Bool {
  visits.size <= job.recipe.size and every at in 0..visits.size {
    does(job.stations, visits[at], job.recipe[at])
      and is_before(if at == 0 { loading } else { visits[at - 1] }, visits[at])
  }
}

// Whether these visits give the whole recipe, and pass no station that could do the next step.
pub spec fn misses_no_chance(job: Job, visits: [Visit]) -> Bool {
  visits.size == job.recipe.size and follows_recipe(job, visits) and every at in 0..visits.size {
    every other: Visit {
      if does(job.stations, other, job.recipe[at])
          and is_before(if at == 0 { loading } else { visits[at - 1] }, other) {
        not is_before(other, visits[at])
      }
    }
  }
}

// Where a shirt lost its cooling, and how many steps of its recipe that left it.
pub data Setback { visit: Visit, steps_kept: Size }

// Whether a shirt that's worked on at these visits gets the rest of its recipe after the setback,
// in order. The visits for the steps that it kept don't matter.
pub spec fn makes_up(job: Job, setback: Setback, visits: [Visit]) -> Bool {
  visits.size == job.recipe.size and every at in setback.steps_kept..visits.size {
    does(job.stations, visits[at], job.recipe[at])
      and is_before(
        if at == setback.steps_kept { setback.visit } else { visits[at - 1] },
        visits[at],
      )
  }
}

// Returns the visit at which an undisturbed shirt gets each step.
pub fn route(job: Job) -> List<Visit> {
  claim never panics
  claim terminates
  claim result.size == job.recipe.size and follows_recipe(job, result)
  claim misses_no_chance(job, result)

  // No other route gets to any step sooner, so none has fewer laps.
  claim every other: List<Visit> {
    if other.size == result.size and follows_recipe(job, other) {
      every at in 0..result.size { not is_before(other[at], result[at]) }
    }
  }

  var visits = List<Visit>()
  for step in job.recipe {
    invariant every other: List<Visit> {
      if other.size == job.recipe.size and follows_recipe(job, other) {
        every at in 0..visits.size { not is_before(other[at], visits[at]) }
      }
    }

    visits.push(next_visit(job.stations, visits.last() else loading, step))
  }

  visits
}

// Returns the first visit after `previous` to a station that does the step.
fn next_visit(stations: [Station], previous: Visit, step: Step) -> Visit {
  require stations.has(:work(step))
  claim does(stations, result, step) and is_before(previous, result)
  claim every other: Visit {
    if does(stations, other, step) and is_before(previous, other) { not is_before(other, result) }
  }

  for at, station in stations {
    if at > previous.station and station == :work(step) {
      return Visit { lap: previous.lap, station: at }
    }
  }

  station = stations.find(:work(step)) else panic("a job has a station for each step")
  Visit { lap: previous.lap + 1, station }
}

pub fn laps(job: Job) -> Int {
  claim result == if route(job).last() is some(visit) { visit.lap } else { 1 }

  (route(job).last() else loading).lap
}
