// The text that the command prints. People count stations from 1.
import ./job { Job }
import ./route

pub fn plan(job: Job) -> Text {
  var text = laps_line(job), lap = 0
  for at, visit in route.route(job) {
    text.add(if visit.lap == lap { ", " } else { "\n  lap {visit.lap}: " })
    text.add("{job.recipe[at].label()} at {visit.station + 1}")
    lap = visit.lap
  }

  text
}

fn laps_line(job: Job) -> Text { "Each shirt needs {route.laps(job).with_noun("lap")}." }
