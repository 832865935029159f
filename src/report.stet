// The text that the command prints. People count stations from 1.
import unicode
import ./drive { Ending }
import ./job { Job }
import ./route
import ./wheel { Cause, Wheel }

pub fn plan(job: Job) -> Text {
  var text = laps_line(job), lap = 0
  for at, visit in route.route(job) {
    text.add(if visit.lap == lap { ", " } else { "\n  lap {visit.lap}: " })
    text.add("{job.recipe[at].label()} at {visit.station + 1}")
    lap = visit.lap
  }

  text
}

pub fn laps_line(job: Job) -> Text { "Each shirt needs {route.laps(job).with_noun("lap")}." }

// How the run ended, the shirts by size, and every loss.
pub fn summary(wheel: Wheel, ending: Ending) -> Text {
  wipes = if wheel.wipes == 0 { "" } else { " and {wheel.wipes.with_noun("wipe")}" }
  headline = "{describe_ending(wheel.job, ending)} after {wheel.cycle.with_noun("cycle")}{wipes}."
  losses = if wheel.losses.is_empty() { "No shirts were lost.\n" } else { loss_table(wheel) }
  "{headline}\n\n{size_table(wheel)}\n{losses}".trim_end()
}

fn describe_ending(job: Job, ending: Ending) -> Text {
  match ending {
    :filled => "Order filled"
    :stopped => "Stopped"
    :halted(:by_operator) => "Halted by the operator"
    :halted(:jammed(station)) => "Halted by a jam at station {station_name(job, station)}"
    :halted(:silent_station(station)) =>
      "Halted by no answer from station {station_name(job, station)}"
    :halted(:wheel_failed) => "Halted by a failure of the wheel"
  }
}

fn size_table(wheel: Wheel) -> Text {
  var rows: List<List<Text>> = [["size", "wanted", "good", "lost", "short"]]
  for line, ordered in wheel.job.order {
    lost = wheel.losses.count(loss => loss.line == line)
    rows.push(size_row(ordered.size_name, wheel.wanted[line], wheel.good[line], lost))
  }

  wanted = wheel.wanted.sum(count => Int(count))
  rows.push(size_row("total", wanted, wheel.good.sum(), wheel.losses.size))
  unicode.format_table(rows, [:left, :right, :right, :right, :right])
}

fn size_row(name: Str, wanted: Int, good: Int, lost: Int) -> List<Text> {
  [name, "{wanted}", "{good}", "{lost}", "{wanted - good}"]
}

fn loss_table(wheel: Wheel) -> Text {
  var rows: List<List<Text>> = [["lost shirt", "size", "cycle", "station", "cause"]]
  for loss in wheel.losses {
    rows.push([
      "#{loss.shirt}",
      wheel.job.order[loss.line].size_name,
      "{loss.cycle}",
      station_name(wheel.job, loss.station),
      describe_cause(loss.cause),
    ])
  }

  unicode.format_table(rows, [:left, :left, :right])
}

table describe_cause(cause: Cause) -> Str {
  :fault        => "station fault"
  :no_answer    => "no answer from the station"
  :skinned_over => "wet ink skinned over"
  :scorched     => "scorched under the heater"
  :ink_set      => "wet ink set under the heater"
  :abandoned    => "left on the wheel"
}

fn station_name(job: Job, station: Size) -> Text {
  "{station + 1} ({job.stations[station].label()})"
}
