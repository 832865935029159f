// Shows the wheel as it runs, with a row for each cycle and a column for each station.
import unicode
import ./drive { Display }
import ./job { Job }
import ./wheel { Action, Pallet, Wheel }

const narrowest_column = 6

pub data Watch { is_on: Bool }

pub Watch is Display {
  fn show(self, wheel: Wheel, actions: [Action?]) {
    if not @is_on { return }
    if wheel.cycle == 1 {
      Console.print(row(wheel.job, "cycle", wheel.job.stations.map(station => station.label())))
    }

    cells = List.filled_by(actions.size, at => cell(wheel.pallets[at], actions[at]))
    Console.print(row(wheel.job, "{wheel.cycle}", cells))
  }
}

fn cell(pallet: Pallet, action: Action?) -> Text {
  match pallet {
    :sound(shirt) => if action is none { "#{shirt.number}" } else { "#{shirt.number}*" }
    :spoiled => "x"
    :bare => if action is none { "." } else { "off" }
  }
}

fn row(job: Job, heading: Str, cells: [Text]) -> Text {
  var line = heading.pad_start(5)
  for at, text in cells {
    width = max(unicode.display_width(job.stations[at].label()), narrowest_column)
    line.add("  {text}{" ".repeat(max(width - unicode.display_width(text), 0))}")
  }

  line.trim_end()
}
