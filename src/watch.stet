// Shows the wheel as it runs, with a row for each cycle and a column for each station.
import io
import unicode
import ./drive { Display }
import ./job { Job }
import ./operator
import ./wheel { Action, Pallet, Wheel }

const narrowest_column = 6

pub data Watch { is_on: Bool }

pub Watch is Display {
  fn show(edit self, wheel: Wheel, actions: [Action?]) -> Display.show {
    if not @is_on { return :shown }
    io.write_stdout(cycle_text(wheel, actions)) catch e {
      @is_on = false
      operator.stop_for_lost_output(e)
    }

    :shown
  }
}

fn cycle_text(wheel: Wheel, actions: [Action?]) -> Text {
  cells = List.filled_by(actions.size, at => cell(wheel.pallets[at], actions[at]))
  text = "{row(wheel.job, "{wheel.cycle}", cells)}\n"
  if wheel.cycle > 1 { return text }
  "{row(wheel.job, "cycle", wheel.job.stations.map(station => station.label()))}\n{text}"
}

fn cell(pallet: Pallet, action: Action?) -> Text {
  match pallet {
    :sound(shirt) => if action is none { "#{shirt.number}" } else { "#{shirt.number}*" }
    :spoiled => "x"
    :bare => if action is none { "." } else { "off" }
  }
}

fn row(job: Job, heading: Str, cells: [Text]) -> Text {
  var line = heading.pad_start(5)
  for at, text in cells {
    width = max(unicode.display_width(job.stations[at].label()), narrowest_column)
    line.add("  {text}{" ".repeat(max(width - unicode.display_width(text), 0))}")
  }

  line.trim_end()
}
