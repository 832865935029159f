// Shows the wheel as it runs, with a row for each cycle and a column for each station.
import io
import tasks
import unicode
import ./drive { Display }
import ./job { Job }
import ./notices
import ./operator
import ./wheel { Action, Pallet, Wheel }

const narrowest_column = 6
const panel_interval = 100ms  // between looks at the panel, while a row waits for its reader

pub data Watch { is_on: Bool }

pub Watch is Display {
  fn show(edit self, wheel: Wheel, actions: [Action?], is_still: Bool) -> Display.show {
    claim before notices.confirm_pause() { is_still }

    if not @is_on { return :shown }
    write_row(cycle_text(wheel, actions), is_still) catch e {
      @is_on = false
      operator.stop_for_lost_output(e)
    }

    :shown
  }
}

// The reader may keep the controller waiting for ever, so a pause is confirmed from here meanwhile.
fn write_row(text: Str, is_still: Bool) {
  if not is_still { return io.write_stdout(text) }
  tasks.cancel_when(
    () => io.write_stdout(text),
    () => {
      while tasks.sleep(panel_interval) is :woke { notices.confirm_pause() }
    },
  )
}

fn cycle_text(wheel: Wheel, actions: [Action?]) -> Text {
  cells = List.filled_by(actions.size, at => cell(wheel.pallets[at], actions[at]))
  text = "{row(wheel.job, "{wheel.cycle}", cells)}\n"
  if wheel.cycle > 1 { return text }
  "{row(wheel.job, "cycle", wheel.job.stations.map(station => station.label()))}\n{text}"
}

fn cell(pallet: Pallet, action: Action?) -> Text {
  match pallet {
    :sound(shirt) => if action is none { "#{shirt.number}" } else { "#{shirt.number}*" }
    :spoiled => "x"
    :bare => if action is none { "." } else { "off" }
  }
}

fn row(job: Job, heading: Str, cells: [Text]) -> Text {
  var line = heading.pad_start(5)
  for at, text in cells {
    width = max(unicode.display_width(job.stations[at].label()), narrowest_column)
    line.add("  {text}{" ".repeat(max(width - unicode.display_width(text), 0))}")
  }

  line.trim_end()
}
