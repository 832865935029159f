// Compares the notices, second by second, with a timeline that's worked out apart from the program.
import sim
import server/scenarios { HostProcess, wait, write_file }
import ../sample_jobs { one_lap_job, station_lines }
import ./drawn { Gap, Word, Words }
import ./harness { paused, pausing, start_command, still_scheduled, with_carousel }

// One second of a run. The first of a stroke, a jam or a turn has to wait for a typed pause to end,
// and so does each of a wipe. The rest go by anyway, and so do those of a --pause.
type Second = first | moving | jammed | scheduled

// What a press that the operator leaves alone does with one shirt, whose strokes take so long.
fn timeline(strokes: [Int], cycle_held: Int, pause: Int, jam: Int, wipe: Int = 0) -> List<Second> {
  var seconds = List<Second>()
  for at, stroke in strokes {
    if at > 0 { seconds.push(:first) }  // a turn
    if at + 1 == cycle_held {
      seconds.grow_by(pause, :scheduled)
      seconds.grow_by(wipe, :first)
    }

    seconds.push(:first)
    seconds.grow_by(stroke - 1, :moving)
    if at + 1 == cycle_held and jam > 0 {
      seconds.push(:first)
      seconds.grow_by(jam - 1, :jammed)
    }
  }

  seconds
}

// What the operator should have been told so far.
type Told {
  timeline: List<Second>,
  stop_points: List<Int> = [],  // the seconds before which a stop finds the wheel empty
  at: Int = 0,                  // the next second in the timeline
  now: Second = :first,         // the one that's going by, or waiting to
  is_paused: Bool = false,
  is_waiting: Bool = false,  // to hear that the press is still
  is_stopped: Bool = false,
  is_halted: Bool = false,
  is_over: Bool = false,
  count: Int,             // of the job's one size
  answers_owed: Int = 0,  // to size
  text: Text = "",
}

fn Told.begin_second(edit self) {
  was_moving = @now is :moving
  @now = @timeline.get(@at) else :first

  // A turn or a second of standing has just ended.
  if not was_moving and @now is not :moving {
    @text.add("carousel: size M is now {@count}\n".repeat(@answers_owed))
    @answers_owed = 0
  }

  @is_over = @at == @timeline.size
    or (@is_halted and @now is not :moving)
    or (@is_stopped and not @is_paused and @stop_points.has(@at))
  if @is_over { return }

  if @is_waiting and @now is not :moving {
    @text.add(paused)
    @is_waiting = false
  }

  if not (@is_paused and @now is :first) { @at += 1 }
}

// Here size sets the count that's there already, so it mustn't change the timeline.
fn Told.hear(edit self, word: Word) {
  match word {
    :pause => {
      @text.add(pausing)
      @is_paused = true
      @is_waiting = true
    }
    :resume => {
      @text.add(if @now is :scheduled { still_scheduled } else { "carousel: resuming\n" })
      @is_paused = false
      @is_waiting = false
    }
    :stop => {
      @is_stopped = true
      @text.add(
        "carousel: stopping: nothing more is loaded, and the shirts on the wheel are finished\n"
      )

      if @is_paused and not @is_halted {
        @text.add("carousel: the pause still holds: type resume to go on\n")
      }
    }
    :halt => {
      @text.add("carousel: halting: the shirts on the wheel are lost\n")
      @is_halted = true
    }
    :size => if not @is_halted { @answers_owed += 1 }
  }
}

fn type_words(process: HostProcess, edit told: Told, words: [(Gap, Word)]) {
  told.begin_second()
  wait(500ms)

  // The last word lets the run end, which shows that the press moved just when it should have.
  for (gap, word) in words + [(Gap(7), Word.resume)] {
    pass_seconds(process, edit told, gap)
    if told.is_over { break }
    process.type_text(if word is :size { "size M {told.count}\n" } else { "{word.name}\n" })
    told.hear(word)
    wait(1ms)
    expect process.stderr() == told.text
  }

  pass_seconds(process, edit told, told.timeline.size + 1)
  expect told.is_over
}

fn pass_seconds(process: HostProcess, edit told: Told, seconds: Int) {
  for _ in 0..seconds {
    if told.is_over { return }
    wait(1s)
    told.begin_second()
    expect process.stderr() == told.text and (process.exit_code() is not none) == told.is_over
  }
}

type MiddleCycle = Int where 2 <= it <= 4

test "whenever the operator types, each notice is true and on time" (
  words: Words,
  cycle: MiddleCycle,
  pause: Gap,
  jam: Gap,
) with scenarios {
  with_carousel(() => {
    sim.set_max_delay(0ms)
    write_file("one.job", one_lap_job("size M 1\nlimit wet 9999\nlimit heat 9999"))
    process = start_command("run one.job --speed 1 --pause {cycle}:{pause} --jam {cycle}:1:{jam}")
    var told = Told { timeline: timeline([4, 3, 6, 5, 2], cycle, pause, jam), count: 1 }
    type_words(process, edit told, words)
  })
}

// The first shirt comes off after 22 s, and the second is loaded in the sixth cycle, after a wipe.
fn expect_wipe_on_time(words: [(Gap, Word)], pause: Gap, wipe: Gap, jam: Gap) {
  with_carousel(() => {
    sim.set_max_delay(0ms)
    inks = "ink red wet\nink blue cool 0\nlimit wet 9999\nlimit heat 9999"
    press = station_lines("print red, print blue, dry")
    write_file("two.job", "{press}{inks}\nsize M 2\nwipe every 1 for {wipe}")
    process = start_command("run two.job --speed 1 --pause 6:{pause} --jam 6:1:{jam}")
    wait(22s)

    wipe_start = 1 + Int(pause)
    wipe_end = wipe_start + wipe
    var told = Told {
      timeline: [Second.first] + timeline([4, 3, 3, 6, 2], 1, pause, jam, wipe),
      stop_points: [wipe_start, wipe_end],
      count: 2,
    }

    type_words(process, edit told, words)
    is_wiped = told.at > wipe_end or (told.at == wipe_end and wipe > 0 and not told.is_halted)
    headline = process.stdout().lines()[1]
    expect headline.ends_with(if is_wiped { " cycles and 1 wipe." } else { " cycles." })
  })
}

test "whenever the operator types, a wipe takes its full time or isn't counted" (
  words: Words,
  pause: Gap,
  wipe: Gap,
  jam: Gap,
) with scenarios {
  expect_wipe_on_time(words, pause, wipe, jam)
}

test "any two words are obeyed in any second of a wipe" with scenarios {
  words = [(Gap(each(1..=4)), each(Word.all)), (Gap(each(0, 2)), each(Word.all))]
  expect_wipe_on_time(words, pause: 1, wipe: 3, jam: 0)
}
