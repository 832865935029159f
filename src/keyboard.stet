// Reads the operator's lines from standard input, without ever holding up the other tasks.
import exec
import net
import streams
import system
import tasks

// A line may have this many bytes besides a size's name, which is all that a terminal lets through.
// A longer one is skipped.
const spare_line_bytes = 4096
const piece_bytes = 4096

pub type Typed =
  | line(Text)  // without the space around it
  | long_line
  | part_of_line
  | nothing                                           // for now, or any more
  | end(failure: system.FsError?, is_terminal: Bool)  // which comes once

pub type Input {
  // It has file flags of its own, so a read can't block if another program takes the input first.
  stream: net.ConnId?,
  is_terminal: Bool,
  failure: system.FsError? = none,
  lines: streams.LineReader,
  unread: List<u8> = [],
  is_end_told: Bool = false,
}

// The listener and the controller both read it, so each line goes to whichever asks first.
pub shared port Keyboard = Input { next, open_stream }

pub fn Input.open(longest_name_bytes: Size) -> Input {
  lines = streams.LineReader.new(longest_name_bytes + spare_line_bytes)
  is_terminal = Terminal.is_terminal(:input)
  match Exec.standard_stream(:input) {
    :ok(stream) => Input { stream, is_terminal, lines }
    :failed(failure) => Input { stream: none, is_terminal, failure, lines }
  }
}

// Returns what comes next, having read one more piece at most. It never waits.
fn Input.next(edit self) -> Typed {
  if @take_line() is some(typed) { return typed }
  stream = @stream else return @end()

  // Even a read that finds nothing would suspend a job that's in the background. Other input isn't
  // asked first, since a named pipe that has already ended looks quiet.
  if @is_terminal and Net.peek(stream) is :quiet { return :nothing }
  match Net.read_some(stream, edit @unread, piece_bytes) {
    :ok(0) => :nothing
    :ok(_) => @take_line() else :part_of_line
    :closed if @is_terminal and not Terminal.is_terminal(:input) => @close(:other)  // It hung up.
    :closed => @close(none)
    :broken => @close(:other)
  }
}

fn Input.close(edit self, failure: system.FsError?) -> Typed {
  @stream = none
  @failure = failure
  @take_line() else @end()
}

fn Input.end(edit self) -> Typed {
  if replace(edit @is_end_told, true) { :nothing } else { :end(@failure, @is_terminal) }
}

// The last line needs no line ending, unless a failure may have cut it short.
fn Input.take_line(edit self) -> Typed? {
  is_whole = @stream is none and @failure is none
  has_line = @lines.next_from_buffer(edit @unread, is_whole) catch _ { return :long_line }
  if not has_line { return none }
  :line(@lines.line().utf8_lossy().trim_prefix("\u{feff}").trim())
}

fn Input.open_stream(self) -> net.ConnId? { @stream }

// Waits until there may be more to read, or the task is canceled.
pub fn wait() {
  if Keyboard.open_stream() is some(stream) {
    _ = Net.wait_for_any([stream], [])
  } else {
    _ = tasks.sleep(forever)
  }
}
