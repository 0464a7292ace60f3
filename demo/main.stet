// Plays a patch in the terminal, records it as pictures, or times it.

import cli
import io
import tasks
import vidsynth { Frame, Patch, Side, Synth }

// Plays a video synthesizer's patch. In the terminal, it takes up the file whenever that's saved.
data Options {
  action: Action,  // play in the terminal, record PPM pictures to standard output, or time it
  patch: cli.File,
  width: Side?,    // in pixels (1280, or the terminal's)
  height: Side?,   // in pixels (720, or the terminal's)
  frames: Count?,  // how many frames to draw (600, but play goes on until it's stopped)
}

type Action = play | record | time
type Count = Int where it >= 1, "has to be at least 1"

Options is cli.Cli { action as "ACTION", patch as "PATCH" }

const frames_per_second = 60

// How many frames are recorded or timed.
const usual_frames = 600

// How often the patch file is read again while it plays.
const reading_interval = 200ms

fn main() -> u8 {
  options = cli.read<Options>("demo") catch e { return cli.report(e) }
  run(options) catch e {
    io.print_error("demo: {e}")
    return 1
  }

  0
}

fn run(options: Options) {
  patch = vidsynth.parse(io.read_text(options.patch.path()))
  (width, height) = if options.action is :play { terminal_size() } else { (1280, 720) }
  var synth = Synth.new(patch, options.width else width, options.height else height)
  frames = options.frames else usual_frames
  match options.action {
    :play => play(edit synth, options.patch, options.frames)
    :record => for _ in 0..frames { io.write_stdout(to_ppm(synth.next_frame())) }
    :time => time(edit synth, patch, frames)
  }
}

// A character is two pixels, one above the other. The last row is left for the cursor, and for
// any complaint about the patch file.
fn terminal_size() -> (Side, Side) {
  if Terminal.size(:output) is :ok(columns, rows)
      and Side.of(columns) is some(width)
      and Side.of(2 * (rows - 1)) is some(height) {
    return (width, height)
  }

  (80, 46)
}

fn play(edit synth: Synth, file: cli.File, frames: Count?) {
  // A patch that came down a pipe can't be read again.
  is_watched = not is_special(file.path())
  io.write_stdout("\u{1b}[2J")
  start = Clock.monotonic()
  var last_read = start, complaint = "", drawn = 0
  while frames != drawn {
    had_complaint = not complaint.is_empty()
    if is_watched and Clock.monotonic() - last_read >= reading_interval {
      last_read = Clock.monotonic()
      complaint = take_up(edit synth, file.path()) else ""
    }

    // A resize can leave anything on the screen, so in a terminal each frame covers all of it.
    (frame, terminal) = (synth.next_frame(), Terminal.size(:output))
    var text = to_terminal(frame, terminal)
    if terminal is :ok(_, _) or had_complaint or not complaint.is_empty() {
      text.add(bottom_row(complaint, terminal))
    }

    io.write_stdout(text)
    drawn += 1
    due = start + 1s * drawn / frames_per_second
    if tasks.sleep(max(due - Clock.monotonic(), 0s)) is not :woke { return }
  }
}

// Changes to the file's patch, which does nothing if it's the one that's playing, or says why not.
fn take_up(edit synth: Synth, path: Path) -> Text? {
  // The path is left out, since a long one would push the reason off the row.
  unreadable = "can't read the patch"
  text = {
    if is_special(path) { return "{unreadable}: it isn't an ordinary file" }
    io.read_text(path)
  } catch e {
    return "{unreadable}: {e.reason}"
  }

  synth.change(vidsynth.parse(text)) catch e { return "{e}" }
  none
}

// Reading a pipe could wait for ever, and stop the picture.
fn is_special(path: Path) -> Bool { io.stat(path) is some(stat) and stat.kind is not :file }

// Clears all that's below the picture, and writes a line that's too short to scroll it.
fn bottom_row(complaint: Str, terminal: Terminal.size) -> Text {
  if complaint.is_empty() { return "\u{1b}[J" }

  var line = ""
  for char in complaint.chars {
    line.push_char(if char.is_unsafe_to_print() { '?' } else { char })
  }

  :ok(columns, rows) = terminal else return "\u{1b}[J{line}"
  "\u{1b}[J\u{1b}[{rows};1H{line.first_bytes(max(columns - 1, 0))}"
}

// Draws as much of the picture's middle as fits above the bottom row, and clears what's beside it.
fn to_terminal(frame: Frame, terminal: Terminal.size) -> Text {
  (room_across, room_down) = match terminal {
    :ok(columns, rows) => (columns, 2 * (rows - 1))
    :unknown => (frame.width, frame.height)
  }

  (left, right) = middle(frame.width, room_across)
  (first_line, end_line) = middle(frame.height, room_down)
  var text = "\u{1b}[H"
  for y in first_line..end_line by 2 {
    for x in left..right {
      (top, bottom) = (frame.pixel(x, y), frame.pixel(x, min(y + 1, end_line - 1)))
      text.add("\u{1b}[38;2;{top.red};{top.green};{top.blue}")
      text.add(";48;2;{bottom.red};{bottom.green};{bottom.blue}m▀")
    }

    // After a full row, clearing would take its last character too.
    text.add(if frame.width < room_across { "\u{1b}[0m\u{1b}[K\n" } else { "\u{1b}[0m\n" })
  }

  text
}

// Returns where the pixels that fit start and end. An odd one is cut from the end.
fn middle(pixels: Side, room: Int) -> (Int, Int) {
  shown = min(pixels, room)
  start = (pixels - shown) / 2
  (start, start + shown)
}

fn to_ppm(frame: Frame) -> List<u8> {
  var ppm = copy "P6\n{frame.width} {frame.height}\n255\n".bytes
  for pixel in frame.rgba.chunks(4) { ppm.extend(pixel[..3]) }
  ppm
}

fn time(edit synth: Synth, patch: Patch, frames: Count) {
  for name, _ in patch.modules {
    rate = synth.rate(name) else panic("every module has a rate")
    Console.print("{name.pad_end(12)} per {rate.name}")
  }

  var rgba = List.filled(4 * synth.width() * synth.height(), u8(0))
  start = Clock.monotonic()
  for _ in 0..frames { synth.draw_next_frame(edit rgba) }

  seconds = (Clock.monotonic() - start).float_seconds()
  Console.print(
    "{synth.width()}x{synth.height()}: {(F64(frames) / seconds).to_fixed(1)} frames a second"
  )
}
