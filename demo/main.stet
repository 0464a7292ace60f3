// Plays a patch in the terminal, records it as pictures, or times it.

import cli
import io
import tasks
import vidsynth { Frame, Patch, Side, Synth }
import ./terminal { Display }

// Plays a video synthesizer's patch. In the terminal, it takes up the file whenever that's saved.
data Options {
  action: Action,  // play in the terminal, record PPM pictures to standard output, or time it
  patch: cli.File,
  width: Side?,    // in pixels (1280, or the terminal's)
  height: Side?,   // in pixels (720, or the terminal's)
  frames: Count?,  // how many frames to draw (600, but play goes on until it's stopped)
}

type Action = play | record | time
type Count = Int where it >= 1, "has to be at least 1"

Options is cli.Cli { action as "ACTION", patch as "PATCH" }

const frames_per_second = 60

// How many frames are recorded or timed.
const usual_frames = 600

// How often the patch file is read again while it plays.
const reading_interval = 200ms

fn main() -> u8 {
  options = cli.read<Options>("demo") catch e { return cli.report(e) }
  run(options) catch e {
    io.print_error("demo: {e}")
    return 1
  }

  0
}

fn run(options: Options) {
  patch = vidsynth.parse(io.read_text(options.patch.path()))
  (width, height) = if options.action is :play { terminal.picture_size() } else { (1280, 720) }
  var synth = Synth.new(patch, options.width else width, options.height else height)
  frames = options.frames else usual_frames
  match options.action {
    :play => play(edit synth, options.patch, options.frames)
    :record => for _ in 0..frames { io.write_stdout(to_ppm(synth.next_frame())) }
    :time => time(edit synth, patch, frames)
  }
}

fn play(edit synth: Synth, file: cli.File, frames: Count?) {
  // A patch that came down a pipe can't be read again.
  is_watched = not is_special(file.path())
  var display = Display.open()
  start = Clock.monotonic()
  var last_read = start, complaint: Text? = none, drawn = 0
  while frames != drawn {
    if is_watched and Clock.monotonic() - last_read >= reading_interval {
      last_read = Clock.monotonic()
      complaint = take_up(edit synth, file.path())
    }

    display.show(synth.next_frame(), complaint)
    drawn += 1
    due = start + 1s * drawn / frames_per_second
    if tasks.sleep(max(due - Clock.monotonic(), 0s)) is not :woke { return }
  }
}

// Changes to the file's patch, which does nothing if it's the one that's playing, or says why not.
fn take_up(edit synth: Synth, path: Path) -> Text? {
  // The path is left out, since a long one would push the reason off the row.
  unreadable = "can't read the patch"
  text = {
    if is_special(path) { return "{unreadable}: it isn't an ordinary file" }
    io.read_text(path)
  } catch e {
    return "{unreadable}: {e.reason}"
  }

  synth.change(vidsynth.parse(text)) catch e { return "{e}" }
  none
}

// Reading a pipe could wait for ever, and stop the picture.
fn is_special(path: Path) -> Bool { io.stat(path) is some(stat) and stat.kind is not :file }

fn to_ppm(frame: Frame) -> List<u8> {
  var ppm = copy "P6\n{frame.width} {frame.height}\n255\n".bytes
  for pixel in frame.rgba.chunks(4) { ppm.extend(pixel[..3]) }
  ppm
}

fn time(edit synth: Synth, patch: Patch, frames: Count) {
  for name, _ in patch.modules {
    rate = synth.rate(name) else panic("every module has a rate")
    Console.print("{name.pad_end(12)} per {rate.name}")
  }

  var rgba = List.filled(4 * synth.width() * synth.height(), u8(0))
  start = Clock.monotonic()
  for _ in 0..frames { synth.draw_next_frame(edit rgba) }

  seconds = (Clock.monotonic() - start).float_seconds()
  Console.print(
    "{synth.width()}x{synth.height()}: {(F64(frames) / seconds).to_fixed(1)} frames a second"
  )
}
