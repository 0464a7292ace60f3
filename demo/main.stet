// Plays a patch in the terminal, records it as pictures, or times it.

import cli
import io
import tasks
import vidsynth { Frame, Patch, Side, Synth }
import ./terminal { Display }
import ./watcher { Watcher }

// Plays a video synthesizer's patch. In the terminal, it takes up the file whenever that's saved.
data Options {
  action: Action,  // play in the terminal, record PPM pictures to standard output, or time it
  patch: cli.File,
  width: Side?,    // in pixels (1280, or the terminal's)
  height: Side?,   // in pixels (720, or the terminal's)
  frames: Count?,  // how many frames to draw (600, but play goes on until it's stopped)
}

type Action = play | record | time
type Count = Int where it >= 1, "has to be at least 1"

Options is cli.Cli { action as "ACTION", patch as "PATCH" }

const frames_per_second = 60

// How many frames are recorded or timed.
const usual_frames = 600

fn main() -> u8 {
  options = cli.read<Options>("demo") catch e { return cli.report(e) }
  run(options) catch e {
    io.print_error("demo: {e}")
    return 1
  }

  0
}

fn run(options: Options) {
  patch = vidsynth.parse(io.read_text(options.patch.path()))
  (width, height) = if options.action is :play { terminal.picture_size() } else { (1280, 720) }
  var synth = Synth.new(patch, options.width else width, options.height else height)
  frames = options.frames else usual_frames
  match options.action {
    :play => play(edit synth, options.patch, options.frames)
    :record => for _ in 0..frames { io.write_stdout(to_ppm(synth.next_frame())) }
    :time => time(edit synth, patch, frames)
  }
}

// With no number of frames, it goes on until it's stopped.
fn play(edit synth: Synth, file: cli.File, frames: Count?) {
  var watcher = Watcher.new(file.path()), display = Display.open()
  start = Clock.monotonic()
  var drawn = 0
  loop {
    watcher.check(edit synth)
    display.show(synth.next_frame(), watcher.complaint)
    drawn += 1
    if not wait_for_frame(drawn, start) { return }
    if frames is some(count) and drawn == count { return }
  }
}

// Each frame is timed from the start, so a late one doesn't delay the rest. Returns false if the
// demo was stopped in the meantime.
fn wait_for_frame(number: Int, start: MonotonicTime) -> Bool {
  due = start + 1s * number / frames_per_second
  tasks.sleep(max(due - Clock.monotonic(), 0s)) is :woke
}

fn to_ppm(frame: Frame) -> List<u8> {
  var ppm = copy "P6\n{frame.width} {frame.height}\n255\n".bytes
  for pixel in frame.rgba.chunks(4) { ppm.extend(pixel[..3]) }
  ppm
}

fn time(edit synth: Synth, patch: Patch, frames: Count) {
  for name, _ in patch.modules {
    rate = synth.rate(name) else panic("every module has a rate")
    Console.print("{name.pad_end(12)} per {rate.name}")
  }

  var rgba = List.filled(4 * synth.width() * synth.height(), u8(0))
  start = Clock.monotonic()
  for _ in 0..frames { synth.draw_next_frame(edit rgba) }

  seconds = (Clock.monotonic() - start).float_seconds()
  Console.print(
    "{synth.width()}x{synth.height()}: {(F64(frames) / seconds).to_fixed(1)} frames a second"
  )
}
