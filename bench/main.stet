// Plays a patch as fast as it can, as a caller of the package would, and prints how long it took.

import cli
import io
import vidsynth { Patch, Side, Synth }

// Times a patch, from building its synthesizer to its last frame.
data Options {
  patch: cli.File,
  width: Side = 1920,
  height: Side = 1080,
  frames: Size = 600,
  fresh: Bool = false,    // take a new frame each time, instead of drawing into one buffer
  stride: Stride = 4099,  // how many pixels there are for each one in the checksum
  other: cli.File?,       // a second patch, which takes turns with the first, a frame each
}

type Stride = Int where it >= 1, "has to be at least 1"

Options is cli.Cli { patch as "PATCH" }

fn main() -> u8 {
  options = cli.read<Options>("bench") catch e { return cli.report(e) }
  patch = vidsynth.parse(io.read_text(options.patch.path()))
  other = if options.other is some(file) { vidsynth.parse(io.read_text(file.path())) } else { none }
  start = Clock.monotonic()
  var synth = Synth.new(patch, options.width, options.height), checksum: u64 = 0
  if options.fresh {
    for frame in 0..options.frames {
      take_turns(edit synth, frame, patch, other)
      fold_in(edit checksum, synth.next_frame().rgba, options.stride)
    }
  } else {
    var rgba = List.filled(4 * options.width * options.height, u8(0))
    for frame in 0..options.frames {
      take_turns(edit synth, frame, patch, other)
      synth.draw_next_frame(edit rgba)
      fold_in(edit checksum, rgba, options.stride)
    }
  }

  Console.print("{(Clock.monotonic() - start).ms()} ms, checksum {checksum.hex(16)}")
  0
}

fn take_turns(edit synth: Synth, frame: Int, first: Patch, other: Patch?) {
  second = other else return
  synth.change(if frame % 2 == 0 { first } else { second })
}

fn fold_in(edit checksum: u64, rgba: [u8], stride: Stride) {
  for pixel in 0..rgba.size / 4 by stride {
    checksum = (checksum ^ u64(rgba.load_le32(4 * pixel))) *% 0x100_0000_01b3
  }
}
