// How the tests start a synthesizer and read its pixels, as a caller of the package would.

import vidsynth { Patch, Side, Synth }

// A slash can separate a patch's lines, as in "x = ramp down / screen = x".
pub fn patch_of(text: Str) -> Patch { vidsynth.parse(text.replace(" / ", "\n")) }

pub fn synth_of(text: Str, width: Side = 1, height: Side = 1) -> Synth {
  Synth.new(patch_of(text), width, height)
}

// Returns the synthesizer as it is once it has drawn that many more frames.
pub fn after(frames: Size, take synth: Synth) -> Synth {
  for _ in 0..frames { _ = synth.next_frame() }
  synth
}

// Returns it as it is once it has been changed to each of these patches in turn.
pub fn changed(take synth: Synth, texts: [Str]) -> Synth {
  for text in texts { synth.change(patch_of(text)) }
  synth
}

// Draws some frames, and returns the levels of all their pixels, which have to be gray.
pub fn next_grays(edit synth: Synth, frames: Size = 1) -> List<u8> {
  var levels = List<u8>()
  for _ in 0..frames {
    for pixel in synth.next_frame().rgba.chunks(4) {
      if pixel[0] != pixel[1] or pixel[1] != pixel[2] { panic("{pixel} isn't a gray") }
      levels.push(pixel[0])
    }
  }

  levels
}

// Returns the grays that it would draw next. The caller's own synthesizer stays where it is.
pub fn grays(take synth: Synth, frames: Size = 1) -> List<u8> { next_grays(edit synth, frames) }

// The same, for pixels of any color, as 0xrrggbb.
pub fn colors(take synth: Synth, frames: Size = 1) -> List<Int> {
  var pixels = List<Int>()
  for _ in 0..frames {
    for pixel in synth.next_frame().rgba.chunks(4) {
      pixels.push(Int(pixel[0]) * 0x10000 + Int(pixel[1]) * 0x100 + pixel[2])
    }
  }

  pixels
}
