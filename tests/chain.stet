// Makes patches that hold a great many pictures.

import vidsynth { Age, Patch }

pub const colored_rings = "sine rings=3 speed=0.01 phase=#0055aa"

// Returns a patch of still delays, each of which delays the one before. So each has a recording of
// its own.
pub fn chain(count: Size, frames: Age, source: Str = colored_rings) -> Patch {
  var text = "d0 = {source}\nscreen = d{count}"
  for n in 0..count { text.add("\nd{n + 1} = delay d{n} frames={frames}") }
  vidsynth.parse(text)
}
