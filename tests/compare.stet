import vidsynth { Side, Synth }
import ./plain { Plain }

// Plays a patch on the real synthesizer and the plain one, and describes the first pixel at which
// they differ.
pub fn first_difference(text: Str, width: Side, height: Side, frames: Int) -> Text? {
  patch = vidsynth.parse(text)
  var synth = Synth.new(patch, width, height), plain = Plain.new(patch, width, height)
  for frame in 0..frames {
    (got, expected) = (synth.next_frame().rgba, plain.next_rgba())
    for at, byte in expected {
      if got[at] == byte { continue }

      place = "frame {frame}, line {at / 4 / width}, pixel {at / 4 % width}, channel {at % 4}"
      return "at {width}x{height}, {place} is {got[at]} and not {byte}, in\n{text}"
    }
  }

  none
}
