import vidsynth { Move, Side, Synth }
import ./plain { Plain }

// Plays a patch on the real synthesizer and the plain one, and describes the first pixel at which
// they differ. Each of `turns` is made by hand, just before its frame.
pub fn first_difference(
  text: Str,
  width: Side,
  height: Side,
  frames: Int,
  turns: [Move] = [],
) -> Text? {
  patch = vidsynth.parse(text)
  var synth = Synth.new(patch, width, height), plain = Plain.new(patch, width, height)
  for frame in 0..frames {
    for turn in turns {
      if turn.at != frame { continue }
      synth.turn(turn.knob, turn.to, turn.over)
      plain.turn(turn.knob, turn.to, turn.over)
    }

    expected = plain.next_rgba()
    got = if frame % 3 == 2 {
      synth.next_frame().rgba
    } else {
      draw_over(edit synth, expected, frame)
    }

    for at, byte in expected {
      if got[at] == byte { continue }

      place = "frame {frame}, line {at / 4 / width}, pixel {at / 4 % width}, channel {at % 4}"
      return "at {width}x{height}, {place} is {got[at]} and not {byte}, in\n{text}"
    }
  }

  none
}

// Draws into a buffer that starts with every bit wrong, so a byte that's left alone or only partly
// written will show. It's `offset` bytes into its memory, since a caller's needn't be aligned.
fn draw_over(edit synth: Synth, expected: [u8], offset: Size) -> List<u8> {
  var buffer = List.filled(offset, u8(0)) + expected.map(byte => ~byte)
  synth.draw_next_frame(edit buffer[offset..])
  buffer.split_off(offset)
}
