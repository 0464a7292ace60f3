import vidsynth { Channel, Move, Side, Synth }
import ./plain { Plain }
import ./plain_rates { PlainRates }

// Plays a patch on the real synthesizer and the plain one, and describes the first pixel at which
// they differ. Each of `turns` is made by hand, just before its frame.
pub fn first_difference(
  text: Str,
  width: Side,
  height: Side,
  frames: Int,
  turns: [Move] = [],
) -> Text? {
  patch = vidsynth.parse(text)
  var synth = Synth.new(patch, width, height), plain = Plain.new(patch, width, height)
  for frame in 0..frames {
    for turn in turns {
      if turn.at != frame { continue }
      synth.turn(turn.knob, turn.to, turn.over)
      plain.turn(turn.knob, turn.to, turn.over)
    }

    expected = plain.next_rgba()
    got = if frame % 3 == 2 {
      synth.next_frame().rgba
    } else {
      draw_over(edit synth, expected, frame)
    }

    for at, byte in expected {
      if got[at] == byte { continue }

      place = "frame {frame}, line {at / 4 / width}, pixel {at / 4 % width}, channel {at % 4}"
      return "at {width}x{height}, {place} is {got[at]} and not {byte}, in\n{text}"
    }
  }

  none
}

// Draws into a buffer that starts with every bit wrong, so a byte that's left alone or only partly
// written will show. It's `offset` bytes into its memory, since a caller's needn't be aligned.
fn draw_over(edit synth: Synth, expected: [u8], offset: Size) -> List<u8> {
  var buffer = List.filled(offset, u8(0)) + expected.map(byte => ~byte)
  synth.draw_next_frame(edit buffer[offset..])
  buffer.split_off(offset)
}

// Whether the plain version has a control for each of a patch's settings that it can follow.
pub fn is_playable(text: Str) -> Bool {
  patch = vidsynth.parse(text)
  rates = PlainRates.new(patch)
  not patch.modules.any((_, module) => rates.is_too_fast(module))
}

// Describes the first module or channel whose rate isn't the plain version's, or a refusal that's
// wrong or missing.
pub fn first_wrong_rate(text: Str) -> Text? {
  var patch = vidsynth.parse(text)
  for name in patch.modules.keys() {
    for channel in Channel.all {
      patch.modules["{channel.name}_{name}"] = :channel(channel, :wire(name))
    }
  }

  plain = PlainRates.new(patch)
  synth = Synth.new(patch, 1, 1) catch :setting_too_fast(name) {
    if plain.is_too_fast(patch.modules[name]) { return none }
    return "{name} is refused for a per-frame control, in\n{text}"
  }

  for name, module in patch.modules {
    if plain.is_too_fast(module) { return "{name}'s control is accepted, in\n{text}" }
    if synth.rate(name) != plain.rate(name) {
      return "{name} isn't per {plain.rate(name).name}, in\n{text}"
    }
  }

  none
}
