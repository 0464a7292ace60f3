import random
import vidsynth { Channel, Move, Patch, Problem, Side, Synth }
import ./plain { Plain }
import ./plain_rates { PlainRates }

// Plays a patch on the real synthesizer and the plain one, and describes the first pixel at which
// they differ. Each of `turns` is made by hand, just before its frame.
pub fn first_difference(
  text: Str,
  width: Side,
  height: Side,
  frames: Int,
  turns: [Move] = [],
) -> Text? {
  patch = vidsynth.parse(text)
  var synth = Synth.new(patch, width, height), plain = Plain.new(patch, width, height)
  for frame in 0..frames {
    for turn in turns {
      if turn.at != frame { continue }
      synth.turn(turn.knob, turn.to, turn.over)
      plain.turn(turn.knob, turn.to, turn.over)
    }

    if next_difference(edit synth, edit plain, frame) is some(fault) {
      return "{fault}, in\n{text}"
    }
  }

  none
}

// The same for a set of patches. Each is followed by a few frames, or often by none, and the knobs
// are turned by hand at random.
pub fn first_difference_in_set(texts: [Text], width: Side, height: Side, seed: u64) -> Text? {
  // It's sometimes too little for a patch's delays.
  limit = 36 * width * height
  first = vidsynth.parse("screen = 0")
  var synth = Synth.new(first, width, height, limit), plain = Plain.new(first, width, height)
  var rng = random.new(seed), frame: Size = 0, log = ""
  for text in texts {
    patch = vidsynth.parse(text)
    refusal = try_change(edit synth, patch)
    log.add("\n\n// Before frame {frame}:\n{text}")
    if refusal != try_start(told_apart(patch, plain), width, height, limit) {
      return "the last refusal is wrong, in{log}"
    }

    if refusal is none {
      plain.change(patch)
      rates = PlainRates.new(patch)
      if patch.modules.any((name, _) => synth.rate(name) != rates.rate(name)) {
        return "the last patch has a wrong rate, in{log}"
      }
    }

    for _ in 0..rng.below(6) {
      if rng.below(3) == 0 {
        knob = ["dial", "fader", "slider"][rng.below(3)]
        (to, over) = ([u8(0), 99, 255][rng.below(3)], [u32(0), 3, 7][rng.below(3)])
        synth.turn(knob, to, over) catch _ { continue }
        plain.turn(knob, to, over)
      } else {
        if next_difference(edit synth, edit plain, frame) is some(fault) {
          return "{fault}, in{log}"
        }

        frame += 1
      }
    }
  }

  none
}

// Rewrites a patch so that its waves are only written alike if they'd be in step after a change to
// it. A fresh start of that has the size that the change should count.
fn told_apart(take patch: Patch, playing: Plain) -> Patch {
  var places = List<Int>()
  for name, edit module in patch.modules {
    if edit module is :oscillator(wave) {
      place = playing.travel_after_change(name, wave).floor_mod(1 << 32)
      places.push_unique(place)

      // No random speed comes near 100.
      more = 100.0 * F64(places.find(place) else panic("it was just listed"))
      wave.speed = match wave.speed {
        :fixed(speed) => :fixed(speed + more)
        :swept(control, low, high) => :swept(control, low + more, high + more)
      }
    }
  }

  patch
}

fn try_change(edit synth: Synth, patch: Patch) -> Problem? {
  synth.change(patch) catch problem { return problem }
  none
}

fn try_start(patch: Patch, width: Side, height: Side, limit: Int) -> Problem? {
  _ = Synth.new(patch, width, height, limit) catch problem { return problem }
  none
}

fn next_difference(edit synth: Synth, edit plain: Plain, frame: Size) -> Text? {
  (width, height, expected) = (synth.width(), synth.height(), plain.next_rgba())
  got = if frame % 3 == 2 {
    synth.next_frame().rgba
  } else {
    draw_over(edit synth, expected, frame)
  }

  for at, byte in expected {
    if got[at] == byte { continue }

    place = "frame {frame}, line {at / 4 / width}, pixel {at / 4 % width}, channel {at % 4}"
    return "at {width}x{height}, {place} is {got[at]} and not {byte}"
  }

  none
}

// Draws into a buffer that starts with every bit wrong, so a byte that's left alone or only partly
// written will show. It's `offset` bytes into its memory, since a caller's needn't be aligned.
fn draw_over(edit synth: Synth, expected: [u8], offset: Size) -> List<u8> {
  var buffer = List.filled(offset, u8(0)) + expected.map(byte => ~byte)
  synth.draw_next_frame(edit buffer[offset..])
  buffer.split_off(offset)
}

// Whether the plain version has a control for each of a patch's settings that it can follow.
pub fn is_playable(text: Str) -> Bool {
  patch = vidsynth.parse(text)
  rates = PlainRates.new(patch)
  not patch.modules.any((_, module) => rates.is_too_fast(module))
}

// Describes the first module or channel whose rate isn't the plain version's, or a refusal that's
// wrong or missing.
pub fn first_wrong_rate(text: Str) -> Text? {
  var patch = vidsynth.parse(text)
  for name in patch.modules.keys() {
    for channel in Channel.all {
      patch.modules["{channel.name}_{name}"] = :channel(channel, :wire(name))
    }
  }

  plain = PlainRates.new(patch)
  synth = Synth.new(patch, 1, 1) catch :setting_too_fast(name) {
    if plain.is_too_fast(patch.modules[name]) { return none }
    return "{name} is refused for a per-frame control, in\n{text}"
  }

  for name, module in patch.modules {
    if plain.is_too_fast(module) { return "{name}'s control is accepted, in\n{text}" }
    if synth.rate(name) != plain.rate(name) {
      return "{name} isn't per {plain.rate(name).name}, in\n{text}"
    }
  }

  none
}
