// Makes random patches that are thick with still delays, of colors whose channels have different
// rates. Any module may sweep a setting, so some of them have to be refused.

import random { Rng }

// `count` is how many numbered modules there will be, and `frames` is the longest delay.
type Maker { rng: Rng, count: Int, frames: Int, names: List<Text> }

pub fn slow_patch(seed: u64, frames: Int = 3) -> Text {
  var rng = random.new(seed)
  count = 3 + rng.below(10)
  var maker = Maker { rng, count, frames, names: ["dial", "fader", "slider", "pulse"] }
  var text = """
    dial = knob 40
    fader = knob 130
    slider = knob 250
    pulse = saw speed=0.37 phase=#0055aa
    bars = triangle down=1.3 speed=0.11
    columns = saw across=1.7 speed=0.13
    rings = sine rings=2 speed=0.17

    """

  for number in 0..count {
    text.add("m{number} = {maker.module()}\n")
    maker.names.push("m{number}")
  }

  text + "screen = mix m{count - 1} m{count - 2} {maker.input()}"
}

fn Maker.module(edit self) -> Text {
  match @rng.below(12) {
    0..=3 => "delay {@picture()} frames={@length()} {@lens()}"
    4 | 5 => "rgb {@input()} {@source()} {@input()}"
    6 => "{@pick("red green blue")} {@input()}"
    7 => "{@pick("mix key")} {@input()} {@input()} {@input()}"
    8 | 9 => "saw {@pick("speed speed down across")}={@input()}:0.1..0.9 phase={@input()}"
    else => "{@pick("add subtract multiply difference compare")} {@input()} {@input()}"
  }
}

// It can be a later module, which often makes a loop.
fn Maker.picture(edit self) -> Text {
  if @rng.below(2) == 0 { @input() } else { "m{@rng.below(@count)}" }
}

fn Maker.length(edit self) -> Text {
  (first, second) = (1 + @rng.below(@frames), 1 + @rng.below(@frames))
  match @rng.below(6) {
    0 => "{@input()}:{first}..{second}"
    1 | 2 => "{@pick("dial pulse")}:{first}..{second}"
    else => "{first}"
  }
}

// Most are still, though some of those have settings.
fn Maker.lens(edit self) -> Text {
  match @rng.below(10) {
    0 => "zoom={@input()}:0.8..1.2"
    1 => @pick("turn=30 right=0.25 down=-0.25")
    2 => @pick("zoom=1.000001 turn=0 right={@input()}:0..0")
    else => ""
  }
}

fn Maker.input(edit self) -> Text {
  match @rng.below(10) {
    0 => @source()
    1..=6 => @names[@names.size - 1 - @rng.below(3)]
    else => @names[@rng.below(@names.size)]
  }
}

fn Maker.source(edit self) -> Text { @pick("99 #ff8001 bars bars columns rings") }

fn Maker.pick(edit self, choices: Str) -> Text {
  words = choices.words().list()
  words[@rng.below(words.size)]
}
