// Makes random sets: a patch, and then one edit of it after another. There are few names and few
// choices, so that modules are often written alike, part, and meet again. Some have to be refused.

import random { Rng }
import ./random_patch { random_patch }
import ./slow_patch { slow_patch }

// `frames` is how long the set will be played for, and `longest` is the longest delay.
type Maker { rng: Rng, frames: Int, longest: Int }

const names: List<Text> = [
  "dial", "fader", "slider", "v", "w", "a", "b", "c", "d", "tint", "sum", "screen",
]

// No edit touches these. `jumpy` goes all over its range, and often to its very end.
const sources = """
  x = saw across=1.3 down=0.4 speed=0.07
  y = saw down=1.2 speed=0.11
  hop = saw speed=0.38
  jumpy = add hop hop
  """

pub fn random_edits(seed: u64, count: Size, frames: Int, longest: Int) -> List<Text> {
  var maker = Maker { rng: random.new(seed), frames, longest }
  var lines = names.map(name => maker.define(name))
  List.filled_by(count, _ => {
    for _ in 0..maker.rng.below(3) {
      n = maker.rng.below(names.size)
      lines[n] = maker.define(names[n])
    }

    text = "{sources}\n{lines.join("\n")}"
    if maker.rng.below(12) == 0 { "{text}\n{maker.mistake()}" } else { text }
  })
}

// Returns whole songs, which have many of the same names.
pub fn random_songs(seed: u64, count: Size, longest: Int) -> List<Text> {
  var rng = random.new(seed)
  List.filled_by(count, _ => {
    song = seed +% u64(rng.below(3))
    if rng.below(2) == 0 { random_patch(song, longest + 1) } else { slow_patch(song, longest) }
  })
}

fn Maker.define(edit self, name: Str) -> Text {
  if name != "screen" and @rng.below(15) == 0 { return "{name} = {@pick("77 #ff8001")}" }

  module = match name {
    "dial" | "fader" | "slider" => "knob {@pick("40 40 200")}{@move(name)}{@move(name)}"
    "v" | "w" => @wave()
    "tint" => "rgb {@input()} {@input()} {@input()}"
    "sum" => "{@pick("add difference")} {@pick("a b c d")} {@pick("v w x y 9")}"
    "screen" => @screen()
    else => "delay {@picture()} frames={@length()} {@lens()}"
  }

  "{name} = {module}"
}

fn Maker.move(edit self, knob: Str) -> Text {
  "\nat {@rng.below(@frames)} turn {knob} to {@pick("0 99 255")} over {@pick("0 3 7")}"
}

fn Maker.wave(edit self) -> Text {
  speed = @pick("0.13 0.13 -0.21 dial:0.05..0.3 dial:0.05..0.3 fader:0.2..-0.1")
  "{@pick("saw triangle")} speed={speed} {@pick("down=0 down=0 down=1 across=1 arms=1 phase=#0055aa")}"
}

fn Maker.picture(edit self) -> Text {
  if @rng.below(2) == 0 { @pick("x tint tint sum screen") } else { @input() }
}

fn Maker.input(edit self) -> Text { @pick("v v w x y slider a b c 99 #10e080") }

fn Maker.length(edit self) -> Text {
  (first, second) = (1 + @rng.below(@longest), 1 + @rng.below(@longest))
  if @rng.below(2) == 0 { "{first}" } else { "{@pick("dial fader jumpy jumpy")}:{first}..{second}" }
}

fn Maker.lens(edit self) -> Text {
  if @rng.below(3) == 0 { @pick("zoom=0.8 turn=slider:0..90 right=0.25") } else { "" }
}

fn Maker.screen(edit self) -> Text {
  match @rng.below(6) {
    0 => "{@pick("red green blue")} {@pick("tint a d")}"
    1 => "rgb {@pick("a v dial")} {@pick("b w fader")} {@pick("c d slider")}"
    else => "mix left right 128\nleft = mix a b 128\nright = mix c d {@pick("128 sum v w")}"
  }
}

fn Maker.mistake(edit self) -> Text {
  match @rng.below(3) {
    0 => "odd = add odd 1"
    1 => "odd = delay missing"
    else => "odd = saw speed={@pick("a b c d")}:0..1"
  }
}

fn Maker.pick(edit self, choices: Str) -> Text {
  words = choices.words().list()
  words[@rng.below(words.size)]
}
