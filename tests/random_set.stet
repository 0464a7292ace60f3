// Makes random sets: a patch, and then one edit of it after another. There are few names and few
// choices, so that modules are often written alike, part, and meet again. Some have to be refused.

import ./dice { Dice }
import ./random_patch { random_patch }
import ./slow_patch { slow_patch }

// `frames` is how long the set will be played for, and `longest` is the longest delay.
type Maker { dice: Dice, frames: Int, longest: Int }

const names: List<Text> = [
  "dial", "fader", "slider", "v", "w", "a", "b", "c", "d", "tint", "sum", "screen",
]

// No edit touches these. `jumpy` goes all over its range, and often to its very end.
const sources = """
  x = saw across=1.3 down=0.4 speed=0.07
  y = saw down=1.2 speed=0.11
  hop = saw speed=0.38
  jumpy = add hop hop
  """

pub fn random_edits(seed: u64, count: Size, frames: Int, longest: Int) -> List<Text> {
  var maker = Maker { dice: Dice.new(seed), frames, longest }
  var lines = names.map(name => maker.define(name))
  List.filled_by(count, _ => {
    for _ in 0..maker.dice.below(3) {
      n = maker.dice.below(names.size)
      lines[n] = maker.define(names[n])
    }

    text = "{sources}\n{lines.join("\n")}"
    if maker.dice.below(12) == 0 { "{text}\n{maker.mistake()}" } else { text }
  })
}

// Returns whole songs, which have many of the same names.
pub fn random_songs(seed: u64, count: Size, longest: Int) -> List<Text> {
  var dice = Dice.new(seed)
  List.filled_by(count, _ => {
    song = seed +% u64(dice.below(3))
    if dice.below(2) == 0 { random_patch(song, longest + 1) } else { slow_patch(song, longest) }
  })
}

fn Maker.define(edit self, name: Str) -> Text {
  if name != "screen" and @dice.below(15) == 0 { return "{name} = {@dice.pick("77 #ff8001")}" }

  module = match name {
    "dial" | "fader" | "slider" => "knob {@dice.pick("40 40 200")}{@move(name)}{@move(name)}"
    "v" | "w" => @wave()
    "tint" => "rgb {@input()} {@input()} {@input()}"
    "sum" => "{@dice.pick("add difference")} {@dice.pick("a b c d")} {@dice.pick("v w x y 9")}"
    "screen" => @screen()
    else => "delay {@picture()} frames={@length()} {@lens()}"
  }

  "{name} = {module}"
}

fn Maker.move(edit self, knob: Str) -> Text {
  "\nat {@dice.below(@frames)} turn {knob} to {@dice.pick("0 99 255")} over {@dice.pick("0 3 7")}"
}

fn Maker.wave(edit self) -> Text {
  speed = @dice.pick("0.13 0.13 -0.21 dial:0.05..0.3 dial:0.05..0.3 fader:0.2..-0.1")
  "{@dice.pick("saw triangle")} speed={speed} {@dice.pick("down=0 down=0 down=1 across=1 arms=1 phase=#0055aa")}"
}

fn Maker.picture(edit self) -> Text {
  if @dice.below(2) == 0 { @dice.pick("x tint tint sum screen") } else { @input() }
}

fn Maker.input(edit self) -> Text { @dice.pick("v v w x y slider a b c 99 #10e080") }

fn Maker.length(edit self) -> Text {
  (first, second) = (1 + @dice.below(@longest), 1 + @dice.below(@longest))
  if @dice.below(2) == 0 {
    "{first}"
  } else {
    "{@dice.pick("dial fader jumpy jumpy")}:{first}..{second}"
  }
}

fn Maker.lens(edit self) -> Text {
  if @dice.below(3) == 0 { @dice.pick("zoom=0.8 turn=slider:0..90 right=0.25") } else { "" }
}

fn Maker.screen(edit self) -> Text {
  match @dice.below(6) {
    0 => "{@dice.pick("red green blue")} {@dice.pick("tint a d")}"
    1 => "rgb {@dice.pick("a v dial")} {@dice.pick("b w fader")} {@dice.pick("c d slider")}"
    else => "mix left right 128\nleft = mix a b 128\nright = mix c d {@dice.pick("128 sum v w")}"
  }
}

fn Maker.mistake(edit self) -> Text {
  match @dice.below(3) {
    0 => "odd = add odd 1"
    1 => "odd = delay missing"
    else => "odd = saw speed={@dice.pick("a b c d")}:0..1"
  }
}
