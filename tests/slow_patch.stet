// Makes random patches that are thick with still delays, of colors whose channels have different
// rates. Any module may sweep a setting, so some of them have to be refused.

import ./dice { Dice }

// `count` is how many numbered modules there will be, and `frames` is the longest delay.
type Maker { dice: Dice, count: Int, frames: Int, names: List<Text> }

pub fn slow_patch(seed: u64, frames: Int = 3) -> Text {
  var dice = Dice.new(seed)
  count = 3 + dice.below(10)
  var maker = Maker { dice, count, frames, names: ["dial", "fader", "slider", "pulse"] }
  var text = """
    dial = knob 40
    fader = knob 130
    slider = knob 250
    pulse = saw speed=0.37 phase=#0055aa
    bars = triangle down=1.3 speed=0.11
    columns = saw across=1.7 speed=0.13
    rings = sine rings=2 speed=0.17

    """

  for number in 0..count {
    text.add("m{number} = {maker.module()}\n")
    maker.names.push("m{number}")
  }

  text + "screen = mix m{count - 1} m{count - 2} {maker.input()}"
}

fn Maker.module(edit self) -> Text {
  match @dice.below(12) {
    0..=3 => "delay {@picture()} frames={@length()} {@lens()}"
    4 | 5 => "rgb {@input()} {@source()} {@input()}"
    6 => "{@dice.pick("red green blue")} {@input()}"
    7 => "{@dice.pick("mix key")} {@input()} {@input()} {@input()}"
    8 | 9 => "saw {@dice.pick("speed speed down across")}={@input()}:0.1..0.9 phase={@input()}"
    else => "{@dice.pick("add subtract multiply difference compare")} {@input()} {@input()}"
  }
}

// It can be a later module, which often makes a loop.
fn Maker.picture(edit self) -> Text {
  if @dice.below(2) == 0 { @input() } else { "m{@dice.below(@count)}" }
}

fn Maker.length(edit self) -> Text {
  (first, second) = (1 + @dice.below(@frames), 1 + @dice.below(@frames))
  match @dice.below(6) {
    0 => "{@input()}:{first}..{second}"
    1 | 2 => "{@dice.pick("dial pulse")}:{first}..{second}"
    else => "{first}"
  }
}

// Most are still, though some of those have settings.
fn Maker.lens(edit self) -> Text {
  match @dice.below(10) {
    0 => "zoom={@input()}:0.8..1.2"
    1 => @dice.pick("turn=30 right=0.25 down=-0.25")
    2 => @dice.pick("zoom=1.000001 turn=0 right={@input()}:0..0")
    else => ""
  }
}

fn Maker.input(edit self) -> Text {
  match @dice.below(10) {
    0 => @source()
    1..=6 => @names[@names.size - 1 - @dice.below(3)]
    else => @dice.one_of(@names)
  }
}

fn Maker.source(edit self) -> Text { @dice.pick("99 #ff8001 bars bars columns rings") }
