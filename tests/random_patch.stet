// Makes valid patches at random, as text, so that a failing one can be read and played.

import random { Rng }
import vidsynth { Axis, Channel, Operation }

type Maker { rng: Rng, names: List<Text> = [] }

pub fn random_patch(seed: u64) -> Text {
  var maker = Maker { rng: random.new(seed) }, lines = List<Text>()
  for number in 0..4 + maker.rng.below(12) {
    lines.push("m{number} = {maker.module()}")
    maker.names.push("m{number}")
  }

  // The screen shows the last three modules, so that most of the patch matters.
  last = maker.names.last_items(3)
  lines.push("blend = mix {last[0]} {last[1]} 100")
  lines.push("screen = difference blend {last[2]}")
  maker.rng.shuffle(edit lines)
  lines.join("\n")
}

fn Maker.module(edit self) -> Text {
  match @rng.below(if @names.size < 2 { 2 } else { 10 }) {
    0 | 1 => "ramp {one_of(edit @rng, Axis.all).name}"
    2 => @input()
    3 => "{one_of(edit @rng, Channel.all).name} {@input()}"
    4 => "rgb {@input()} {@input()} {@input()}"
    5 => "mix {@input()} {@input()} {@input()}"
    else => "{one_of(edit @rng, Operation.all).name} {@input()} {@input()}"
  }
}

fn Maker.input(edit self) -> Text {
  match @rng.below(10) {
    0 => "{@level()}"
    1 => "#{@level().hex(2)}{@level().hex(2)}{@level().hex(2)}"
    2..=5 => one_of(edit @rng, @names.last_items(3))
    else => one_of(edit @rng, @names)
  }
}

fn Maker.level(edit self) -> Int {
  if @rng.below(3) == 0 { one_of(edit @rng, [0, 1, 127, 128, 254, 255]) } else { @rng.below(256) }
}

fn one_of<T: Copy + Owned>(edit rng: Rng, choices: [T]) -> T { choices[rng.below(choices.size)] }
