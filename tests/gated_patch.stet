// Makes random patches that are thick with gates, which often hide each other. Most modules have
// one reader, since that's when their work can be skipped or looked up.

import ./dice { Dice }

type Maker { dice: Dice, lines: List<Text> = [], signals: List<Text>, gates: List<Text> }

pub fn gated_patch(seed: u64) -> Text {
  var maker = Maker { dice: Dice.new(seed), signals: ["x", "y", "r", "pulse"], gates: ["0", "255"] }

  maker.lines.push("x = ramp across\ny = ramp down\nr = ramp radius\npulse = saw speed=0.37")
  screen = maker.signal(2 + maker.dice.below(3))
  maker.lines.push("screen = {screen}")
  maker.lines.join("\n")
}

// Adds a module whose inputs go at most `depth` modules deep, and returns its name.
// allow(may-not-terminate): each call has a lower depth.
fn Maker.signal(edit self, depth: Int) -> Text {
  if @dice.below(8) == 0 { return @dice.one_of(@signals) }

  next = depth - 1
  module = if depth == 0 {
    @source()
  } else {
    match @dice.below(9) {
      0 | 1 | 2 => "mix {@signal(next)} {@signal(next)} {@gate(next)}"
      3 => "{@dice.pick("multiply add darken lighten")} {@signal(next)} {@gate(next)}"
      4 => "{@dice.pick("multiply add darken lighten")} {@gate(next)} {@signal(next)}"
      5 => "{@dice.pick("subtract multiply difference")} {@signal(next)} {@signal(0)}"
      6 => "{@dice.pick("red green blue")} {@signal(next)}"
      7 => "{@dice.pick("sine triangle")} speed=0.2 phase={@signal(next)}"
      else => "delay {@signal(next)} {@lens()}"
    }
  }

  name = @add(module)
  @signals.push(name)
  name
}

fn Maker.gate(edit self, depth: Int) -> Text {
  if @dice.below(5) == 0 { return @dice.one_of(@gates) }

  next = depth - 1
  module = match @dice.below(if depth == 0 { 2 } else { 6 }) {
    0 => "compare {@dice.pick("x y r pulse")} {@dice.below(256)}"
    1 => "square {@dice.pick("down=1 across=1 rings=0.5 down=0")} speed=0.3"
    2 => "compare {@signal(next)} {@dice.pick("0 30 128 254")}"
    3 => "key {@signal(next)} #406080 {@dice.pick("20 200 y")}"
    4 => "{@dice.pick("multiply add subtract difference")} {@gate(next)} {@gate(next)}"
    else => "mix {@gate(next)} {@gate(next)} {@gate(next)}"
  }

  name = @add(module)
  @gates.push(name)
  name
}

fn Maker.source(edit self) -> Text {
  if @dice.below(2) == 0 { return "delay {@dice.pick("screen screen r")} {@lens()}" }
  "sine rings={@dice.below(4)} arms={@dice.below(3)} speed=0.1 phase={@dice.pick("0 #0055aa x")}"
}

fn Maker.lens(edit self) -> Text {
  "frames={1 + @dice.below(2)} {@dice.pick("zoom=1 zoom=1 zoom=0.9 turn=30")}"
}

fn Maker.add(edit self, module: Str) -> Text {
  name = "m{@lines.size}"
  @lines.push("{name} = {module}")
  name
}
