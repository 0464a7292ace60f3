// Makes random patches that are thick with gates, which often hide each other. Most modules have
// one reader, since that's when their work can be skipped or looked up.

import random { Rng }

type Maker { rng: Rng, lines: List<Text> = [], signals: List<Text>, gates: List<Text> }

pub fn gated_patch(seed: u64) -> Text {
  var maker = Maker {
    rng: random.new(seed),
    signals: ["x", "y", "r", "pulse"],
    gates: ["0", "255"],
  }

  maker.lines.push("x = ramp across\ny = ramp down\nr = ramp radius\npulse = saw speed=0.37")
  screen = maker.signal(2 + maker.rng.below(3))
  maker.lines.push("screen = {screen}")
  maker.lines.join("\n")
}

// Adds a module whose inputs go at most `depth` modules deep, and returns its name.
// allow(may-not-terminate): each call has a lower depth.
fn Maker.signal(edit self, depth: Int) -> Text {
  if @rng.below(8) == 0 { return @signals[@rng.below(@signals.size)] }

  next = depth - 1
  module = if depth == 0 {
    @source()
  } else {
    match @rng.below(9) {
      0 | 1 | 2 => "mix {@signal(next)} {@signal(next)} {@gate(next)}"
      3 => "{@pick("multiply add darken lighten")} {@signal(next)} {@gate(next)}"
      4 => "{@pick("multiply add darken lighten")} {@gate(next)} {@signal(next)}"
      5 => "{@pick("subtract multiply difference")} {@signal(next)} {@signal(0)}"
      6 => "{@pick("red green blue")} {@signal(next)}"
      7 => "{@pick("sine triangle")} speed=0.2 phase={@signal(next)}"
      else => "delay {@signal(next)} {@lens()}"
    }
  }

  name = @add(module)
  @signals.push(name)
  name
}

fn Maker.gate(edit self, depth: Int) -> Text {
  if @rng.below(5) == 0 { return @gates[@rng.below(@gates.size)] }

  next = depth - 1
  module = match @rng.below(if depth == 0 { 2 } else { 6 }) {
    0 => "compare {@pick("x y r pulse")} {@rng.below(256)}"
    1 => "square {@pick("down=1 across=1 rings=0.5 down=0")} speed=0.3"
    2 => "compare {@signal(next)} {@pick("0 30 128 254")}"
    3 => "key {@signal(next)} #406080 {@pick("20 200 y")}"
    4 => "{@pick("multiply add subtract difference")} {@gate(next)} {@gate(next)}"
    else => "mix {@gate(next)} {@gate(next)} {@gate(next)}"
  }

  name = @add(module)
  @gates.push(name)
  name
}

fn Maker.source(edit self) -> Text {
  if @rng.below(2) == 0 { return "delay {@pick("screen screen r")} {@lens()}" }
  "sine rings={@rng.below(4)} arms={@rng.below(3)} speed=0.1 phase={@pick("0 #0055aa x")}"
}

fn Maker.lens(edit self) -> Text {
  "frames={1 + @rng.below(2)} {@pick("zoom=1 zoom=1 zoom=0.9 turn=30")}"
}

fn Maker.add(edit self, module: Str) -> Text {
  name = "m{@lines.size}"
  @lines.push("{name} = {module}")
  name
}

fn Maker.pick(edit self, choices: Str) -> Text {
  words = choices.words().list()
  words[@rng.below(words.size)]
}
