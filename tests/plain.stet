// The plain version of the synthesizer, which works out every module at every dot. It's slow and
// obvious, and must share no code with the real one.

import math { tau }
import vidsynth { Axis, Color, Input, Module, Operation, Patch }

pub type Plain { patch: Patch, width: Int, height: Int }

type Rgb = [Int; 3]

// One dot of the frame that's being drawn, and the modules that have been worked out there so far.
type Dot { x: Int, y: Int, known: Map<Text, Rgb> = Map() }

pub fn Plain.new(take patch: Patch, width: Int, height: Int) -> Plain {
  Plain { patch, width, height }
}

pub fn Plain.next_rgba(edit self) -> List<u8> {
  var rgba = List<u8>()
  for y in 0..@height {
    for x in 0..@width {
      var dot = Dot { x, y }
      for name, _ in @patch.modules { _ = @output(edit dot, name) }

      [red, green, blue] = @output(edit dot, "screen")
      rgba.extend([u8(red), u8(green), u8(blue), 255])
    }
  }

  rgba
}

fn Plain.output(self, edit dot: Dot, name: Str) -> Rgb {
  if dot.known.get(name) is some(color) { return color }

  color = @work_out(edit dot, @patch.modules.get(name) else panic("no module is named {name}"))
  dot.known[name] = color
  color
}

fn Plain.read(self, edit dot: Dot, input: Input) -> Rgb {
  match input {
    :level(level) => gray(level)
    :color(Color { red, green, blue }) => [Int(red), Int(green), Int(blue)]
    :wire(name) => @output(edit dot, name)
  }
}

fn Plain.work_out(self, edit dot: Dot, module: Module) -> Rgb {
  match module {
    :pass(input) => @read(edit dot, input)
    :ramp(axis) => gray(@position(dot, axis) / 256)
    :combine(operation, first, second) => {
      (a, b) = (@read(edit dot, first), @read(edit dot, second))
      by_channel(c => operate(operation, a[c], b[c]))
    }
    :mix(first, second, control) => {
      (a, b, amount) = (@read(edit dot, first), @read(edit dot, second), @read(edit dot, control))
      by_channel(c => (a[c] * (255 - amount[c]) + b[c] * amount[c]) / 255)
    }
    :rgb(r, g, b) => [@read(edit dot, r)[0], @read(edit dot, g)[1], @read(edit dot, b)[2]]
    :channel(:red, input) => gray(@read(edit dot, input)[0])
    :channel(:green, input) => gray(@read(edit dot, input)[1])
    :channel(:blue, input) => gray(@read(edit dot, input)[2])
  }
}

// From 0 to 65,535.
fn Plain.position(self, dot: Dot, axis: Axis) -> Int {
  (w, h) = (F64(@width), F64(@height))
  (dx, dy) = (F64(dot.x) + 0.5 - w / 2.0, F64(dot.y) + 0.5 - h / 2.0)
  match axis {
    :across => dot.x * 65_536 / @width
    :down => dot.y * 65_536 / @height
    :radius => floor((dx * dx + dy * dy).sqrt() / ((w * w + h * h).sqrt() / 2.0) * 65_536.0)
    :angle => floor(dy.atan2(dx) / tau * 65_536.0).floor_mod(65_536)
  }
}

table operate(operation: Operation, a: Int, b: Int) -> Int {
  :add        | _ | _ => min(a + b, 255)
  :subtract   | _ | _ => max(a - b, 0)
  :multiply   | _ | _ => a * b / 255
  :lighten    | _ | _ => max(a, b)
  :darken     | _ | _ => min(a, b)
  :difference | _ | _ => (a - b).abs()
  :compare    | _ | _ => if a > b { 255 } else { 0 }
}

fn gray(level: Int) -> Rgb { [level; 3] }

fn by_channel(level: fn(Int) -> Int) -> Rgb { [level(0), level(1), level(2)] }

fn floor(number: F64) -> Int { number.floor().to_int() else panic("{number} is too large") }
