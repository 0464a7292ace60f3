// The plain version of the synthesizer, which works out every module at every dot. It's slow and
// obvious, and must share no code with the real one.

import math { tau }
import vidsynth {
  Axis, Color, Delay, Input, Length, Module, Move, Operation, Oscillator, Patch, Setting, Wave,
}
import ./plain_rates { PlainRates }

pub type Plain {
  patch: Patch,
  width: Int,
  height: Int,
  frame: Int = 0,

  // Each knob as it was in the last frame, and the turns that have been made by hand since.
  knobs: Map<Text, Knob> = Map(),
  turns: List<Move> = [],

  // How far each oscillator has run in earlier frames, in 2^32nds of a cycle.
  travel: Map<Text, Int> = Map(),

  // What went into each delay, at every dot of the frames that it holds. The newest is first.
  history: Map<Text, List<List<Rgb>>> = Map(),
}

type Rgb = [Int; 3]

// A knob and its latest move. `place` and `from` are in 65,536ths of a level.
type Knob { level: Int, place: Int, from: Int, to: Int, began: Int = 0, over: Int = 0 }

// One dot of the frame that's being drawn, and the modules that have been worked out there so far.
type Dot { x: Int, y: Int, known: Map<Text, Rgb> = Map() }

pub fn Plain.new(take patch: Patch, width: Int, height: Int) -> Plain {
  Plain { patch, width, height }
}

pub fn Plain.turn(edit self, knob: Str, to: u8, over: u32) {
  @turns.push(Move { knob, at: @frame, to, over })
}

pub fn Plain.change(edit self, take patch: Patch) {
  (rates, old_rates) = (PlainRates.new(patch), PlainRates.new(@patch))
  var next = Plain { patch, width: @width, height: @height, frame: @frame }
  for name, module in patch.modules {
    before = @patch.modules.get(name)
    match module {
      :knob(start) => if before is some(:knob(old_start)) {
        if start == old_start and @knobs.get(name) is some(knob) { next.knobs[name] = knob }
        next.turns.extend(@turns.filter(turn => turn.knob == name))
      }
      :oscillator(oscillator) => next.travel[name] = @travel_after_change(name, oscillator)
      :delay(delay) => if before is some(:delay(_))
          and @reaches_screen(name)
          and not rates.has_slower_channel(old_rates, name)
          and @history.get(name) is some(pictures) {
        next.history[name] = pictures.first_items(greater_end(delay.frames))
      }
      else => {}
    }
  }

  self = next
}

// Returns the running total that one of a new patch's waves would have.
pub fn Plain.travel_after_change(self, name: Str, oscillator: Oscillator) -> Int {
  is_kept = @patch.modules.get(name) is some(:oscillator(_)) and @reaches_screen(name)
  first = match oscillator.speed {
    :fixed(speed) | :swept(_, speed, _) => round(speed * 4_294_967_296.0)
  }

  if is_kept { @travel.get(name) else 0 } else { @frame * first }
}

fn Plain.reaches_screen(self, name: Str) -> Bool {
  var reached: List<Input> = [:wire("screen")]
  for _ in 0..@patch.modules.size {
    for reader, module in @patch.modules {
      if not reached.has(:wire(reader)) { continue }
      for input in sockets(module) { reached.push_unique(input) }
    }
  }

  reached.has(:wire(name))
}

fn sockets(module: Module) -> List<Input> {
  match module {
    :knob(_) | :ramp(_) => []
    :pass(a) | :channel(_, a) => [a]
    :combine(_, a, b) => [a, b]
    :mix(a, b, c) | :key(a, b, c) | :rgb(a, b, c) => [a, b, c]
    :oscillator(wave) =>
      controls([wave.across, wave.down, wave.rings, wave.arms, wave.speed]) + [wave.phase]
    :delay(delay) => {
      var inputs = controls([delay.zoom, delay.turn, delay.right, delay.down]) + [delay.picture]
      if delay.frames is :swept(control, _, _) { inputs.push(control) }
      inputs
    }
  }
}

fn controls(settings: [Setting]) -> List<Input> {
  settings.filter_map(setting => if setting is :swept(control, _, _) { control } else { none })
}

pub fn Plain.next_rgba(edit self) -> List<u8> {
  var rgba = List<u8>(), pictures = Map<Text, List<Rgb>>()
  for y in 0..@height {
    for x in 0..@width {
      var dot = Dot { x, y }
      for name, module in @patch.modules {
        _ = @output(edit dot, name)
        if module is :delay(delay) {
          color = @read(edit dot, delay.picture)
          pictures.get_or_insert(name, []).push(color)
        }
      }

      [red, green, blue] = @output(edit dot, "screen")
      rgba.extend([u8(red), u8(green), u8(blue), 255])
    }
  }

  @run_oscillators()
  for name, module in copy @patch.modules {
    if module is :knob(start) { @knobs[name] = @knob(name, start) }
    if module is :delay(delay) {
      edit held = @history.get_or_insert(name, [])
      held.insert(0, pictures[name])
      held.truncate(greater_end(delay.frames))
    }
  }

  @turns.clear()
  @frame += 1
  rgba
}

fn Plain.run_oscillators(edit self) {
  var dot = Dot { x: @width - 1, y: @height - 1 }, travel = copy @travel
  for name, module in @patch.modules {
    if module is :oscillator(oscillator) {
      travel.get_or_insert(name, 0) += @setting(edit dot, oscillator.speed, 4_294_967_296.0)
    }
  }

  @travel = travel
}

// allow(may-not-terminate): it only gets patches that Synth.new has found no loop in.
fn Plain.output(self, edit dot: Dot, name: Str) -> Rgb {
  if dot.known.get(name) is some(color) { return color }

  color =
    @work_out(edit dot, name, @patch.modules.get(name) else panic("no module is named {name}"))
  dot.known[name] = color
  color
}

fn Plain.read(self, edit dot: Dot, input: Input) -> Rgb {
  match input {
    :level(level) => gray(level)
    :color(Color { red, green, blue }) => [Int(red), Int(green), Int(blue)]
    :wire(name) => @output(edit dot, name)
  }
}

fn Plain.work_out(self, edit dot: Dot, name: Str, module: Module) -> Rgb {
  match module {
    :pass(input) => @read(edit dot, input)
    :knob(start) => gray(@knob(name, start).level)
    :ramp(axis) => gray(@position(dot, axis) / 256)
    :oscillator(oscillator) => @oscillate(edit dot, name, oscillator)
    :delay(delay) => @look_back(edit dot, name, delay)
    :combine(operation, first, second) => {
      (a, b) = (@read(edit dot, first), @read(edit dot, second))
      by_channel(c => operate(operation, a[c], b[c]))
    }
    :mix(first, second, control) => {
      (a, b, amount) = (@read(edit dot, first), @read(edit dot, second), @read(edit dot, control))
      by_channel(c => (a[c] * (255 - amount[c]) + b[c] * amount[c]) / 255)
    }
    :key(first, second, tolerance) => {
      (a, b, within) = (@read(edit dot, first), @read(edit dot, second), @read(edit dot, tolerance))
      gray(if [0, 1, 2].all(c => (a[c] - b[c]).abs() <= within[c]) { 255 } else { 0 })
    }
    :rgb(r, g, b) => [@read(edit dot, r)[0], @read(edit dot, g)[1], @read(edit dot, b)[2]]
    :channel(:red, input) => gray(@read(edit dot, input)[0])
    :channel(:green, input) => gray(@read(edit dot, input)[1])
    :channel(:blue, input) => gray(@read(edit dot, input)[2])
  }
}

fn Plain.look_back(self, edit dot: Dot, name: Str, delay: Delay) -> Rgb {
  held = @history.get(name) else return gray(0)
  picture = held.get(@age(edit dot, delay.frames) - 1) else return gray(0)
  zoom = F64(@setting(edit dot, delay.zoom)) / 65_536.0
  turn = (F64(@setting(edit dot, delay.turn)) / 65_536.0).to_radians()
  (cos, sin) = (round(32_768.0 * turn.cos() / zoom), round(32_768.0 * turn.sin() / zoom))

  // dx and dy are in half pixels from the middle, and u and v in 65,536ths from the first pixel.
  (dx, dy) = (2 * dot.x + 1 - @width, 2 * dot.y + 1 - @height)
  u = cos * dx + sin * dy + 32_768 * (@width - 1) - @setting(edit dot, delay.right) * @width
  v = cos * dy - sin * dx + 32_768 * (@height - 1) - @setting(edit dot, delay.down) * @height
  (x, y) = (u.floor_div(65_536), v.floor_div(65_536))
  above = between(@pixel(picture, x, y), @pixel(picture, x + 1, y), u)
  below = between(@pixel(picture, x, y + 1), @pixel(picture, x + 1, y + 1), u)
  between(above, below, v)
}

fn Plain.age(self, edit dot: Dot, frames: Length) -> Int {
  match frames {
    :fixed(age) => age
    :swept(control, first, second) => {
      [red, green, blue] = @read(edit dot, control)
      steps = (second - first).abs() * max(red, max(green, blue)) / 255
      if first < second { first + steps } else { first - steps }
    }
  }
}

fn greater_end(frames: Length) -> Int {
  match frames {
    :fixed(age) => age
    :swept(_, first, second) => max(first, second)
  }
}

fn Plain.pixel(self, picture: [Rgb], x: Int, y: Int) -> Rgb {
  if 0 <= x < @width and 0 <= y < @height { picture[y * @width + x] } else { gray(0) }
}

fn between(a: Rgb, b: Rgb, place: Int) -> Rgb {
  weight = place.floor_mod(65_536) / 256
  by_channel(c => (a[c] * (256 - weight) + b[c] * weight + 128) / 256)
}

// Returns the knob in the frame that's being drawn. The turns by hand come after its moves.
fn Plain.knob(self, name: Str, start: Int) -> Knob {
  at_start = Knob { level: start, place: start * 65_536, from: start * 65_536, to: start }
  var knob = @knobs.get(name) else at_start
  knob.move_on(@frame)
  for move in @patch.moves {
    if move.knob == name and move.at == @frame { knob.set_off(move) }
  }

  for turn in @turns {
    is_repeat = @frame < knob.began + knob.over and turn.to == knob.to and turn.over == knob.over
    if turn.knob == name and not is_repeat { knob.set_off(turn) }
  }

  knob
}

fn Knob.set_off(edit self, move: Move) {
  (@from, @to, @began, @over) = (@place, Int(move.to), move.at, Int(move.over))
  @move_on(move.at)
}

fn Knob.move_on(edit self, frame: Int) {
  (end, elapsed) = (@to * 65_536, frame - @began)
  @place = if elapsed >= @over { end } else { @from + (end - @from) * elapsed / @over }
  while @place >= (@level + 1) * 65_536 { @level += 1 }
  while @place <= (@level - 1) * 65_536 { @level -= 1 }
}

fn Plain.oscillate(self, edit dot: Dot, name: Str, oscillator: Oscillator) -> Rgb {
  phase = ((@travel.get(name) else 0) + 32_768).floor_div(65_536) * 65_536
    + (@setting(edit dot, oscillator.across) * 65_536 * dot.x).ceil_div(@width)
    + (@setting(edit dot, oscillator.down) * 65_536 * dot.y).ceil_div(@height)
    + @setting(edit dot, oscillator.rings) * @position(dot, :radius)
    + @setting(edit dot, oscillator.arms) * @position(dot, :angle)

  shift = @read(edit dot, oscillator.phase)
  by_channel(c => shape(oscillator.wave, (phase.floor_div(65_536 * 256) + shift[c]).floor_mod(256)))
}

table shape(wave: Wave, phase: Int) -> Int {
  :saw      | _ => phase
  :square   | _ => if phase < 128 { 255 } else { 0 }
  :triangle | _ => min(2 * phase, 511 - 2 * phase)
  :sine     | _ => round(127.5 - 127.5 * (tau * (F64(phase) + 0.5) / 256.0).cos())
}

// In 65,536ths, unless it's told how many parts there are to a whole.
fn Plain.setting(self, edit dot: Dot, setting: Setting, parts: F64 = 65_536.0) -> Int {
  match setting {
    :fixed(value) => round(value * parts)
    :swept(control, low, high) => {
      [red, green, blue] = @read(edit dot, control)
      (from, to) = (round(low * parts), round(high * parts))
      from + (to - from) * max(red, max(green, blue)) / 255
    }
  }
}

// From 0 to 65,535.
fn Plain.position(self, dot: Dot, axis: Axis) -> Int {
  (w, h) = (F64(@width), F64(@height))
  (dx, dy) = (F64(dot.x) + 0.5 - w / 2.0, F64(dot.y) + 0.5 - h / 2.0)
  match axis {
    :across => dot.x * 65_536 / @width
    :down => dot.y * 65_536 / @height
    :radius => floor((dx * dx + dy * dy).sqrt() / ((w * w + h * h).sqrt() / 2.0) * 65_536.0)
    :angle => floor(dy.atan2(dx) / tau * 65_536.0).floor_mod(65_536)
  }
}

table operate(operation: Operation, a: Int, b: Int) -> Int {
  :add        | _ | _ => min(a + b, 255)
  :subtract   | _ | _ => max(a - b, 0)
  :multiply   | _ | _ => a * b / 255
  :lighten    | _ | _ => max(a, b)
  :darken     | _ | _ => min(a, b)
  :difference | _ | _ => (a - b).abs()
  :compare    | _ | _ => if a > b { 255 } else { 0 }
}

fn gray(level: Int) -> Rgb { [level; 3] }

fn by_channel(level: fn(Int) -> Int) -> Rgb { [level(0), level(1), level(2)] }

fn round(number: F64) -> Int { floor(number.round()) }

fn floor(number: F64) -> Int { number.floor().to_int() else panic("{number} is too large") }
