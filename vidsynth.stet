// A video synthesizer. It takes a patch of modules, and returns one color frame after another.

pub module

import ./engine/circuit { Circuit }
import ./engine/grid
import ./engine/player { Player }
import ./engine/wiring
import ./notation
import ./patch

pub type Patch = patch.Patch
pub type Module = patch.Module
pub type Input = patch.Input
pub type Color = patch.Color
pub type Channel = patch.Channel
pub type Axis = patch.Axis
pub type Operation = patch.Operation
pub type Oscillator = patch.Oscillator
pub type Wave = patch.Wave
pub type Setting = patch.Setting
pub type Delay = patch.Delay
pub type Length = patch.Length
pub type Age = patch.Age
pub type Move = patch.Move
pub type Rate = patch.Rate
pub type Problem = patch.Problem
pub type BadLine = notation.BadLine

// A screen's width or height in pixels, from 1 to 16,384.
pub type Side = grid.Side

// Reads a patch from text. Its wiring isn't checked until it's given to a Synth.
pub fn parse(text: Str) -> Patch fails BadLine { notation.parse(text) }

// A picture, from its top line down. Each pixel is four bytes: red, green, blue and 255.
pub data Frame { width: Side, height: Side, rgba: List<u8> } where rgba.size == 4 * width * height

pub fn Frame.pixel(self, x: Int, y: Int) -> Color {
  require 0 <= x < @width, 0 <= y < @height

  at = 4 * (y * @width + x)
  Color { red: @rgba[at], green: @rgba[at + 1], blue: @rgba[at + 2] }
}

// A patch that's being played.
pub type Synth { player: Player, design: Patch, limit: Int }
  claim @player.is_between_frames()

// A patch is refused if its delays count for more than `limit` bytes, which is 8 GiB by default.
// README.md says how they're counted.
pub fn Synth.new(design: Patch, width: Side, height: Side, limit: Int = 8 << 30) -> Synth
    fails Problem {
  claim if succeeds {
    every names: List<Text> { not wiring.is_loop(design, names) }
  }

  claim if fails :loop_without_delay(names) { wiring.is_loop(design, names) }

  Synth { player: Player.new(Circuit.new(design), width, height, limit), design, limit }
}

// Draws the next frame from another patch, which keeps the knobs, waves and delays that have the
// same names. It's refused if a fresh start would be, or if waves that are out of step take it past
// the limit, and then the old one plays on.
pub fn Synth.change(edit self, design: Patch) fails Problem {
  claim if fails or design == old @design { identical(self, old self) }
  claim if design == old @design { succeeds }
  claim @player.knobs.frame == old @player.knobs.frame and @limit == old @limit

  // Neither of these implies the other. An equal patch is left in place, though its modules may be
  // in another order. Any other is stored, and `==` would be false of it if it had a NaN.
  claim if succeeds { @design == design or identical(@design, design) }
  claim if succeeds and design != old @design {
    every names: List<Text> { not wiring.is_loop(design, names) }
  }

  claim if fails :loop_without_delay(names) { wiring.is_loop(design, names) }

  if design == @design { return }

  @player.change(design, @limit)
  @design = design
}

pub fn Synth.width(self) -> Side { @player.grid.width }

pub fn Synth.height(self) -> Side { @player.grid.height }

// Returns how often a module's signal can change, or none if the patch has no such module.
pub fn Synth.rate(self, name: Str) -> Rate? { @player.circuit.rate(name) }

// Returns the level that a knob will have in the next frame.
pub fn Synth.knob(self, name: Str) -> u8 fails Problem {
  @player.knobs.level(@player.circuit.panel.number(name))
}

// Starts a move on the next frame. It takes over from any move that the knob is making, unless that
// has the same `to` and `over`, and the patch's later moves still happen.
pub fn Synth.turn(edit self, name: Str, to: u8, over: u32 = 0) fails Problem {
  knob = @player.circuit.panel.number(name)
  @player.knobs.turn(knob, to, over)
}

pub fn Synth.next_frame(edit self) -> Frame {
  claim @player.knobs.frame == old @player.knobs.frame + 1

  var rgba = List.filled(4 * @width() * @height(), u8(0))
  @draw_next_frame(edit rgba)
  Frame { width: @width(), height: @height(), rgba }
}

// Like `next_frame`, but draws into your own buffer, which is laid out as a Frame's `rgba` is.
pub fn Synth.draw_next_frame(edit self, edit rgba: [u8]) {
  require rgba.size == 4 * @width() * @height()
  claim @player.knobs.frame == old @player.knobs.frame + 1

  @player.draw(edit rgba)
}
