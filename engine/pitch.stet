// How far a wave goes along one side of the screen. Pixel n is n / side of the way along, which no
// binary fraction holds, so a step is kept finely enough that its error never adds up to anything.

import ./grid { Side }

// The step from one pixel to the next, in 2^64ths of a cycle, rounded down. It's meant to wrap.
pub data Pitch { step: u64 = 0 }

// `cycles` is how many there are along the whole side, in 65,536ths.
pub fn Pitch.new(cycles: Int, side: Side) -> Pitch {
  // Every pixel has gone exactly its share of the cycles, rounded up.
  claim every n in 0..side {
    result.phase(n) == (65_536 * cycles * n).ceil_div(side).floor_mod(1 << 32)
  } by {
    spec step = (cycles * (1 << 48)).floor_div(side)
    the_error_rounds_away(65_536 * cycles, side, step, n)
    wrapping_loses_whole_cycles(result, step, n)
  }

  Pitch { step: u64.wrap((i128(cycles) * (1 << 48)).floor_div(side)) }
}

// The top half of this is the phase at pixel n.
pub inline fn Pitch.fine_phase(self, n: Int) -> u64 { @step *% u64.wrap(n) +% 0xffff_ffff }

// In 2^32nds of a cycle, rounded up.
pub inline fn Pitch.phase(self, n: Int) -> u32 { u32(@fine_phase(n) >> 32) }

// A step is less than one unit short, so n of them are short by less than a side'th of a 2^32nd.
proof fn the_error_rounds_away(total: Int, side: Side, step: Int, n: Int) {
  require 0 <= n < side, step * side <= total * (1 << 32) < (step + 1) * side
  claim (step * n + 0xffff_ffff).floor_div(1 << 32) == (total * n).ceil_div(side)

  spec exact = (total * n).ceil_div(side)
  prove (exact - 1) * (1 << 32) * side < step * n * side <= exact * (1 << 32) * side
}

proof fn wrapping_loses_whole_cycles(pitch: Pitch, step: Int, n: Int) {
  require 0 <= n < 16_384, pitch.step == step.floor_mod(1 << 64)
  claim pitch.phase(n) == (step * n + 0xffff_ffff).floor_div(1 << 32).floor_mod(1 << 32)

  prove step * n == pitch.step * n + step.floor_div(1 << 64) * n * (1 << 64)
}
