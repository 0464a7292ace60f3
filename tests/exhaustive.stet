// Tries two tricks on every input that they can be given, which takes an optimized build.

import math { tau }
import parallel
import ../engine/lanes
import ../engine/polar
import ../engine/tiles

fn main() {
  for a in 0..256 {
    for b in 0..256 { check_mixes(u8(a), u8(b)) }
  }

  check_angles()
}

simd fn check_mixes(a: u8, b: u8) {
  for quarter in 0..4 {
    amounts = lanes.of_u8(k => u8(64 * quarter + k))
    for k, level in tiles.mix([a; 64], [b; 64], amounts) {
      amount = Int(amounts[k])
      if level != (a * (255 - amount) + b * amount) / 255 {
        panic("mix {a} {b} {amount} is {level}")
      }
    }
  }
}

// The angles are kept for one quarter of the screen, and mirrored. That could differ from working
// out each one, if a float's rounding fell on a whole number.
fn check_angles() {
  wrong =
    parallel.filled_by(16_384, dy => List.filled_by(16_384, dx => Int(not is_right(dx, dy))).sum())
  if wrong.sum() != 0 { panic("{wrong.sum()} angles are mirrored wrongly") }
}

// These are half pixels from the middle of the screen.
fn is_right(dx: Int, dy: Int) -> Bool {
  quarter = polar.quarter_angle(F64(dx), F64(dy))
  [(dx, dy), (-dx, dy), (dx, -dy), (-dx, -dy)].all(((x, y)) => {
    flips: u16 = (if x < 0 { 0x7fff } else { 0 }) ^ (if y < 0 { 0xffff } else { 0 })
    plain = (F64(y).atan2(F64(x)) / tau * 65_536.0).floor().to_int() else panic("it's finite")
    polar.mirror(quarter, flips) == plain.floor_mod(65_536)
  })
}
