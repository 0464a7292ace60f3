// The angles are kept for one quarter of the screen, and mirrored. That could differ from working
// out each one, if a float's rounding fell on a whole number. This tries every dot that a screen
// can have.

import math { tau }
import parallel
import ../engine/polar

fn main() {
  wrong = parallel.filled_by(
    16_384,
    dy => List.filled_by(16_384, dx => is_right(dx, dy)).count(right => not right),
  )
  if wrong.sum() != 0 { panic("{wrong.sum()} angles are mirrored wrongly") }
}

// These are half pixels from the middle of the screen.
fn is_right(dx: Int, dy: Int) -> Bool {
  quarter = polar.quarter_angle(F64(dx), F64(dy))
  [(dx, dy), (-dx, dy), (dx, -dy), (-dx, -dy)].all(((x, y)) => {
    flips: u16 = (if x < 0 { 0x7fff } else { 0 }) ^ (if y < 0 { 0xffff } else { 0 })
    plain = (F64(y).atan2(F64(x)) / tau * 65_536.0).floor().to_int() else panic("it's finite")
    polar.mirror(quarter, flips) == plain.floor_mod(65_536)
  })
}
