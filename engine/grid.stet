// Where each dot of the screen is. A position is in 65,536ths of its axis.

import arrays
import math { tau }
import parallel
import ./lanes { Vector, of_u16 }

// A position on the screen has to fit in 31 bits, with 16 of them for a fraction of a pixel.
pub type Side = Int where 1 <= it <= 16_384

// The positions of a tile's dots in 16-bit lanes: those on its even lines, and then its odd ones.
pub type Positions = [Vector; 2]

// The screen is cut into bands of 8 lines, and each band into tiles of 8 columns. The last of each
// may hang over the edge.
pub type Grid {
  pub readonly width: Side,
  pub readonly height: Side,

  // The position of each column and each line, up to the end of the last tile.
  pub readonly across: List<u16>,
  pub readonly down: List<u16>,

  // These have a list for each band. They're slow to make, so only a round grid has them.
  pub readonly radius: List<List<Positions>> = [],
  pub readonly angle: List<List<Positions>> = [],
}

pub fn Grid.new(width: Side, height: Side, is_round: Bool) -> Grid {
  var grid = Grid { width, height, across: steps(width), down: steps(height) }
  if is_round {
    diagonal = F64(width * width + height * height).sqrt()
    grid.radius = grid.plane((dx, dy) => (dx * dx + dy * dy).sqrt() / diagonal)
    grid.angle = grid.plane((dx, dy) => dy.atan2(dx) / tau)
  }

  grid
}

pub fn Grid.tiles_across(self) -> Size { @across.size / 8 }

pub fn Grid.bands(self) -> Size { @down.size / 8 }

// `position` is given the half pixels from the middle of the screen to the middle of each dot.
fn Grid.plane(self, position: pure fn(F64, F64) -> F64) -> List<List<Positions>> {
  parallel.filled_by(@bands(), band => List.filled_by(@tiles_across(), tile => {
    arrays.map([0, 1], half => of_u16(k => {
      (x, y) = (8 * tile + k / 4, 8 * band + k % 4 * 2 + half)
      fraction(position(F64(2 * x + 1 - @width), F64(2 * y + 1 - @height)))
    }))
  }))
}

fn steps(count: Side) -> List<u16> {
  List.filled_by(count.round_up(8), n => if n < count { u16(n * 65_536 / count) } else { 0 })
}

// A negative angle goes around to the top of the range.
fn fraction(part: F64) -> u16 {
  u16.wrap((part * 65_536.0).floor().to_int() else panic("a position is finite"))
}
