// Where each dot of the screen is. A position is in 65,536ths of its axis.

import math { tau }
import parallel
import ../patch { Axis }

// A position on the screen has to fit in 31 bits, with 16 of them for a fraction of a pixel.
pub type Side = Int where 1 <= it <= 16_384

// Rows are padded to a multiple of this, so that no inner loop has pixels left over.
pub const block = 16

pub type Grid {
  pub readonly width: Side,
  pub readonly height: Side,
  across: List<u16>,
  down: List<u16>,

  // These have a row for each line. They're slow to make, so only a round grid has them.
  radius: List<u16> = [],
  angle: List<u16> = [],
}

pub fn Grid.new(width: Side, height: Side, is_round: Bool) -> Grid {
  var grid = Grid { width, height, across: steps(width), down: steps(height) }
  if is_round {
    diagonal = F64(width * width + height * height).sqrt()
    grid.radius = grid.plane((dx, dy) => (dx * dx + dy * dy).sqrt() / diagonal)
    grid.angle = grid.plane((dx, dy) => dy.atan2(dx) / tau)
  }

  grid
}

// `position` is given the half pixels from the middle of the screen to the middle of each dot.
fn Grid.plane(self, position: pure fn(F64, F64) -> F64) -> List<u16> {
  row_size = @row_size()
  var plane = List.filled(row_size * @height, u16(0))
  parallel.each_index(@height, y => {
    edit line = plane.chunk(y, row_size)
    for x in 0..@width {
      line[x] = fraction(position(F64(2 * x + 1 - @width), F64(2 * y + 1 - @height)))
    }
  })

  plane
}

// The size of a row that has a byte for each pixel of a line.
pub fn Grid.row_size(self) -> Size { @across.size }

// The size of a row that has a byte for each line.
pub fn Grid.column_size(self) -> Size { @down.size }

// Returns the position of each pixel of line y, or for `:down`, of each line.
pub fn Grid.positions(self, axis: Axis, y: Size) -> [u16] {
  match axis {
    :across => @across
    :down => @down
    :radius => @radius.chunk(y, @row_size())
    :angle => @angle.chunk(y, @row_size())
  }
}

fn steps(count: Side) -> List<u16> {
  List.filled_by(count.round_up(block), n => if n < count { u16(n * 65_536 / count) } else { 0 })
}

// A negative angle goes around to the top of the range.
fn fraction(part: F64) -> u16 {
  u16.wrap((part * 65_536.0).floor().to_int() else panic("a position is between -1 and 1"))
}
