// Where each column and line of the screen is. A position is in 65,536ths of its axis.

// A position on the screen has to fit in 31 bits, with 16 of them for a fraction of a pixel.
pub type Side = Int where 1 <= it <= 16_384

// The screen is cut into bands of 8 lines, and each band into tiles of 8 columns. The last of each
// may hang over the edge.
pub type Grid {
  pub readonly width: Side,
  pub readonly height: Side,

  // The position of each column and each line, up to the end of the last tile.
  pub readonly across: List<u16>,
  pub readonly down: List<u16>,
}

pub fn Grid.new(width: Side, height: Side) -> Grid {
  Grid { width, height, across: steps(width), down: steps(height) }
}

pub fn Grid.tiles_across(self) -> Int { (@width + 7) / 8 }

pub fn Grid.bands(self) -> Int { (@height + 7) / 8 }

fn steps(count: Side) -> List<u16> {
  List.filled_by(count.round_up(8), n => if n < count { u16(n * 65_536 / count) } else { 0 })
}
