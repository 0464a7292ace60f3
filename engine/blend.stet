// Blends the four pixels around each place that a camera sees. A square is 4 by 4 of a tile's dots,
// with a 32-bit lane for each, a column at a time.

import ./lanes { Vector, of_u8, of_u16, shuffle, u16_at }
import ./tiles { Tile }

// Each dot's top left, top right, bottom left and bottom right pixels, as a strip keeps them.
pub type Corners = Vector

// How much each pixel of a pair counts: across for each square, and down for each two squares.
pub type Weights { across: [Vector; 4], down: [Vector; 2] }

// `u` and `v` have each square's places, in 65,536ths of a pixel.
pub inline fn Weights.new(u: [Vector; 4], v: [Vector; 4]) -> Weights {
  Weights {
    across: [across(u[0]), across(u[1]), across(u[2]), across(u[3])],
    down: [down(v[0], v[1]), down(v[2], v[3])],
  }
}

inline fn across(u: Vector) -> Vector { weight_pairs(of_u8(k => u[k / 4 * 4 + 1])) }

inline fn down(upper: Vector, lower: Vector) -> Vector {
  fractions = of_u16(k => if k % 2 == 0 { u16_at(upper, k) } else { u16_at(lower, k - 1) })
  weight_pairs(of_u8(k => fractions[k | 1]))
}

// Turns each pair (w, w) into (256 - w, w). 256 doesn't fit in a byte, but 255 rounds to the same
// level, as `weigh` explains.
inline fn weight_pairs(doubled: Vector) -> Vector {
  (flipped, ones) = (of_u16(k => u16_at(doubled, k) ^ 255), of_u16(_ => 1))
  of_u8(k => flipped[k].saturating_add(ones[k]))
}

// Which top bytes to pick when two squares are joined, and then a tile's left and right halves. If
// these were constants, each pair of shuffles would be merged into one instruction that's slower.
pub type Joins { squares: Vector, halves: Vector }

pub fn Joins.new() -> Joins {
  Joins {
    squares: of_u8(k => u8(k / 4 * 4 + k % 2 * 2 + 1)),
    halves: of_u8(k => {
      (x, y) = (k / 8, k % 8)
      u8(4 * (x % 4 * 4 + y % 4) + y / 4 * 2 + 1)
    }),
  }
}

// The squares are the tile's top left, bottom left, top right and bottom right.
pub inline fn Weights.blend(self, squares: [Corners; 4], joins: Joins) -> Tile {
  left = lanes.weigh_pairs(@down[0], @blend_across(squares, 0, joins))
  right = lanes.weigh_pairs(@down[1], @blend_across(squares, 2, joins))

  // This rounds as `weigh` does, and also turns the bytes back into levels.
  left_levels = of_u16(k => (127 * 256 + 128) -% u16_at(left, k))
  right_levels = of_u16(k => (127 * 256 + 128) -% u16_at(right, k))
  (from_left, from_right) =
    (shuffle(left_levels, joins.halves), shuffle(right_levels, joins.halves))
  of_u8(k => if k < 32 { from_left[k] } else { from_right[k] })
}

// Returns a top and a bottom level in each 16-bit lane, from two squares by turns.
inline fn Weights.blend_across(self, squares: [Corners; 4], first: Int, joins: Joins) -> Vector {
  upper = shuffle(weigh(@across[first], squares[first]), joins.squares)
  lower = shuffle(weigh(@across[first + 1], squares[first + 1]), joins.squares)
  of_u8(k => if k % 4 < 2 { upper[k] } else { lower[k] })
}

// Leaves each pair's blend in the top byte of its lane. A kept byte is 127 minus its level, so
// adding 127 rounds a half up in the level. It also makes up for a weight of 255 in place of 256,
// since 255 * b + 127 is 256 * b + (127 - b), and 127 - b is from 0 to 255.
inline fn weigh(weights: Vector, pairs: Vector) -> Vector {
  sums = lanes.weigh_pairs(weights, pairs)
  of_u16(k => u16_at(sums, k) +% 127)
}
