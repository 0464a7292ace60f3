// Blends the four pixels around each place that a camera sees. A square is 4 by 4 of a tile's dots,
// with a 32-bit lane for each, a column at a time.

import ./lanes { Vector, of_u8, of_u16, shuffle, u16_at }
import ./strips { flip }
import ./tiles { Tile }

// Each dot's top left, top right, bottom left and bottom right pixels, as a strip keeps them.
pub type Corners = Vector

// Goes `weight` 256ths of the way from a to b, and rounds a half up.
spec fn between(a: Int, b: Int, weight: Int) -> Int {
  (a * (256 - weight) + b * weight + 128) / 256
}

// The level that a strip's byte stands for.
spec fn level(kept: u8) -> Int { 127 - i8.wrap(kept) }

claim every recorded: u8 { level(recorded ^ flip) == recorded }

// Blends the two pixels that are in a 16-bit lane.
spec fn pair_blend(pairs: Vector, lane: Int, weight: Int) -> Int {
  require 0 <= lane < 32

  between(level(pairs[2 * lane]), level(pairs[2 * lane + 1]), weight)
}

// Blends a dot's own four pixels, across and then down.
spec fn blended(corners: Corners, dot: Int, right: Int, down: Int) -> Int {
  require 0 <= dot < 16

  between(pair_blend(corners, 2 * dot, right), pair_blend(corners, 2 * dot + 1, right), down)
}

// How far a dot's place is past its top left pixel, in 256ths.
spec fn fraction(places: Vector, dot: Int) -> Int {
  require 0 <= dot < 16

  places.load_le32(4 * dot) / 256 % 256
}

spec fn place_in_tile(square: Int, dot: Int) -> Int {
  8 * (square / 2 * 4 + dot / 4) + square % 2 * 4 + dot % 4
}

// Every dot is blended from its own pixels and its own place, whatever the other dots have.
pub proof fn each_dot_is_blended_alone(
  u: [Vector; 4],
  v: [Vector; 4],
  squares: [Corners; 4],
  square: Int,
  dot: Int,
) {
  require 0 <= square < 4, 0 <= dot < 16
  claim Weights.new(u, v).blend(squares, Joins.new())[place_in_tile(square, dot)]
    == blended(squares[square], dot, fraction(u[square], dot), fraction(v[square], dot))
}

// A blend is never brighter or darker than both of its pixels, and one that's exactly on a
// pixel is a copy of it.
pub proof fn a_blend_stays_between_its_pixels(a: u8, b: u8, weight: u8) {
  claim min(a, b) <= between(a, b, weight) <= max(a, b)
  claim between(a, b, 0) == a
}

// How much each pixel of a pair counts: across for each square, and down for each two squares.
pub type Weights { across: [Vector; 4], down: [Vector; 2] }
  claim every square in 0..4 { are_weights(@across[square]) }
  claim every half in 0..2 { are_weights(@down[half]) }

spec fn are_weights(pairs: Vector) -> Bool {
  every lane in 0..32 { pairs[2 * lane] == min(256 - pairs[2 * lane + 1], 255) }
}

spec fn weight(pairs: Vector, lane: Int) -> Int {
  require 0 <= lane < 32

  pairs[2 * lane + 1]
}

// `u` and `v` have each square's places, in 65,536ths of a pixel.
pub inline fn Weights.new(u: [Vector; 4], v: [Vector; 4]) -> Weights {
  claim every square in 0..4 {
    every dot in 0..16 {
      weight(result.across[square], 2 * dot) == fraction(u[square], dot)
        and weight(result.across[square], 2 * dot + 1) == fraction(u[square], dot)
        and weight(result.down[square / 2], 2 * dot + square % 2) == fraction(v[square], dot)
    }
  }

  Weights {
    across: [across(u[0]), across(u[1]), across(u[2]), across(u[3])],
    down: [down(v[0], v[1]), down(v[2], v[3])],
  }
}

inline fn across(u: Vector) -> Vector {
  claim are_weights(result)
  claim every dot in 0..16 {
    weight(result, 2 * dot) == fraction(u, dot) and weight(result, 2 * dot + 1) == fraction(u, dot)
  }

  weight_pairs(of_u8(k => u[k / 4 * 4 + 1]))
}

inline fn down(upper: Vector, lower: Vector) -> Vector {
  claim are_weights(result)
  claim every dot in 0..16 {
    weight(result, 2 * dot) == fraction(upper, dot)
      and weight(result, 2 * dot + 1) == fraction(lower, dot)
  }

  fractions = of_u16(k => if k % 2 == 0 { u16_at(upper, k) } else { u16_at(lower, k - 1) })
  weight_pairs(of_u8(k => fractions[k | 1]))
}

// Turns each pair (w, w) into (256 - w, w). 256 doesn't fit in a byte, but 255 rounds to the same
// level, as `weigh` explains.
inline fn weight_pairs(doubled: Vector) -> Vector {
  claim every lane in 0..32 {
    result[2 * lane] == min(256 - doubled[2 * lane], 255)
      and result[2 * lane + 1] == doubled[2 * lane + 1]
  }

  (flipped, ones) = (of_u16(k => u16_at(doubled, k) ^ 255), of_u16(_ => 1))
  of_u8(k => flipped[k].saturating_add(ones[k]))
}

// Which top bytes to pick when two squares are joined, and then a tile's left and right halves. If
// these were constants, each pair of shuffles would be merged into one instruction that's slower.
pub type Joins { squares: Vector, halves: Vector }
  claim every k in 0..64 { @squares[k] == k / 4 * 4 + k % 2 * 2 + 1 }
  claim every k in 0..64 {
    @halves[k] == 4 * (k / 8 % 4 * 4 + k % 4) + k % 8 / 4 * 2 + 1
  }

pub fn Joins.new() -> Joins {
  Joins {
    squares: of_u8(k => u8(k / 4 * 4 + k % 2 * 2 + 1)),
    halves: of_u8(k => {
      (x, y) = (k / 8, k % 8)
      u8(4 * (x % 4 * 4 + y % 4) + y / 4 * 2 + 1)
    }),
  }
}

// The squares are the tile's top left, bottom left, top right and bottom right.
pub inline fn Weights.blend(self, squares: [Corners; 4], joins: Joins) -> Tile {
  claim every square in 0..4 {
    every dot in 0..16 {
      top = pair_blend(squares[square], 2 * dot, weight(@across[square], 2 * dot))
      bottom = pair_blend(squares[square], 2 * dot + 1, weight(@across[square], 2 * dot + 1))
      result[place_in_tile(square, dot)]
        == between(top, bottom, weight(@down[square / 2], 2 * dot + square % 2))
    }
  }

  left = weigh_into_levels(@down[0], @blend_across(squares, 0, joins))
  right = weigh_into_levels(@down[1], @blend_across(squares, 2, joins))
  join_halves(left, right, joins)
}

inline fn join_halves(left: Vector, right: Vector, joins: Joins) -> Tile {
  claim every n in 0..2 {
    every dot in 0..16 {
      result[place_in_tile(n, dot)] == left[4 * dot + 2 * n + 1]
        and result[place_in_tile(2 + n, dot)] == right[4 * dot + 2 * n + 1]
    }
  }

  (from_left, from_right) = (shuffle(left, joins.halves), shuffle(right, joins.halves))
  of_u8(k => if k < 32 { from_left[k] } else { from_right[k] })
}

// Returns a top and a bottom level in each 16-bit lane, from two squares by turns.
inline fn Weights.blend_across(self, squares: [Corners; 4], first: Int, joins: Joins) -> Vector {
  proved require first is 0 | 2
  claim every n in 0..2 {
    every dot in 0..16 {
      (corners, weights) = (squares[first + n], @across[first + n])
      level(result[4 * dot + 2 * n]) == pair_blend(corners, 2 * dot, weight(weights, 2 * dot))
        and level(result[4 * dot + 2 * n + 1])
          == pair_blend(corners, 2 * dot + 1, weight(weights, 2 * dot + 1))
    }
  }

  upper = shuffle(weigh(@across[first], squares[first]), joins.squares)
  lower = shuffle(weigh(@across[first + 1], squares[first + 1]), joins.squares)
  of_u8(k => if k % 4 < 2 { upper[k] } else { lower[k] })
}

// Leaves each pair's blend in the top byte of its lane. A kept byte is 127 minus its level, so
// adding 127 rounds a half up in the level. It also makes up for a weight of 255 in place of 256,
// since 255 * b + 127 is 256 * b + (127 - b), and 127 - b is from 0 to 255.
inline fn weigh(weights: Vector, pairs: Vector) -> Vector {
  proved require are_weights(weights)
  claim every lane in 0..32 {
    level(result[2 * lane + 1]) == pair_blend(pairs, lane, weight(weights, lane))
  }

  sums = lanes.weigh_pairs(weights, pairs)
  of_u16(k => u16_at(sums, k) +% 127)
}

// This rounds as `weigh` does, and also turns the bytes back into levels.
inline fn weigh_into_levels(weights: Vector, pairs: Vector) -> Vector {
  proved require are_weights(weights)
  claim every lane in 0..32 {
    result[2 * lane + 1] == pair_blend(pairs, lane, weight(weights, lane))
  }

  sums = lanes.weigh_pairs(weights, pairs)
  of_u16(k => (127 * 256 + 128) -% u16_at(sums, k))
}
