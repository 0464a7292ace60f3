// Arithmetic on a tile, which is one signal's bytes for a square of 8 by 8 dots.

import ../patch { Operation, Wave }
import ./lanes { Vector, high_product, of_u8, of_u16, of_u64, shuffle, u16_at }
import ./rows { combined, is_near, mixed, waved }
import ./words

// The dot in column x and line y is byte 8 * x + y, so each column is one word.
pub type Tile = Vector

pub inline fn combine(operation: Operation, a: Tile, b: Tile) -> Tile {
  claim every k in 0..64 { result[k] == combined(operation, a[k], b[k]) }

  match operation {
    :add => of_u64(k => words.add(a.load_le64(8 * k), b.load_le64(8 * k)))
    :subtract => of_u64(k => words.subtract(a.load_le64(8 * k), b.load_le64(8 * k)))
    :multiply => multiply(a, b)
    :lighten => of_u8(k => max(a[k], b[k]))
    :darken => of_u8(k => min(a[k], b[k]))
    :difference => of_u8(k => max(a[k], b[k]) - min(a[k], b[k]))
    :compare => of_u8(k => if a[k] > b[k] { 255 } else { 0 })
  }
}

// a * b / 255 is the top byte of the 32-bit product of 256 * a + 1 and 257 * b.
inline fn multiply(a: Tile, b: Tile) -> Tile {
  claim every k in 0..64 { result[k] == a[k] * b[k] / 255 }

  (even_b, odd_b) = (of_u8(k => b[k & ~1]), of_u8(k => b[k | 1]))
  even = of_u16(k => high_product((u16_at(a, k) <<% 8) | 1, u16_at(even_b, k)))
  odd = of_u16(k => high_product((u16_at(a, k) & 0xff00) | 1, u16_at(odd_b, k)))

  // The top byte of each even dot's lane is its product.
  prove every k in 0..32 { u16_at(even, k) / 256 == a[2 * k] * b[2 * k] / 255 }

  // And so is that of each odd dot's.
  prove every k in 0..32 { u16_at(odd, k) / 256 == a[2 * k + 1] * b[2 * k + 1] / 255 } by {
    prove (u16_at(a, k) & 0xff00) | 1 == 256 * a[2 * k + 1] + 1
  }

  lanes.top_bytes(even, odd)
}

// Fades from a, where the amount is 0, to b, where it's 255.
pub inline fn mix(a: Tile, b: Tile, amount: Tile) -> Tile {
  claim every k in 0..64 { result[k] == mixed(a[k], b[k], amount[k]) }

  lanes.unzip(mix_half(a, b, amount, 0), mix_half(a, b, amount, 1))
}

// The levels are weighed as signed bytes, which leaves each sum 128 * 255 too low. A sum divided by
// 255 is the top half of the product of sum + 1 and 257.
inline fn mix_half(a: Tile, b: Tile, amount: Tile, half: Int) -> Vector {
  proved require half is 0 | 1
  claim every k in 0..32 {
    at = lanes.zipped_from(k, half)
    u16_at(result, k) == mixed(a[at], b[at], amount[at])
  }

  weights = lanes.zip(of_u8(k => ~amount[k]), amount, half)
  sums = lanes.weigh_pairs(weights, lanes.zip(of_u8(k => a[k] ^ 128), of_u8(k => b[k] ^ 128), half))
  of_u16(k => high_product(u16_at(sums, k) +% (128 * 255 + 1), 257))
}

// A mix whose amount is only ever 0 or 255.
pub inline fn select(a: Tile, b: Tile, gate: Tile) -> Tile {
  claim every k in 0..64 {
    if gate[k] is 0 | 255 { result[k] == mixed(a[k], b[k], gate[k]) }
  }

  of_u8(k => (a[k] & ~gate[k]) | (b[k] & gate[k]))
}

pub inline fn key(red: Tile, green: Tile, blue: Tile, color: [Tile; 3], within: [Tile; 3]) -> Tile {
  claim every k in 0..64 {
    is_keyed = is_near(red[k], color[0][k], within[0][k])
      and is_near(green[k], color[1][k], within[1][k])
      and is_near(blue[k], color[2][k], within[2][k])
    result[k] == if is_keyed { 255 } else { 0 }
  }

  r = excess(red, color[0], within[0])
  g = excess(green, color[1], within[1])
  b = excess(blue, color[2], within[2])
  of_u8(k => if (r[k] | g[k] | b[k]) == 0 { 255 } else { 0 })
}

// Returns how far each level is outside the range that's `within` of `middle`.
inline fn excess(levels: Tile, middle: Tile, within: Tile) -> Tile {
  claim every k in 0..64 { (result[k] == 0) == is_near(levels[k], middle[k], within[k]) }

  low = of_u8(k => middle[k].saturating_sub(within[k]))
  high = of_u8(k => middle[k].saturating_add(within[k]))
  of_u8(k => low[k].saturating_sub(levels[k]) | levels[k].saturating_sub(high[k]))
}

// Reads a table of 256 bytes. A shuffle can only read 64, so the top two bits choose among four.
pub inline fn look_up(quarters: [Vector; 4], levels: Tile) -> Tile {
  claim every k in 0..64 { result[k] == quarters[levels[k] / 64][levels[k] % 64] }

  doubled = of_u8(k => levels[k] +% levels[k])
  low = by_top_bit(doubled, shuffle(quarters[0], levels), shuffle(quarters[1], levels))
  high = by_top_bit(doubled, shuffle(quarters[2], levels), shuffle(quarters[3], levels))
  by_top_bit(levels, low, high)
}

inline fn by_top_bit(bits: Vector, clear: Vector, set: Vector) -> Vector {
  of_u8(k => if i8.wrap(bits[k]) < 0 { set[k] } else { clear[k] })
}

pub inline fn wave(shape: Wave, phase: Tile, shift: Tile) -> Tile {
  claim every k in 0..64 { result[k] == waved(shape, phase[k], shift[k]) }

  shifted = of_u8(k => phase[k] +% shift[k])
  match shape {
    :sine => of_u8(k => rows.sine(shifted[k]))
    :triangle => of_u8(k => rows.triangle(shifted[k]))
    :saw => shifted
    :square => of_u8(k => if shifted[k] < 128 { 255 } else { 0 })
  }
}
