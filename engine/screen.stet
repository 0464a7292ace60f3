// Turns tiles into lines of pixels, with four bytes for each: red, green, blue and an alpha of 255.

import cpu/simd512
import ./bank { Count, Rgb, Row, run_length }
import ./grid { Side }
import ./lanes { Vector, of_u8, of_u16, u16_at }
import ./tiles { Tile }

// What one byte of a run's line has to be, counting from the run's left edge.
spec fn byte_of(bank: [Row], color: Rgb, y: Int, at: Int) -> u8 {
  (n, x, channel) = (at / 32, at % 32 / 4, at % 4)
  if not (0 <= y < 8 and 0 <= at < 32 * run_length) or channel == 3 { return 255 }
  if color[channel].row < bank.size { color[channel].level(bank, n, 8 * x + y) } else { 0 }
}

// Whether a run's first tiles have been written, and some lines of its next, and nothing else has.
spec fn is_shown(
  rgba: [u8],
  before: [u8],
  stride: Int,
  first: Int,
  bank: [Row],
  color: Rgb,
  tiles: Int,
  lines: Int,
) -> Bool {
  // A band has up to 8 whole lines.
  if stride <= 0 or before.size % stride != 0 or before.size > 8 * stride { return true }

  rgba.size == before.size and every at in 0..rgba.size {
    (y, offset) = (at / stride, at % stride - 32 * first)
    is_written = 0 <= offset < 32 * (if y < lines { tiles + 1 } else { tiles })
    rgba[at] == if is_written { byte_of(bank, color, y, offset) } else { before[at] }
  }
}

// Writes a run of tiles into a band's lines, from its tile `first`.
pub simd fn show(edit rgba: [u8], width: Side, first: Size, count: Count, bank: [Row], color: Rgb) {
  claim is_shown(rgba, old rgba, 4 * width, first, bank, color, count, 0)

  simd512.enable()
  [red, green, blue] = color
  stride = 4 * width
  whole = if rgba.size == 8 * stride { min(count, width / 8 - first) } else { 0 }
  if whole > 0 {
    edit lines = rgba[32 * first..32 * (first + whole) + 7 * stride]
    for n in 0..whole {
      invariant is_shown(rgba, old rgba, 4 * width, first, bank, color, n, 0)

      pixels = interleave(red.tile(bank, n), green.tile(bank, n), blue.tile(bank, n))
      prove every y in 0..8 {
        every k in 0..32 {
          pixels[y / 2][y % 2 * 32 + k] == byte_of(bank, color, y, 32 * n + k)
        }
      }

      for y in 0..8 {
        invariant is_shown(rgba, old rgba, 4 * width, first, bank, color, n, y)

        for k in 0..32 {
          lines[y * stride + 32 * n + k] = pixels[y / 2][y % 2 * 32 + k]
        }
      }
    }
  }

  // These hang over the screen's right or bottom edge.
  for n in whole..count {
    invariant is_shown(rgba, old rgba, 4 * width, first, bank, color, n, 0)

    pixels = interleave(red.tile(bank, n), green.tile(bank, n), blue.tile(bank, n))
    left = 32 * (first + n)
    size = min(32, stride - left)
    prove every y in 0..8 {
      every k in 0..32 {
        pixels[y / 2][y % 2 * 32 + k] == byte_of(bank, color, y, 32 * n + k)
      }
    }

    for y in 0..rgba.size / stride {
      invariant is_shown(rgba, old rgba, 4 * width, first, bank, color, n, y)

      rgba[y * stride + left..][..size].copy_from(pixels[y / 2][y % 2 * 32..][..size])
    }
  }
}

// Returns two lines in each vector. The tile's upper four lines go in the even bytes and its lower
// four in the odd ones, since those are paired up by shifts, which run beside the shuffles.
inline fn interleave(red: Tile, green: Tile, blue: Tile) -> [Vector; 4] {
  claim every y in 0..8 {
    every x in 0..8 {
      (line, at, dot) = (result[y / 2], y % 2 * 32 + 4 * x, 8 * x + y)
      line[at] == red[dot]
        and line[at + 1] == green[dot]
        and line[at + 2] == blue[dot]
        and line[at + 3] == 255
    }
  }

  (r, g, b) = (by_lines(red), by_lines(green), by_lines(blue))
  upper_warm = of_u16(k => (u16_at(r, k) & 255) | (u16_at(g, k) <<% 8))
  lower_warm = of_u16(k => (u16_at(r, k) >> 8) | (u16_at(g, k) & 0xff00))
  upper_cool = of_u16(k => u16_at(b, k) | 0xff00)
  lower_cool = of_u16(k => (u16_at(b, k) >> 8) | 0xff00)
  [
    zip_u16(upper_warm, upper_cool, 0),
    zip_u16(upper_warm, upper_cool, 1),
    zip_u16(lower_warm, lower_cool, 0),
    zip_u16(lower_warm, lower_cool, 1),
  ]
}

// Puts each dot where `zip_u16` will take it from.
inline fn by_lines(tile: Tile) -> Vector {
  of_u8(k => {
    (group, lane) = (k / 16, k % 16 / 2)
    (x, y) = (group % 2 * 4 + lane % 4, k % 2 * 4 + lane / 4 * 2 + group / 2)
    tile[8 * x + y]
  })
}

// Pairs a's 16-bit lanes with b's, from the first or second half of each group of 8.
inline fn zip_u16(a: Vector, b: Vector, half: Int) -> Vector {
  of_u16(k => {
    at = k / 8 * 8 + half * 4 + k % 8 / 2
    if k % 2 == 0 { u16_at(a, at) } else { u16_at(b, at) }
  })
}
