// Reads a recorded picture as a camera would that's zoomed, turned and moved in front of it.
// Places in the picture are in 65,536ths of a pixel, from the top left pixel of its border.

import cpu/simd
import ./bank { Count, Row }
import ./grid { Side }

// The zoom has to be in this range, so that the places in a block of pixels stay close together.
pub const min_zoom = 1.0 / 256.0
pub const max_zoom = 256.0

const one_pixel = 65_536

// The number of dots that are read at once, which is two columns of a tile.
const block = 16

// How far the place moves from one dot to the next, which is at most 256 pixels.
type Step = Int where -(1 << 24) <= it <= 1 << 24

// A block that starts this far outside the picture can't reach it.
const out_of_reach = block << 24

// Dot (x, y) shows the place (left + cos * x + sin * y, top - sin * x + cos * y).
pub type Camera { width: Side, height: Side, left: Int, top: Int, cos: Step, sin: Step }

// These are all in 65,536ths: of a magnification, a degree, and the screen's width and height.
pub data Aim { zoom: Int, turn: Int, right: Int, down: Int }

pub fn Camera.new(width: Side, height: Side, aim: Aim) -> Camera {
  (zoom, turn) = (F64(aim.zoom) / 65_536.0, (F64(aim.turn) / 65_536.0).to_radians())

  // The middle of the screen may be between two dots, so this works in half steps.
  (half_cos, half_sin) = (half_step(turn.cos() / zoom), half_step(turn.sin() / zoom))
  middle_x = (width + 1) * one_pixel / 2 - aim.right * width
  middle_y = (height + 1) * one_pixel / 2 - aim.down * height
  Camera {
    width,
    height,
    left: middle_x - half_cos * (width - 1) - half_sin * (height - 1),
    top: middle_y + half_sin * (width - 1) - half_cos * (height - 1),
    cos: 2 * half_cos,
    sin: 2 * half_sin,
  }
}

fn half_step(pixels: F64) -> Int {
  (pixels * 32_768.0).round().to_int() else panic("the zoom is in its range")
}

// Fills three rows with what the camera sees in a run of tiles, whose first dot is (left, top).
// Each dot is a blend of the four pixels around its place. `picture` starts at a track of a
// recorded frame, with that frame's stride.
pub simd fn Camera.scan(
  self,
  edit bank: [Row],
  out: [Size; 3],
  picture: [u32],
  stride: u32,
  left: Size,
  top: Size,
  count: Count,
) {
  require picture.size <= 1 << 31, (@height + 2) * Int(stride) + @width + 2 < picture.size

  simd.enable_gathers()
  (max_u, max_v) = (i32((@width + 1) * one_pixel), i32((@height + 1) * one_pixel))
  var u_offsets = [i32(0); block], v_offsets = [i32(0); block]
  for k in 0..block {
    (u_offsets[k], v_offsets[k]) =
      (i32(@cos * (k / 8) + @sin * (k % 8)), i32(@cos * (k % 8) - @sin * (k / 8)))
  }

  var block_u = @left + @cos * left + @sin * top, block_v = @top - @sin * left + @cos * top
  for number in 0..4 * count {
    picture.prefetch(((block_v + 16 * @cos) >> 16) * Int(stride) + ((block_u + 16 * @sin) >> 16))
    first_u = i32(block_u.clamp(-out_of_reach, Int(max_u) + out_of_reach))
    first_v = i32(block_v.clamp(-out_of_reach, Int(max_v) + out_of_reach))
    (block_u, block_v) = (block_u + 2 * @cos, block_v - 2 * @sin)

    // A place outside the picture is moved to its border.
    var u = [u32(0); block], v = [u32(0); block], at = [u32(0); block]
    for k in 0..block { u[k] = u32((first_u +% u_offsets[k]).clamp(0, max_u)) }
    for k in 0..block { v[k] = u32((first_v +% v_offsets[k]).clamp(0, max_v)) }
    for k in 0..block { at[k] = (v[k] >> 16) * stride + (u[k] >> 16) }

    var a = [u32(0); block], b = [u32(0); block], c = [u32(0); block], d = [u32(0); block]
    for k in 0..block { a[k] = picture[Int(at[k])] }
    for k in 0..block { b[k] = picture[Int(at[k] + 1)] }
    for k in 0..block { c[k] = picture[Int(at[k] + stride)] }
    for k in 0..block { d[k] = picture[Int(at[k] + stride + 1)] }

    var red_blue = [u32(0); block], greens = [u32(0); block]
    for k in 0..block {
      (right, down) = ((u[k] >> 8) & 255, (v[k] >> 8) & 255)
      red_blue[k] = blend(blend(a[k], b[k], right), blend(c[k], d[k], right), down)
      greens[k] =
        blend(blend(a[k] >> 8, b[k] >> 8, right), blend(c[k] >> 8, d[k] >> 8, right), down)
    }

    (n, x) = (number / 4, number % 4 * block)
    for k in 0..block { bank[out[0]][n][x + k] = u8.wrap(red_blue[k]) }
    for k in 0..block { bank[out[1]][n][x + k] = u8.wrap(greens[k]) }
    for k in 0..block { bank[out[2]][n][x + k] = u8.wrap(red_blue[k] >> 16) }
  }
}

const even_bytes: u32 = 0x00ff_00ff

spec fn blended(a: Int, b: Int, weight: Int) -> Int {
  (a * (256 - weight) + b * weight + 128) / 256
}

// Goes `weight` 256ths of the way from a to b, in bytes 0 and 2 at once, with one multiplication.
inline fn blend(a: u32, b: u32, weight: u32) -> u32 {
  require weight <= 255
  claim result & 255 == blended(a & 255, b & 255, weight)
  claim result >> 16 == blended((a >> 16) & 255, (b >> 16) & 255, weight)

  (from, to) = (a & even_bytes, b & even_bytes)
  sums = (from <<% 8) +% (to -% from) *% weight +% 0x0080_0080

  spec low = Int(a & 255) * (256 - weight) + Int(b & 255) * weight + 128
  spec high = Int((a >> 16) & 255) * (256 - weight) + Int((b >> 16) & 255) * weight + 128

  // Each byte's sum fits in its own half of the word, so neither spills into the other.
  prove 0 <= low < 65_536 and 0 <= high < 65_536
  prove from == (a & 255) + 65_536 * ((a >> 16) & 255)
  prove to == (b & 255) + 65_536 * ((b >> 16) & 255)
  prove sums == low + 65_536 * high
  prove ((sums >> 8) & even_bytes) & 255 == (sums % 65_536) / 256

  (sums >> 8) & even_bytes
}
