// Reads a recorded picture as a camera would that's zoomed, turned and moved in front of it.
// Places in the picture are in 65,536ths of a pixel, from its top left pixel.
//
// Fetching each dot's pixels one by one is slow. So the camera loads a window of 8 by 8 pixels,
// which is one vector, and picks out the pixels for a group of nearby dots with one shuffle.

import masks
import cpu/simd512
import ./bank { Row, Run }
import ./blend { Joins, Weights }
import ./grid { Grid }
import ./lanes { Vector, of_u8, of_u32, u32_at }
import ./strips { Strip }

// The zoom has to be in this range, so that the places in a tile stay close together.
pub const min_zoom = 1.0 / 256.0
pub const max_zoom = 256.0

const one_pixel = 65_536

// How far the place moves from one dot to the next, which is at most 256 pixels.
type Step = Int where -(1 << 24) <= it <= 1 << 24

// A batch of windows that starts this far outside the picture can't reach it.
const out_of_reach = 1 << 29
const farthest = (1 << 30) + out_of_reach

type Start = i32 where -out_of_reach <= it <= farthest

// How many lines ahead the picture is fetched into the cache.
const lookahead = 24

// A group is `side` dots each way. The more the picture shrinks, the fewer dots a window can cover.
table Group | side: Int {
  large     | 4
  small     | 2
  single    | 1
}

// A number for each of the 64 windows that are found at once.
type Batch<T> = [T; 64]

// How far a group can be from its batch's first dot, and a dot from the top left of its window.
type GroupOffset = i32 where -(1 << 28) <= it <= 1 << 28
type DotOffset = u32 where it < 7 * one_pixel

// Dot (x, y) shows the place (left + cos * x + sin * y, top - sin * x + cos * y).
pub type Camera {
  left: Int,
  top: Int,
  cos: Step,
  sin: Step,
  group: Group,

  // From the place of a batch's first dot to the top left of each group's places.
  group_u: Batch<GroupOffset>,
  group_v: Batch<GroupOffset>,

  // From there to the place of each dot in a square.
  dot_u: [DotOffset; 16],
  dot_v: [DotOffset; 16],
  joins: Joins = Joins.new(),
}

// These are all in 65,536ths: of a magnification, a degree, and the screen's width and height.
pub data Aim { zoom: Int, turn: Int, right: Int, down: Int }

pub fn Camera.new(grid: Grid, aim: Aim) -> Camera {
  (width, height) = (grid.width, grid.height)
  (zoom, turn) = (F64(aim.zoom) / 65_536.0, (F64(aim.turn) / 65_536.0).to_radians())

  // The middle of the screen may be between two dots, so this works in half steps.
  (half_cos, half_sin) = (half_step(turn.cos() / zoom), half_step(turn.sin() / zoom))
  (cos, sin) = (2 * half_cos, 2 * half_sin)
  middle_x = (width - 1) * one_pixel / 2 - aim.right * width
  middle_y = (height - 1) * one_pixel / 2 - aim.down * height
  group = largest_group(cos.abs() + sin.abs())
  Camera {
    left: middle_x - half_cos * (width - 1) - half_sin * (height - 1),
    top: middle_y + half_sin * (width - 1) - half_cos * (height - 1),
    cos,
    sin,
    group,
    group_u: group_offsets(group.side, cos, sin),
    group_v: group_offsets(group.side, -sin, cos),
    dot_u: dot_offsets(group.side, cos, sin),
    dot_v: dot_offsets(group.side, -sin, cos),
  }
}

fn half_step(pixels: F64) -> Int {
  (pixels * 32_768.0).round().to_int() else panic("the zoom is in its range")
}

// A group's places may start anywhere in a window's first pixel, and each needs the pixel after it.
// That leaves 6 pixels for them to spread over.
fn largest_group(spread_of_a_step: Int) -> Group {
  Group.all.first_where(group => (group.side - 1) * spread_of_a_step <= 6 * one_pixel) else :single
}

// The groups go square by square, and the squares and the groups in each go a column at a time.
fn group_offsets(side: Int, across: Int, down: Int) -> Batch<GroupOffset> {
  var offsets: Batch<GroupOffset> = [0; 64]
  per_side = 4 / side
  for k in 0..64 {
    (square, group) = (k / (per_side * per_side), k % (per_side * per_side))
    x = square / 2 * 4 + group / per_side * side
    y = square % 2 * 4 + group % per_side * side
    offsets[k] = i32(across * x + down * y + least_offset(side, across, down))
  }

  offsets
}

fn dot_offsets(side: Int, across: Int, down: Int) -> [DotOffset; 16] {
  var offsets: [DotOffset; 16] = [0; 16]
  for k in 0..16 {
    offsets[k] =
      u32(across * (k / 4 % side) + down * (k % 4 % side) - least_offset(side, across, down))
  }

  offsets
}

fn least_offset(side: Int, across: Int, down: Int) -> Int {
  (side - 1) * (min(across, 0) + min(down, 0))
}

// A recorded frame's strips, with a black one above them and two below.
pub type View { grid: read Grid, strips: List<[u8]> }

pub spec fn View.shows(self, picture: [Strip]) -> Bool {
  @strips.size == picture.size + 3
    and every band, strip in picture { @strips[band + 1] == strip[..] }
}

pub fn View.new(grid: Grid, picture: [Strip], black: [u8]) -> View {
  claim result.shows(picture)

  var all: List<[u8]> = [black]
  for strip in picture { all.push(strip) }
  all.extend([black, black])
  View { grid, strips: all }
}

// Fills a row for each plane with what the camera sees in a run of tiles. A small edit to the code
// below can cost it its version for AVX-512, so check that `stet build -v` still lists all three.
pub inline fn Camera.scan(self, edit bank: [Row], out: [Size], view: View, run: Run) {
  match @group {
    :large => @scan_large(edit bank, out, view, run)
    :small => @scan_small(edit bank, out, view, run)
    :single => @scan_single(edit bank, out, view, run)
  }
}

simd fn Camera.scan_large(self, edit bank: [Row], out: [Size], view: View, run: Run) {
  simd512.enable()
  @scan_planes(edit bank, out, view, run, 4)
}

simd fn Camera.scan_small(self, edit bank: [Row], out: [Size], view: View, run: Run) {
  simd512.enable()
  @scan_planes(edit bank, out, view, run, 2)
}

simd fn Camera.scan_single(self, edit bank: [Row], out: [Size], view: View, run: Run) {
  simd512.enable()
  @scan_planes(edit bank, out, view, run, 1)
}

inline fn Camera.scan_planes(self, edit bank: [Row], out: [Size], view: View, run: Run, side: Int) {
  match out {
    [gray] => @scan_groups(edit bank, [gray], view, run, side)
    [red, green, blue] => @scan_groups(edit bank, [red, green, blue], view, run, side)
    else => panic("a track has one plane or three")
  }
}

// Where each window of a batch is kept. Its top line is in this strip of the view, a column after
// this byte.
type Places { strips: Batch<u32>, starts: Batch<u32> }

inline fn Places.place(self, window: Int) -> (Int, Int) {
  (Int(@strips[window]), Int(@starts[window]))
}

// A window that's outside the picture is moved onto the black around it.
inline fn Places.new(grid: Grid, u: Batch<i32>, v: Batch<i32>) -> Places {
  (width, height) = (i32(grid.width), i32(grid.height))
  Places {
    strips: batch(u32(0), k => u32(((v[k] >> 16).clamp(-8, height) >> 3) + 1)),
    starts: batch(u32(0), k => {
      (left, top) = ((u[k] >> 16).clamp(-8, width), (v[k] >> 16).clamp(-8, height))
      u32(strips.margin - 8 + 8 * left + (top & 7))
    }),
  }
}

type Windows {
  here: Places,

  // Where the same groups' windows will be, `lookahead` lines further down the screen.
  ahead: Places,

  // The top left of its group's places, within its first pixel.
  u: Batch<DotOffset>,
  v: Batch<DotOffset>,

  // A bit for each window that overlaps the picture.
  visible: u64,
}

// Fetches what will soon be read, given a tile's first window.
inline fn Windows.warm<planes>(self, view: View, plane_size: Int, first: Int, per_square: Int) {
  // Two opposite squares are enough to touch most of what this tile will read further down.
  for square in [0, 3] {
    (strip, start) = @ahead.place(first + square * per_square)
    for plane in 0..planes { view.strips[strip].prefetch(start + plane * plane_size) }
  }

  // By the time that's read it has left the first cache, so it's fetched again a few tiles before.
  (top, start) = @here.place((first + 14 * per_square) % 64)
  for below in 0..3 {
    strip = view.strips.get(top + below) else continue
    for plane in 0..planes { strip.prefetch(start + 64 + plane * plane_size) }
  }
}

inline fn Camera.scan_groups<planes>(
  self,
  edit bank: [Row],
  out: [Size; planes],
  view: View,
  run: Run,
  side: Int,
) {
  (tiles_per_batch, per_square) = (side * side, 16 / (side * side))
  plane_size = Int(strips.plane_size(view.grid))
  for first in 0..run.count by tiles_per_batch {
    windows = @find_windows(view.grid, 8 * (run.first + first), 8 * run.band)
    for n in 0..min(tiles_per_batch, run.count - first) {
      if (windows.visible >> (4 * per_square * n)) & (u64.max_value() >> (64 - 4 * per_square))
          == 0 {
        for plane in 0..planes { bank[out[plane]][first + n] = [0; 64] }
        continue
      }

      var u = [[u8(0); 64]; 4], v = [[u8(0); 64]; 4], corners = [[[u8(0); 64]; 4]; planes]
      for square in 0..4 {
        number = (4 * n + square) * per_square
        u[square] = of_u32(k => windows.u[number + group_of(k, side)] + @dot_u[k])
        v[square] = of_u32(k => windows.v[number + group_of(k, side)] + @dot_v[k])
        picks = corner_picks(u[square], v[square])
        for group in 0..per_square {
          (strip, start) = windows.here.place(number + group)
          end = start + (planes - 1) * plane_size + 72
          lower = view.strips[strip + 1][start..end]
          upper = view.strips[strip][start..end]
          for plane in 0..planes {
            window = load_window(upper, lower, plane * plane_size, start % 8)
            earlier = corners[plane][square]
            picked = lanes.shuffle(window, picks)
            corners[plane][square] = of_u8(k => {
              if group_of(k / 4, side) == group { picked[k] } else { earlier[k] }
            })
          }
        }
      }

      windows.warm<planes>(view, plane_size, 4 * n * per_square, per_square)
      weights = Weights.new(u, v)
      for plane in 0..planes {
        bank[out[plane]][first + n] = weights.blend(corners[plane], @joins)
      }
    }
  }
}

// Returns which of its square's groups a dot is in.
inline fn group_of(dot: Int, side: Int) -> Int { dot / 4 / side * (4 / side) + dot % 4 / side }

// (x, y) is the batch's first dot.
inline fn Camera.find_windows(self, grid: Grid, x: Int, y: Int) -> Windows {
  (first_u, first_v) = @batch_start(x, y)
  (width, height) = (i32(grid.width), i32(grid.height))
  (ahead_u, ahead_v) = @batch_start(x, y + lookahead)
  (u, v) = (moved(@group_u, first_u), moved(@group_v, first_v))

  // This is negative if any of the window's four distances into the picture is.
  margins = batch(i32(0), k => {
    (left, top) = (u[k] >> 16, v[k] >> 16)
    (left + 7) | (width - 1 - left) | (top + 7) | (height - 1 - top)
  })

  Windows {
    here: Places.new(grid, u, v),
    ahead: Places.new(grid, moved(@group_u, ahead_u), moved(@group_v, ahead_v)),
    u: batch<DotOffset>(0, k => u32(u[k] & 0xffff)),
    v: batch<DotOffset>(0, k => u32(v[k] & 0xffff)),
    visible: masks.bitmask_x64(k => margins[k] >= 0),
  }
}

inline fn Camera.batch_start(self, x: Int, y: Int) -> (Start, Start) {
  (u, v) = (@left + @cos * x + @sin * y, @top - @sin * x + @cos * y)
  (i32(u.clamp(-out_of_reach, farthest)), i32(v.clamp(-out_of_reach, farthest)))
}

inline fn moved(offsets: Batch<GroupOffset>, start: Start) -> Batch<i32> {
  batch(i32(0), k => start + offsets[k])
}

inline fn batch<T: Plain>(zero: T, number: fn(Int) -> T) -> Batch<T> {
  var numbers = [zero; 64]
  for k in 0..64 { numbers[k] = number(k) }
  numbers
}

// Returns where each dot's four pixels are in its window, as a shuffle's picks, which are
// modulo 64.
inline fn corner_picks(u: Vector, v: Vector) -> Vector {
  top_left = of_u32(k => ((u32_at(u, k) <<% 3) & 0x38_0000) | u32_at(v, k))
  of_u8(k => top_left[k / 4 * 4 + 2] +% [u8(0), 8, 1, 9][k % 4])
}

// For a window that starts on each line of a band, the bytes that are in the band below.
const lower_bytes: [u64; 8] = [
  0x0000_0000_0000_0000,
  0x8080_8080_8080_8080,
  0xc0c0_c0c0_c0c0_c0c0,
  0xe0e0_e0e0_e0e0_e0e0,
  0xf0f0_f0f0_f0f0_f0f0,
  0xf8f8_f8f8_f8f8_f8f8,
  0xfcfc_fcfc_fcfc_fcfc,
  0xfefe_fefe_fefe_fefe,
]

// Joins the lines from two bands, so that the pixel in column x and line y is byte 8 * x + y.
inline fn load_window(upper: [u8], lower: [u8], at: Int, line: Int) -> Vector {
  (above, below) = (of_u8(k => upper[at + 8 + k]), of_u8(k => lower[at + k]))
  is_below = lower_bytes[line]
  of_u8(k => if (is_below >> k) & 1 != 0 { below[k] } else { above[k] })
}
