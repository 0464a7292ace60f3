// Each dot's radius and angle, in 65,536ths. They're slow to work out, so they're kept in tables.
// The screen's quarters mirror each other, so a table only has the top left one.

import math { tau }
import parallel
import ./bank { Run, run_length }
import ./grid { Grid }
import ./lanes { Vector, of_u8, of_u16, u16_at }

// The positions of a tile's dots in 16-bit lanes: those on its even lines, and then its odd ones.
pub type Positions = [Vector; 2]

pub type RunPositions = [Positions; run_length]

// A table has two rows for each band, which are its even and its odd lines, with 8 bytes for each
// column. A row starts with a tile of padding, which mirrors the one that hangs over the right
// edge. A table is empty until a signal needs it.
pub type Polar { left_tiles: Size, top_bands: Size, radii: List<u8> = [], angles: List<u8> = [] }

pub fn Polar.new(grid: Grid) -> Polar {
  // The bands only mirror each other if the last one is whole.
  top_bands = if grid.height % 8 == 0 { grid.bands().ceil_div(2) } else { grid.bands() }
  Polar { left_tiles: grid.width.ceil_div(16), top_bands }
}

// Makes the tables that are needed, unless an earlier patch needed them too.
pub fn Polar.prepare(edit self, grid: Grid, needs_radius: Bool, needs_angle: Bool) {
  diagonal = F64(grid.width * grid.width + grid.height * grid.height).sqrt()
  if needs_radius and @radii.is_empty() {
    @radii = @table(grid, (dx, dy) => u16.wrap(floor((dx * dx + dy * dy).sqrt() / diagonal)))
  }

  if needs_angle and @angles.is_empty() { @angles = @table(grid, quarter_angle) }
}

// Returns the angle rounded down plus the angle rounded up, since a mirror image rounds the other
// way.
pub fn quarter_angle(dx: F64, dy: F64) -> u16 {
  turn = dy.atan2(dx) / tau
  u16(floor(turn) - floor(-turn))
}

fn floor(part: F64) -> Int {
  (part * 65_536.0).floor().to_int() else panic("a position is finite")
}

fn Polar.row_size(self) -> Size { 64 * (@left_tiles + 1) }

// `position` is given the half pixels between the middle of the screen and the middle of each dot.
fn Polar.table(self, grid: Grid, position: pure fn(F64, F64) -> u16) -> List<u8> {
  row_size = @row_size()
  var entries = List.filled(2 * @top_bands * row_size, u8(0))
  parallel.each_index(2 * @top_bands, number => {
    edit row = entries.chunk(number, row_size)
    for x in 0..8 * @left_tiles {
      for pair in 0..4 {
        y = number / 2 * 8 + 2 * pair + number % 2
        (dx, dy) = (2 * x + 1 - grid.width, 2 * y + 1 - grid.height)
        row.store_le16(64 + 8 * x + 2 * pair, position(F64(dx.abs()), F64(dy.abs())))
      }
    }
  })

  entries
}

pub inline fn Polar.fill_radii(self, edit out: RunPositions, grid: Grid, run: Run) {
  @unfold(edit out, @radii, grid, run, (_, _, radii) => radii)
}

pub inline fn Polar.fill_angles(self, edit out: RunPositions, grid: Grid, run: Run) {
  columns = of_u16(k => u16(k / 4))
  above = [flips_above(grid, 8 * run.band), flips_above(grid, 8 * run.band + 1)]
  @unfold(edit out, @angles, grid, run, (n, half, angles) => {
    on_left = u16((grid.width / 2 - 8 * (run.first + n)).clamp(0, 8))
    of_u16(k => {
      left: u16 = if u16_at(columns, k) < on_left { 0x7fff } else { 0 }
      mirror(u16_at(angles, k), left ^ u16_at(above[half], k))
    })
  })
}

// Returns the flips for every other line of a band, starting with this one.
inline fn flips_above(grid: Grid, line: Int) -> Vector {
  lines_above = u16((grid.height / 2 - line).clamp(0, 8))
  of_u16(k => if u16(k % 4 * 2) < lines_above { 0xffff } else { 0 })
}

// Takes a `quarter_angle` to another quarter. The flips are 0x7fff on the left, and then 0xffff
// above. Flipping an angle's bits mirrors it and rounds it down, which is one too low if it was
// exact.
pub inline fn mirror(angle: u16, flips: u16) -> u16 {
  ((angle >> 1) ^ flips) +% (flips & ~angle & 1)
}

// `finish` is given a tile's number in the run, which half it is, and that half's entries.
inline fn Polar.unfold(
  self,
  edit out: RunPositions,
  entries: [u8],
  grid: Grid,
  run: Run,
  finish: fn(Int, Int, Vector) -> Vector,
) {
  is_below = run.band >= @top_bands
  band = if is_below { grid.bands() - 1 - run.band } else { run.band }
  line_flips: u8 = if is_below { 6 } else { 0 }
  on_left = (@left_tiles - run.first).clamp(0, run.count)
  for half in 0..2 {
    row = entries.chunk(2 * band + (if is_below { 1 - half } else { half }), @row_size())
    for n in 0..on_left {
      out[n][half] = finish(n, half, flipped(row, 8 * (run.first + n), line_flips))
    }

    for n in on_left..run.count {
      column = grid.width - 8 - 8 * (run.first + n)
      out[n][half] = finish(n, half, flipped(row, column, line_flips | 56))
    }
  }
}

// Reads 8 columns, with some bits of each byte's place flipped: 6 for its line, and 56 for its
// column.
inline fn flipped(row: [u8], column: Int, flips: u8) -> Vector {
  part = row[64 + 8 * column..][..64]
  lanes.shuffle(of_u8(k => part[k]), of_u8(k => u8(k) ^ flips))
}
