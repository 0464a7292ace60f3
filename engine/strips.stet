// A strip is one band of a recorded picture. It has a plane of tiles for each channel, or one for a
// gray, so any 8 columns of a channel are 64 bytes in a row. Each plane has black on both sides,
// which is what a delay sees beyond the picture's edge.

import ./bank as banks
import ./bank { Row, Run, Source }
import ./grid { Grid }
import ./lanes { of_u8 }

pub type Strip = List<u8>

// A level is kept with these bits flipped. As a signed byte that's 127 minus the level, which is
// what the camera's multiplications need.
pub const flip: u8 = 127

// Where the first plane starts. The camera reads up to 9 columns before a plane, and 9 after it.
pub const margin = 128

// The bytes from one plane to the next, which includes the black tile between them.
pub fn plane_size(grid: Grid) -> u32 { u32(64 * (grid.tiles_across() + 1)) }

pub inline fn tile_start(grid: Grid, plane: Size, tile: Int) -> Int {
  margin + plane * plane_size(grid) + 64 * tile
}

pub fn black(grid: Grid, planes: Size) -> Strip {
  List.filled(margin + planes * plane_size(grid) + 64, flip)
}

pub fn copy_plane(edit strip: [u8], plane: Size, grid: Grid, source: [u8], source_plane: Size) {
  (to, from) = (tile_start(grid, plane, 0), tile_start(grid, source_plane, 0))
  size = 64 * grid.tiles_across()
  strip[to..to + size].copy_from(source[from..from + size])
}

// Gives each of a band's lines one level, all the way across. `level` is given a line of the
// screen.
pub fn fill_plane(edit strip: [u8], plane: Size, grid: Grid, band: Size, level: fn(Int) -> u8) {
  var column = [flip; 8]
  for k in 0..min(8, grid.height - 8 * band) { column[k] = level(8 * band + k) ^ flip }

  (start, word) = (tile_start(grid, plane, 0), column.load_le64(0))
  for x in 0..grid.width { strip.store_le64(start + 8 * x, word) }
}

// Whether dot k of a run's tile n is inside the screen's edges.
spec fn is_on_screen(grid: Grid, run: Run, n: Int, k: Int) -> Bool {
  8 * (run.first + n) + k / 8 < grid.width and 8 * run.band + k % 8 < grid.height
}

pub inline fn record(
  edit strip: [u8],
  plane: Size,
  grid: Grid,
  run: Run,
  bank: [Row],
  source: Source,
) {
  require source.row < bank.size
  spec start = tile_start(grid, plane, run.first)

  // The other runs and planes are left alone, so their still delays can find the oldest frame.
  claim every at in 0..strip.size {
    start <= at < start + 64 * run.count or strip[at] == (old strip)[at]
  }

  claim every n in 0..run.count {
    every k in 0..64 {
      if is_on_screen(grid, run, n, k) {
        strip[start + 64 * n + k] == source.level(bank, n, k) ^ flip
      }
    }
  }

  Run { band, first, count } = run
  edit part = strip[tile_start(grid, plane, first)..][..64 * count]
  for n in 0..count {
    invariant every at in 0..64 * n { part[at] == source.level(bank, at / 64, at % 64) ^ flip }

    tile = source.tile(bank, n)
    for k in 0..64 { part[64 * n + k] = tile[k] ^ flip }
  }

  // The dots that hang over the screen's edge have to stay black.
  lines = min(8, grid.height - 8 * band)
  whole = if lines == 8 { min(count, grid.width / 8 - first) } else { 0 }
  for n in whole..count {
    invariant every at in 0..64 * count {
      if is_on_screen(grid, run, at / 64, at % 64) {
        part[at] == source.level(bank, at / 64, at % 64) ^ flip
      }
    }

    (right, bottom) = (u8(min(8, grid.width - 8 * (first + n))), u8(lines))
    tile = of_u8(k => part[64 * n + k])
    kept = of_u8(k => if (u8(k / 8) < right) & (u8(k % 8) < bottom) { tile[k] } else { flip })
    for k in 0..64 { part[64 * n + k] = kept[k] }
  }
}

// Fills a row with a run of tiles, just as they were recorded.
pub inline fn play(edit bank: [Row], out: Size, strip: [u8], plane: Size, grid: Grid, run: Run) {
  claim banks.differs_only_at(bank, old bank, out)
  claim every n in 0..run.count {
    every k in 0..64 {
      bank[out][n][k] == strip[tile_start(grid, plane, run.first) + 64 * n + k] ^ flip
    }
  }

  part = strip[tile_start(grid, plane, run.first)..][..64 * run.count]
  banks.fill(edit bank, out, run.count, n => of_u8(k => part[64 * n + k] ^ flip))
}
