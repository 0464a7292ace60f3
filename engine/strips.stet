// A strip is one band of a recorded picture. It has a plane of tiles for each channel, so any 8
// columns of a channel are 64 bytes in a row. Each plane has black on both sides, which is what a
// delay sees beyond the picture's edge.

import cpu/simd512
import ./bank as banks
import ./bank { Row, Run, Source }
import ./grid { Grid }
import ./lanes { of_u8 }

pub type Strip = List<u8>

// A level is kept with these bits flipped. As a signed byte that's 127 minus the level, which is
// what the camera's multiplications need.
pub const flip: u8 = 127

// Where the first plane starts. The camera reads up to 9 columns before a plane, and 9 after it.
pub const margin = 128

// The bytes from one plane to the next, which includes the black tile between them.
pub fn plane_size(grid: Grid) -> u32 { u32(64 * (grid.tiles_across() + 1)) }

pub fn black(grid: Grid) -> Strip { List.filled(margin + 3 * plane_size(grid) + 64, flip) }

pub simd fn record(edit strip: [u8], grid: Grid, run: Run, bank: [Row], color: [Source; 3]) {
  simd512.enable()
  Run { band, first, count } = run
  lines = min(8, grid.height - 8 * band)
  whole = if lines == 8 { min(count, grid.width / 8 - first) } else { 0 }
  for plane, source in color {
    edit part = strip[margin + plane * plane_size(grid) + 64 * first..][..64 * count]
    for n in 0..count {
      tile = source.tile(bank, n)
      for k in 0..64 { part[64 * n + k] = tile[k] ^ flip }
    }

    // The dots that hang over the screen's edge have to stay black.
    for n in whole..count {
      columns = min(8, grid.width - 8 * (first + n))
      tile = of_u8(k => part[64 * n + k])
      kept =
        of_u8(k => if (u8(k / 8) < u8(columns)) & (u8(k % 8) < u8(lines)) { tile[k] } else { flip })
      for k in 0..64 { part[64 * n + k] = kept[k] }
    }
  }
}

// Fills a row for each channel with a run of tiles, just as they were recorded.
pub simd fn play(edit bank: [Row], out: [Size; 3], strip: [u8], grid: Grid, run: Run) {
  simd512.enable()
  for plane, row in out {
    part = strip[margin + plane * plane_size(grid) + 64 * run.first..][..64 * run.count]
    banks.fill(edit bank, row, run.count, n => of_u8(k => part[64 * n + k] ^ flip))
  }
}
