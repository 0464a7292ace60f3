// Runs a schedule's per-pixel steps over bands of the screen, a run of tiles at a time.

import arrays
import cpu/simd512
import ./bank as banks
import ./bank { Count, Row, Source, run_length }
import ./camera { Camera }
import ./circuit { Tap }
import ./graph { Id }
import ./grid { Grid }
import ./lanes { of_u8, of_u64 }
import ./phases { Tuning }
import ./schedule { Schedule }
import ./screen
import ./tape { Tape }
import ./tiles

// All that the cores read while they draw a frame.
pub data Scene {
  grid: read Grid,
  schedule: read Schedule,
  taps: [Tap],
  tape: read Tape,
  cameras: [Camera],

  // The slow signals' rows and the oscillators' settings, by their signals' ids.
  slow_rows: [List<u8>],
  tunings: [Tuning],
}

// `count` tiles of one band, starting with its tile `first`.
type Run { band: Size, first: Size, count: Count }

// `rgba` and `recording` both start at band `top`, and as many bands are drawn as `rgba` has.
pub fn Scene.paint(self, edit rgba: [u8], edit recording: [u32], top: Size) {
  var bank = List<Row>.filled(@schedule.bank_size, [[0; 64]; run_length])
  (rgba_size, recording_size) = (8 * 4 * @grid.width, 8 * @tape.layout.stride())
  for n in 0..rgba.size.ceil_div(rgba_size) {
    edit band_rgba = rgba.chunk_up_to(n, rgba_size)
    @paint_band(edit band_rgba, edit recording.chunk_up_to(n, recording_size), edit bank, top + n)
  }
}

simd fn Scene.paint_band(
  self,
  edit rgba: [u8],
  edit recording: [u32],
  edit bank: [Row],
  band: Size,
) {
  simd512.enable()
  for (id, row) in @schedule.each_band {
    // A per-frame signal's row is one word, with the same level for every line.
    levels = @slow_rows[id][..]
    lines = levels.load_le64(if levels.size == 8 { 0 } else { 8 * band })
    bank[row][0] = of_u64(_ => lines)
  }

  for first in 0..@grid.tiles_across() by run_length {
    count = min(run_length, @grid.tiles_across() - first)
    run = Run { band, first, count }
    for step in @schedule.each_run {
      match step {
        :spread_columns(out, id) => {
          levels = @slow_rows[id][8 * first..8 * (first + count)]
          banks.fill(edit bank, out, count, n => {
            columns = of_u64(_ => levels.load_le64(8 * n))
            of_u8(k => columns[k / 16 * 16 + k / 8])
          })
        }
        :replay(out, tap) => @replay(edit bank, out, tap, run)
        :ramp(out, axis) => {
          plane = if axis is :radius { @grid.radius[..] } else { @grid.angle[..] }
          positions = plane[band][first..first + count]
          banks.fill(edit bank, out, count, n => lanes.top_bytes(positions[n][0], positions[n][1]))
        }
        :phase(out, id) => @fill_phase(edit bank, out, @tunings[id], run)
        :wave(out, shape, phase, shift) => banks.wave(edit bank, out, count, shape, phase, shift)
        :combine(out, operation, a, b) => banks.combine(edit bank, out, count, operation, a, b)
        :mix(out, a, b, amount) => banks.of_three(edit bank, out, count, a, b, amount, tiles.mix)
        :record(track, color) => @record(edit recording, bank, track, color, run)
        :show(color) => screen.show(edit rgba, @grid.width, first, count, bank, color)
      }
    }
  }
}

inline fn Scene.fill_phase(self, edit bank: [Row], out: Size, tuning: Tuning, run: Run) {
  Run { band, first, count } = run
  across = @grid.across[8 * first..8 * (first + count)]
  if tuning.rings == 0 and tuning.arms == 0 {
    starts = tuning.line_starts(eight(@grid.down, band))
    banks.fill(edit bank, out, count, n => {
      phases.straight(starts, tuning.column_phases(eight(across, n)))
    })

    return
  }

  radius = @grid.radius[band][first..first + count]
  angle = @grid.angle[band][first..first + count]
  if tuning.is_simply_round() {
    banks.fill(edit bank, out, count, n => tuning.simply_round(radius[n], angle[n]))
  } else {
    starts = tuning.line_starts(eight(@grid.down, band))
    banks.fill(edit bank, out, count, n => {
      tuning.round(starts, tuning.column_phases(eight(across, n)), radius[n], angle[n])
    })
  }
}

// Returns the positions of a tile's columns, or of a band's lines.
inline fn eight(positions: [u16], number: Int) -> [u16; 8] {
  require 0 <= number, 8 * number + 8 <= positions.size

  var some_eight = [u16(0); 8]
  for k in 0..8 { some_eight[k] = positions[8 * number + k] }
  some_eight
}

// Until there's a frame that's old enough, a delay is black.
fn Scene.replay(self, edit bank: [Row], out: [Size; 3], number: Size, run: Run) {
  tap = @taps[number]
  frame = @tape.frame(tap.age) else {
    for row in out { bank[row].fill([0; 64]) }
    return
  }

  picture = frame[@tape.layout.track_start(tap.track)..]
  stride = u32(@tape.layout.stride())
  @cameras[number].scan(edit bank, out, picture, stride, 8 * run.first, 8 * run.band, run.count)
}

// Writes a word for each pixel, with red in its lowest byte.
fn Scene.record(
  self,
  edit recording: [u32],
  bank: [Row],
  track: Size,
  color: [Source; 3],
  run: Run,
) {
  for n in 0..run.count {
    [red, green, blue] = arrays.map(color, source => source.tile(bank, n))
    left = 8 * (run.first + n)
    for y in 0..min(8, @grid.height - 8 * run.band) {
      start = y * @tape.layout.stride() + @tape.layout.track_start(track) + 1 + left
      for x in 0..min(8, @grid.width - left) {
        dot = 8 * x + y
        recording[start + x] = u32(red[dot]) | (u32(green[dot]) << 8) | (u32(blue[dot]) << 16)
      }
    }
  }
}
