// Runs a schedule's per-pixel steps over bands of the screen, a run of tiles at a time.

import parallel
import cpu/simd512
import ./bank as banks
import ./bank { Row, Run, run_length }
import ./camera { Camera, View }
import ./footage { Footage }
import ./grid { Grid }
import ./lanes { of_u8, of_u64 }
import ./phases { Tuning }
import ./plan { Track }
import ./polar { Polar, RunPositions }
import ./schedule { Schedule }
import ./screen
import ./strips { Strip }
import ./warming

const regions = 8

// The least that one core draws at a time.
const bands_at_once = 2

// All that the cores read while they draw a frame.
pub data Scene {
  grid: read Grid,
  polar: read Polar,
  schedule: read Schedule,
  tracks: [Track],
  black: [u8],

  // The picture that each tap shows.
  footage: [Footage],

  // What each moving delay sees, or none until there's a frame that's old enough.
  shots: [(Camera, View)?],

  // The slow signals' rows, the curves' tables and the oscillators' settings, by their signals'
  // ids.
  prepared_rows: [List<u8>],
  tunings: [Tuning],
}

// A run's radii and angles, which are only unfolded when a step first needs them.
type Round {
  radii: RunPositions = [[[0; 64]; 2]; run_length],
  angles: RunPositions = [[[0; 64]; 2]; run_length],
  has_radii: Bool = false,
  has_angles: Bool = false,
}

// Bands don't depend on each other, so the cores share them out. Each takes a region of its own,
// since a zoom reads much of what it read for the band above. A core that has finished helps with
// another's.
//
// `recording` has a strip for each track of each band.
pub fn Scene.paint(self, edit rgba: [u8], edit recording: [Strip]) {
  bands = @grid.bands().ceil_div(regions)
  @share_out(edit rgba, edit recording, bands, (edit region, edit region_strips, top) => {
    @share_out(edit region, edit region_strips, bands_at_once, (edit part, edit part_strips, n) => {
      @paint_bands(edit part, edit part_strips, top + n)
    })
  })
}

// `paint` is given parts of that many bands, each with the number of bands that are before it.
inline fn Scene.share_out(
  self,
  edit rgba: [u8],
  edit recording: [Strip],
  bands: Size,
  paint: pure fn(edit [u8], edit [Strip], Size),
) {
  (rgba_size, recording_size) = (bands * 8 * 4 * @grid.width, bands * @tracks.size)
  if recording.is_empty() {
    return rgba.parallel_chunks(rgba_size, (start, edit part) => {
      var no_strips = List<Strip>()
      paint(edit part, edit no_strips, start / rgba_size * bands)
    })
  }

  parallel.each_index(rgba.size.ceil_div(rgba_size), n => {
    edit part = rgba.chunk_up_to(n, rgba_size)
    edit part_strips = recording.chunk_up_to(n, recording_size)
    paint(edit part, edit part_strips, n * bands)
  })
}

fn Scene.paint_bands(self, edit rgba: [u8], edit recording: [Strip], top: Size) {
  for n, edit strip in recording {
    if strip.is_empty() {
      strip = strips.black(@grid, @tracks[n % @tracks.size].planes)
    }
  }

  var bank = List<Row>.filled(@schedule.bank_size, [[0; 64]; run_length])
  var round = Round {}
  band_size = 8 * 4 * @grid.width
  for n in 0..rgba.size.ceil_div(band_size) {
    edit band_rgba = rgba.chunk_up_to(n, band_size)
    @paint_band(
      edit band_rgba,
      edit recording.chunk(n, @tracks.size),
      edit bank,
      edit round,
      top + n,
    )
  }
}

simd fn Scene.paint_band(
  self,
  edit rgba: [u8],
  edit recording: [Strip],
  edit bank: [Row],
  edit round: Round,
  band: Size,
) {
  simd512.enable()
  for steady in @schedule.each_band {
    lines = @prepared_rows[steady.signal].load_le64(if steady.is_per_line { 8 * band } else { 0 })
    bank[steady.row][0] = of_u64(_ => lines)
  }

  for first in 0..@grid.tiles_across() by run_length {
    count = min(run_length, @grid.tiles_across() - first)
    run = Run { band, first, count }
    (round.has_radii, round.has_angles) = (false, false)
    var next: Size = 0
    while @schedule.each_run.get(next) is some(step) {
      next += 1
      match step {
        :spread_columns(out, id) => {
          levels = @prepared_rows[id][8 * first..8 * (first + count)]
          banks.fill(edit bank, out, count, n => {
            columns = of_u64(_ => levels.load_le64(8 * n))
            of_u8(k => columns[k / 16 * 16 + k / 8])
          })
        }
        :moving_delay(out, tap) => @fill_moving_delay(edit bank, out, tap, run)
        :still_delay(out, tap, plane) => {
          strip = @footage[tap].strip(band, recording, @black)
          strips.play(edit bank, out, strip, plane, @grid, run)
        }
        :ramp(out, axis) => {
          @unfold(edit round, run, axis is :radius, axis is :angle)
          positions = if axis is :radius { round.radii[..] } else { round.angles[..] }
          banks.fill(edit bank, out, count, n => lanes.top_bytes(positions[n][0], positions[n][1]))
        }
        :phase(out, id) => @fill_phase(edit bank, edit round, out, @tunings[id], run)
        :wave(out, shape, phase, shift) => banks.wave(edit bank, out, shape, phase, shift)
        :combine(out, operation, a, b) => banks.combine(edit bank, out, operation, a, b)
        :mix(out, a, b, amount) => banks.mix(edit bank, out, a, b, amount)
        :select(out, a, b, gate) => banks.select(edit bank, out, a, b, gate)
        :key(out, picture, color, within) => banks.key(edit bank, out, picture, color, within)
        :look_up(out, source, curve) => banks.look_up(edit bank, out, source, @prepared_rows[curve])
        :skip(steps, gate, level) => if banks.is_all(bank, count, gate, level) { next += steps }
        :record(track, plane, source) => {
          strips.record(edit recording[track], plane, @grid, run, bank, source)
        }
        :warm(target) => warming.warm(target, rgba, recording, @grid, run)
        :show(color) => screen.show(edit rgba, @grid.width, first, count, bank, color)
      }
    }
  }
}

inline fn Scene.fill_phase(
  self,
  edit bank: [Row],
  edit round: Round,
  out: Size,
  tuning: Tuning,
  run: Run,
) {
  Run { band, first, count } = run
  if tuning.rings == 0 and tuning.arms == 0 {
    starts = tuning.line_starts(band)
    banks.fill(edit bank, out, count, n => phases.straight(starts, tuning.column_phases(first + n)))
    return
  }

  // Where an oscillator has no cycles, it makes no difference what positions it's given.
  @unfold(edit round, run, tuning.rings != 0, tuning.arms != 0)
  if tuning.is_simply_round() {
    banks.fill(edit bank, out, count, n => tuning.simply_round(round.radii[n], round.angles[n]))
  } else {
    starts = tuning.line_starts(band)
    banks.fill(edit bank, out, count, n => {
      tuning.round(starts, tuning.column_phases(first + n), round.radii[n], round.angles[n])
    })
  }
}

simd fn Scene.unfold(self, edit round: Round, run: Run, radii: Bool, angles: Bool) {
  simd512.enable()
  if radii and not round.has_radii { @polar.fill_radii(edit round.radii, @grid, run) }
  if angles and not round.has_angles { @polar.fill_angles(edit round.angles, @grid, run) }
  (round.has_radii, round.has_angles) = (round.has_radii or radii, round.has_angles or angles)
}

inline fn Scene.fill_moving_delay(self, edit bank: [Row], out: [Size], tap: Size, run: Run) {
  if @shots[tap] is some((camera, view)) {
    camera.scan(edit bank, out, view, run)
  } else {
    for row in out { bank[row].fill([0; 64]) }
  }
}
