// Draws one frame after another. It works out the slow signals, and has the cores paint the rest.

import ../patch { Problem }
import ./camera { Aim, Camera, View }
import ./circuit { Circuit, Tap }
import ./graph { Dial, Id, Phase, Stage }
import ./grid { Grid, Side }
import ./knobs { Knobs }
import ./painter { Scene }
import ./phases { Tuning }
import ./polar { Polar }
import ./rows
import ./schedule { Schedule }
import ./strips { Strip }
import ./tape { Tape }

// This is for one frame of all the tracks, counting a thin border around each.
const max_recorded_pixels = 1 << 31

pub type Player {
  pub readonly circuit: Circuit,
  pub readonly grid: Grid,
  polar: Polar,
  pub knobs: Knobs,
  schedule: Schedule,

  // The recordings of each track, and a strip of black.
  tapes: List<Tape>,
  black: Strip,

  // Each slow signal's levels in this frame, by its id.
  slow_rows: List<List<u8>>,

  // Each phase signal's settings, by its id. Its start is a running total, so that a change of
  // speed doesn't make the picture jump.
  tunings: List<Tuning>,
}

pub fn Player.new(take circuit: Circuit, width: Side, height: Side) -> Player fails Problem {
  colors = Set.of(circuit.tracks.map(track => track.color))
  if colors.size * (width + 2) * (height + 3) >= max_recorded_pixels { fail :too_large }

  schedule = Schedule.new(circuit)
  signals = circuit.graph.signals[..]
  grid = Grid.new(width, height)
  polar = Polar.new(grid, schedule.needs_radius, schedule.needs_angle)
  var slow_rows = List<List<u8>>.filled(signals.size, [])
  for id in schedule.each_frame { slow_rows[id] = new_row(grid, signals[id].stage) }
  for id in schedule.curve_sources { slow_rows[id] = List.filled_by(256, level => u8(level)) }

  tunings = List.filled(signals.size, Tuning {})
  knobs = Knobs.new(circuit.knob_starts, circuit.cues)
  tapes = circuit.tracks.map(track => Tape.new(grid.bands(), track.length, track.is_oldest_still))
  black = strips.black(grid, 3)
  Player { circuit, grid, polar, knobs, schedule, tapes, black, slow_rows, tunings }
}

// A per-pixel signal's row is its curve, with a byte for each level of its source. A per-frame
// one's is as long, so that a curve can read it.
fn new_row(grid: Grid, stage: Stage) -> List<u8> {
  size = match stage {
    :frame | :pixel => 256
    :line => grid.down.size
    :column => grid.across.size
  }

  List.filled(size, u8(0))
}

pub fn Player.draw(edit self, edit rgba: [u8]) {
  require rgba.size == 4 * @grid.width * @grid.height

  for id in copy @schedule.each_frame { @work_out(id) }
  for id in @schedule.phases { @tunings[id] = @tuning(id) }

  var recording = @take_blanks()
  @paint(edit rgba, edit recording)
  @add_to_tapes(edit recording)

  for id in @schedule.phases {
    @tunings[id].start = @tunings[id].start +% (@cycles(@phase(id).speed) <<% 16)
  }

  @knobs.advance()
}

fn Player.paint(self, edit rgba: [u8], edit recording: [Strip]) {
  var shots = List<(Camera, View)?>()
  for tap in @circuit.taps { shots.push(@shot(tap)) }

  scene = Scene {
    grid: @grid,
    polar: @polar,
    schedule: @schedule,
    tracks: @circuit.tracks,
    tapes: @tapes,
    black: @black,
    shots,
    slow_rows: @slow_rows,
    tunings: @tunings,
  }

  scene.paint(edit rgba, edit recording)
}

// Returns every track's strips, band by band, so that each core can be given its own.
fn Player.take_blanks(edit self) -> List<Strip> {
  tracks = @tapes.size
  var recording = List<Strip>.filled(tracks * @grid.bands(), [])
  for track, edit tape in @tapes {
    for band, strip in take tape.take_blank() { recording[band * tracks + track] = strip }
  }

  recording
}

fn Player.add_to_tapes(edit self, edit recording: [Strip]) {
  (tracks, bands) = (@tapes.size, @grid.bands())
  for track, edit tape in @tapes {
    tape.add(List.filled_by(bands, band => recording[band * tracks + track].take()))
  }
}

fn Player.shot(self, tap: Tap) -> (Camera, View)? {
  if tap.is_still() { return none }

  picture = try @tapes[tap.track].frame(tap.age)
  aim = Aim {
    zoom: @setting(tap.zoom),
    turn: @setting(tap.turn),
    right: @setting(tap.right),
    down: @setting(tap.down),
  }

  (Camera.new(@grid, aim), View.new(@grid, picture, @black))
}

// Fills a slow signal's row, or a curve's table.
fn Player.work_out(edit self, id: Id) {
  // The row is taken out while it's written, so that the others can be read.
  var out = @slow_rows[id].take()
  match @circuit.graph.signals[id].node {
    :level(level) => out.fill(level)
    :knob(number) => out.fill(@knobs.level(number))
    :ramp(axis) =>
      rows.ramp(edit out, if axis is :down { @grid.down[..] } else { @grid.across[..] })
    :delayed(_, _) | :key(_, _, _) => panic("these are always per pixel")
    :phase(_) => @fill_phase(edit out, id)
    :wave(wave, phase, shift) => rows.wave(edit out, wave, @row(phase), @row(shift))
    :combine(operation, a, b) => rows.combine(edit out, operation, @row(a), @row(b))
    :mix(a, b, amount) => rows.mix(edit out, @row(a), @row(b), @row(amount))
    :spread(slower) => out.fill(@row(slower)[0])
  }

  @slow_rows[id] = out
}

fn Player.fill_phase(self, edit out: [u8], id: Id) {
  tuning = @tuning(id)
  match @circuit.graph.stage(id) {
    :line => rows.straight_phase(edit out, tuning.start, tuning.down, @grid.down)
    :column => rows.straight_phase(edit out, tuning.start, tuning.across, @grid.across)
    else => out.fill(u8(tuning.start >> 24))
  }
}

fn Player.tuning(self, id: Id) -> Tuning {
  phase = @phase(id)
  Tuning {
    start: @tunings[id].start,
    across: @cycles(phase.across),
    down: @cycles(phase.down),
    rings: @cycles(phase.rings),
    arms: @cycles(phase.arms),
  }
}

fn Player.phase(self, id: Id) -> Phase {
  :phase(phase) = @circuit.graph.signals[id].node else panic("only a phase has a tuning")
  phase
}

fn Player.setting(self, dial: Dial) -> Int { dial.value_at(@row(dial.control)[0]) }

// A negative setting wraps, and so runs a phase backward.
fn Player.cycles(self, dial: Dial) -> u32 { u32.wrap(@setting(dial)) }

fn Player.row(self, id: Id) -> [u8] { @slow_rows[id] }
