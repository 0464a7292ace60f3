// Draws one frame after another. It works out the slow signals, and has the cores paint the rest.

import ../patch { Age, Patch, Problem }
import ./audit
import ./budget
import ./builder { Carryover }
import ./camera { Aim, Camera, View }
import ./circuit { Circuit }
import ./footage { Footage }
import ./graph { Dial, Id, Lag, Phase, Stage }
import ./grid { Grid, Side }
import ./history { Handover, History }
import ./knobs { Knobs }
import ./painter { Scene }
import ./phases { Tuning }
import ./pitch { Pitch }
import ./plan { Tap }
import ./polar { Polar }
import ./reel { Reel }
import ./rows
import ./schedule { Schedule }
import ./strips { Strip }
import ./tape { Tape }
import ./traces { Trace }
import ./wiring

pub type Player {
  pub readonly circuit: Circuit,
  pub readonly grid: Grid,
  polar: Polar,
  pub knobs: Knobs,
  schedule: Schedule,
  pub readonly history: History,

  // What's worked out before a frame's first line, by its signal's id. That's a slow signal's
  // levels, or a curve's table.
  prepared_rows: List<List<u8>>,

  // Each phase signal's settings in this frame, by its id.
  tunings: List<Tuning>,

  // And how far it has run, in 2^32nds of a cycle. That's a running total, so that a change of
  // speed doesn't make the picture jump.
  travels: List<u32>,
}
  // Only a schedule that has passed its audit is ever played.
  claim every trace: Trace {
    if trace.is_from(@circuit, @schedule) { trace.is_right(@circuit, @schedule) }
  }

// Whether its history has each frame that it has drawn, and isn't recording another.
pub spec fn Player.is_between_frames(self) -> Bool { @history.records(@circuit, @grid, false) }

pub fn Player.new(take circuit: Circuit, width: Side, height: Side, limit: Int) -> Player
    fails Problem {
  claim if succeeds { result.is_between_frames() and result.knobs.frame == 0 }

  claim if succeeds {
    result.knobs.script == old circuit.panel.cues and identical(result.circuit, old circuit)
  }

  claim succeeds or (fails :too_large(passed) and passed == limit)
  claim fails == (budget.total_bytes(old circuit.longest_delays, width, height) > limit)

  if not budget.fits(circuit.longest_delays, width, height, limit) { fail :too_large(limit) }

  grid = Grid.new(width, height)
  knobs = Knobs.new(circuit.panel.starts, circuit.panel.cues)
  Player.start(circuit, grid, Polar.new(grid), knobs, Handover.empty())
}

// Goes on with another patch, from the next frame.
pub fn Player.change(edit self, design: Patch, limit: Int) fails Problem {
  claim if fails { identical(self, old self) } else { @is_between_frames() }
  claim @knobs.frame == old @knobs.frame
  claim if succeeds {
    @knobs.script == @circuit.panel.cues
      and every names: List<Text> { not wiring.is_loop(design, names) }
  }

  claim if fails :loop_without_delay(names) { wiring.is_loop(design, names) }

  var carryover = Carryover { frames: @knobs.frame }
  for name, id in @circuit.phases { carryover.travels[name] = @travels[id] }

  // The limit counts waves apart if their totals differ, but leaves out what kept delays hold.
  counted = Circuit.new(design, carryover)
  if not budget.fits(counted.longest_delays, @grid.width, @grid.height, limit) {
    fail :too_large(limit)
  }

  handover = Handover.new(edit @history, @circuit, counted)
  carryover.colored = handover.colored()
  circuit = Circuit.new(design, carryover) catch _ { panic("held colors refuse no patch") }
  kept_knobs = @circuit.panel.numbers_of(circuit.panel)
  knobs = @knobs.changed(kept_knobs, circuit.panel.starts, circuit.panel.cues)
  polar = replace(edit @polar, Polar.new(@grid))
  self = Player.start(circuit, @grid, polar, knobs, handover)
}

fn Player.start(
  take circuit: Circuit,
  take grid: Grid,
  take polar: Polar,
  take knobs: Knobs,
  take handover: Handover,
) -> Player {
  claim result.is_between_frames() and result.history.played == 0
  claim identical(result.circuit, old circuit) and identical(result.knobs, old knobs)

  schedule = Schedule.new(circuit)
  if not audit.passes(circuit, schedule) { panic("the schedule doesn't play this patch") }

  signals = circuit.graph.signals[..]
  polar.prepare(grid, schedule.needs_radius, schedule.needs_angle)
  var prepared_rows = List<List<u8>>.filled(signals.size, [])
  for id in schedule.each_frame { prepared_rows[id] = new_row(grid, signals[id].stage) }
  for id in schedule.curve_sources { prepared_rows[id] = List.filled_by(256, level => u8(level)) }

  tunings = List.filled(signals.size, Tuning {})
  travels = signals.map(signal => if signal.node is :phase(phase) { phase.travel } else { u32(0) })
  history = History.new(circuit, grid, handover)
  Player { circuit, grid, polar, knobs, schedule, history, prepared_rows, tunings, travels }
}

// A per-pixel signal's row is its curve, with a byte for each level of its source. A per-frame
// one's is as long, so that a curve can read it.
fn new_row(grid: Grid, stage: Stage) -> List<u8> {
  size = match stage {
    :frame | :pixel => 256
    :line => grid.down.size
    :column => grid.across.size
  }

  List.filled(size, u8(0))
}

pub fn Player.draw(edit self, edit rgba: [u8]) {
  require rgba.size == 4 * @grid.width * @grid.height
  proved require @is_between_frames()
  claim @is_between_frames() and @knobs.frame == old @knobs.frame + 1
  claim @history.played == old @history.played + 1

  // The tapes and reels only get a frame once it's finished, and the knobs only move on after that.
  claim before Tape.add(_, _) { Player.paint returned _ }
  claim before Reel.add(_, _) { Player.paint returned _ }
  claim before Player.work_out(_, _) { Knobs.advance never called }
  claim Knobs.advance.calls.size == 1

  for id in copy @schedule.each_frame { @work_out(id) }
  for id in @schedule.phases { @tunings[id] = @tuning(id) }

  var recording = @history.start_frame(@circuit.plan)
  @paint(edit rgba, edit recording)
  @history.finish_frame(edit recording, @prepared_rows)

  for id in @schedule.phases { @travels[id] = @travels[id] +% @cycles(@phase(id).speed) }
  @knobs.advance()
}

fn Player.paint(self, edit rgba: [u8], edit recording: [Strip]) {
  proved require @history.records(@circuit, @grid, true)

  footage = @circuit.plan.taps.map(tap => @footage(tap))
  shots = List.filled_by(footage.size, tap => @shot(@circuit.plan.taps[tap], footage[tap]))

  scene = Scene {
    grid: @grid,
    polar: @polar,
    schedule: @schedule,
    tracks: @circuit.plan.tracks,
    black: @history.black,
    footage,
    shots,
    prepared_rows: @prepared_rows,
    tunings: @tunings,
  }

  scene.paint(edit rgba, edit recording)
}

fn Player.footage(self, tap: Tap) -> Footage {
  proved require @history.records(@circuit, @grid, true) and @circuit.plan.taps.has(tap)
  claim @history.is_footage_for(tap, @age(tap.lag), result)

  @history.footage(@circuit, @grid, tap, @age(tap.lag))
}

// Returns what a moving delay sees, unless that's black.
fn Player.shot(self, tap: Tap, footage: Footage) -> (Camera, View)? {
  proved require @history.is_footage_for(tap, @age(tap.lag), footage)
  claim (result is not none) == (not tap.is_still() and footage is not :black)
  claim if result is some((_, view)) {
    match footage {
      :recorded(picture) => view.shows(picture)
      :held(picture) => view.shows(picture.value)
      :overwritten(_) | :black => false
    }
  }

  if tap.is_still() { return none }

  picture = try footage.picture()
  aim = Aim {
    zoom: @setting(tap.lens.zoom),
    turn: @setting(tap.lens.turn),
    right: @setting(tap.lens.right),
    down: @setting(tap.lens.down),
  }

  (Camera.new(@grid, aim), View.new(@grid, picture, @history.black))
}

// Fills a slow signal's row, or a curve's table.
fn Player.work_out(edit self, id: Id) {
  proved require @is_between_frames()

  // The row is taken out while it's written, so that the others can be read.
  var out = @prepared_rows[id].take()
  match @circuit.graph.signals[id].node {
    :level(level) => out.fill(level)
    :knob(number) => out.fill(@knobs.level(number))
    :ramp(axis) =>
      rows.ramp(edit out, if axis is :down { @grid.down[..] } else { @grid.across[..] })
    :delayed(_) => @fill_delayed(edit out, id)
    :key(_, _, _) => panic("a key's step is always per pixel")
    :phase(_) => @fill_phase(edit out, id)
    :wave(wave, phase, shift) => rows.wave(edit out, wave, @row(phase), @row(shift))
    :combine(operation, a, b) => rows.combine(edit out, operation, @row(a), @row(b))
    :mix(a, b, amount) => rows.mix(edit out, @row(a), @row(b), @row(amount))
    :spread(slower) => out.fill(@row(slower)[0])
  }

  @prepared_rows[id] = out
}

fn Player.fill_delayed(self, edit out: [u8], id: Id) {
  proved require @is_between_frames()
  spec slow_tap = @circuit.plan.slow_taps[id]
  claim @history.is_row_for(id, slow_tap, @age(slow_tap.lag), out)

  tap = @circuit.plan.slow_taps[id]
  @history.fill_row(edit out, id, tap, @age(tap.lag))
}

fn Player.fill_phase(self, edit out: [u8], id: Id) {
  tuning = @tuning(id)
  match @circuit.graph.stage(id) {
    :line => rows.straight_phase(edit out, tuning.start, tuning.down)
    :column => rows.straight_phase(edit out, tuning.start, tuning.across)
    else => out.fill(u8(tuning.start >> 8))
  }
}

fn Player.tuning(self, id: Id) -> Tuning {
  phase = @phase(id)
  Tuning {
    start: phases.start_at(@travels[id]),
    across: Pitch.new(@setting(phase.across), @grid.width),
    down: Pitch.new(@setting(phase.down), @grid.height),
    rings: @cycles(phase.rings),
    arms: @cycles(phase.arms),
  }
}

fn Player.phase(self, id: Id) -> Phase {
  :phase(phase) = @circuit.graph.signals[id].node else panic("only a phase has a tuning")
  phase
}

fn Player.setting(self, dial: Dial) -> Int { dial.value_at(@row(dial.control)[0]) }

fn Player.age(self, lag: Lag) -> Age { lag.age_at(@row(lag.control)[0]) }

// A negative setting wraps, and so runs a phase backward.
fn Player.cycles(self, dial: Dial) -> u32 { u32.wrap(@setting(dial)) }

fn Player.row(self, id: Id) -> [u8] { @prepared_rows[id] }
