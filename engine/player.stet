// Runs a circuit's schedule, to draw one frame after another.

import parallel
import ../patch { Problem }
import ./camera { Aim, Camera }
import ./circuit { Channels, Circuit, Tap }
import ./graph { Dial, Id, Phase }
import ./grid { Grid, Side, block }
import ./knobs { Knobs }
import ./rows
import ./schedule { Schedule }
import ./tape { Layout, Tape }

// The number of lines that one core draws at a time.
const band_height = 48

pub type Player {
  pub readonly circuit: Circuit,
  pub readonly grid: Grid,
  pub knobs: Knobs,
  schedule: Schedule,
  tape: Tape,

  // How far each phase signal has run, by its id. It's a running total, so that a change of speed
  // doesn't make the picture jump.
  drifts: List<u32>,
}

// The rows that hold the signals, as the schedule numbers them.
type Bank = List<List<u8>>

pub fn Player.new(take circuit: Circuit, width: Side, height: Side) -> Player fails Problem {
  // The camera finds a recorded pixel by a 32-bit index.
  layout = Layout { width, height, tracks: circuit.tracks.size }
  if layout.frame_size() > 1 << 31 { fail :too_large }

  tape = Tape.new(layout, circuit.taps.map(tap => Int(tap.age)).max() else 0)
  schedule = Schedule.new(circuit.graph.signals, circuit.terminals())
  is_round = schedule.each_line.any(id => circuit.graph.signals[id].node.is_round())
  grid = Grid.new(width, height, is_round)
  drifts = List.filled(circuit.graph.signals.size, u32(0))
  knobs = Knobs.new(circuit.knob_starts, circuit.cues)
  Player { circuit, grid, knobs, schedule, tape, drifts }
}

pub fn Player.draw(edit self, edit rgba: [u8]) {
  require rgba.size == 4 * @grid.width * @grid.height

  var bank = @new_bank()
  for id in @schedule.each_frame { @work_out(edit bank, id, 0) }
  cameras = @circuit.taps.map(tap => @aim_camera(bank, tap))

  // The recording's first line is its border.
  var recording = @tape.take_blank()
  @draw_bands(edit rgba, edit recording[@tape.layout.stride()..], bank, cameras)

  @tape.add(recording)
  @advance_phases(bank)
  @knobs.advance()
}

// Lines don't depend on each other, so the cores share them out in bands.
fn Player.draw_bands(
  self,
  edit rgba: [u8],
  edit recording: [u32],
  slow_rows: Bank,
  cameras: [Camera],
) {
  (rgba_size, recording_size) = (band_height * 4 * @grid.width, band_height * @tape.layout.stride())
  parallel.each_index(@grid.height.ceil_div(band_height), band => {
    edit band_rgba = rgba.chunk_up_to(band, rgba_size)
    edit band_recording = recording.chunk_up_to(band, recording_size)
    @draw_band(edit band_rgba, edit band_recording, band * band_height, slow_rows, cameras)
  })
}

// `rgba` and `recording` both start at line `top`.
fn Player.draw_band(
  self,
  edit rgba: [u8],
  edit recording: [u32],
  top: Size,
  slow_rows: Bank,
  cameras: [Camera],
) {
  var bank = copy slow_rows
  (width, layout) = (@grid.width, @tape.layout)
  for y in top..min(top + band_height, @grid.height) {
    for number, tap in @circuit.taps { @replay(edit bank, tap, cameras[number], y) }
    for id in @schedule.each_line { @work_out(edit bank, id, y) }

    (red, green, blue) = @line_of(bank, @circuit.screen)
    rows.interleave(edit rgba.chunk(y - top, 4 * width), red, green, blue)
    for track, color in @circuit.tracks {
      (r, g, b) = @line_of(bank, color)
      start = (y - top) * layout.stride() + layout.track_start(track) + 1
      rows.record(edit recording[start..start + width], r, g, b)
    }
  }
}

fn Player.aim_camera(self, bank: Bank, tap: Tap) -> Camera {
  aim = Aim {
    zoom: @setting(bank, tap.zoom),
    turn: @setting(bank, tap.turn),
    right: @setting(bank, tap.right),
    down: @setting(bank, tap.down),
  }

  Camera.new(@grid.width, @grid.height, aim)
}

// Fills a delay's rows. Until there's a frame that's old enough, they stay black.
fn Player.replay(self, edit bank: Bank, tap: Tap, camera: Camera, y: Size) {
  frame = @tape.frame(tap.age) else return
  picture = frame[@tape.layout.track_start(tap.track)..]
  [r, g, b] = tap.output
  bank.edit_three(
    @schedule.row(r),
    @schedule.row(g),
    @schedule.row(b),
    (edit red, edit green, edit blue) => {
      camera.scan(edit red, edit green, edit blue, picture, u32(@tape.layout.stride()), y)
    },
  )
}

fn Player.advance_phases(edit self, bank: Bank) {
  for id, signal in @circuit.graph.signals {
    if signal.node is :phase(phase) and @schedule.row_of[id] is not none {
      @drifts[id] = @drifts[id] +% (@cycles(bank, phase.speed) <<% 16)
    }
  }
}

fn Player.new_bank(self) -> Bank {
  @schedule.row_stages.map(stage => {
    size = match stage {
      :frame => block
      :line => @grid.column_size()
      :column | :pixel => @grid.row_size()
    }

    List.filled(size, u8(0))
  })
}

// Fills a signal's row. y is 0 for the stages that are worked out once a frame.
fn Player.work_out(self, edit bank: Bank, id: Id, y: Size) {
  // The row is out of the bank while it's written, so that the others can be read.
  var out = replace(edit bank[@schedule.row(id)], [])
  match @circuit.graph.signals[id].node {
    :level(level) => out.fill(level)
    :knob(number) => out.fill(@knobs.level(number))
    :ramp(axis) => rows.ramp(edit out, @grid.positions(axis, y))
    :delayed(_, _) => panic("a delay isn't one of the schedule's steps")
    :phase(phase) => @fill_phase(edit out, bank, id, phase, y)
    :wave(wave, phase, shift) => rows.wave(edit out, wave, @row(bank, phase), @row(bank, shift))
    :combine(operation, a, b) => rows.combine(edit out, operation, @row(bank, a), @row(bank, b))
    :mix(a, b, amount) => rows.mix(edit out, @row(bank, a), @row(bank, b), @row(bank, amount))
    :spread(slower) => out.fill(@row(bank, slower)[y])
  }

  bank[@schedule.row(id)] = out
}

fn Player.fill_phase(self, edit out: [u8], bank: Bank, id: Id, phase: Phase, y: Size) {
  (across, down) = (@cycles(bank, phase.across), @cycles(bank, phase.down))
  (xs, ys) = (@grid.positions(:across, y), @grid.positions(:down, y))
  line_start = @drifts[id] +% down *% u32(ys[y])
  match @circuit.graph.stage(id) {
    :frame => out.fill(u8(@drifts[id] >> 24))
    :line => rows.straight_phase(edit out, @drifts[id], down, ys)
    :pixel if phase.is_round() => {
      cycles = [across, @cycles(bank, phase.rings), @cycles(bank, phase.arms)]
      (radii, angles) = (@grid.positions(:radius, y), @grid.positions(:angle, y))
      rows.round_phase(edit out, line_start, cycles, xs, radii, angles)
    }
    :column | :pixel => rows.straight_phase(edit out, line_start, across, xs)
  }
}

fn Player.setting(self, bank: Bank, dial: Dial) -> Int {
  dial.value_at(@row(bank, dial.control)[0])
}

// A negative setting wraps, and so runs a phase backward.
fn Player.cycles(self, bank: Bank, dial: Dial) -> u32 { u32.wrap(@setting(bank, dial)) }

fn Player.row(self, bank: Bank, id: Id) -> [u8] { bank[@schedule.row(id)] }

// Returns a color's three rows, without their padding.
fn Player.line_of(self, bank: Bank, color: Channels) -> ([u8], [u8], [u8]) {
  [red, green, blue] = color
  width = @grid.width
  (@row(bank, red)[..width], @row(bank, green)[..width], @row(bank, blue)[..width])
}
