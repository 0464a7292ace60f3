// Decides when each signal is worked out, and where a per-pixel one is kept in the meantime.

import arrays
import ../patch { Age, Axis, Operation, Wave }
import ./bank { Source }
import ./circuit { Circuit, Tap }
import ./graph { Id, Signal }

// `out` is a row of the bank, and may be one that the step reads.
pub type Step =
  | spread_columns(out: Size, signal: Id)
  | replay(out: [Size; 3], tap: Size)
  | echo(out: [Size; 3], track: Size, age: Age)  // a delay that's still
  | ramp(out: Size, Axis)
  | phase(out: Size, signal: Id)
  | wave(out: Size, Wave, phase: Source, shift: Source)
  | combine(out: Size, Operation, Source, Source)
  | mix(out: Size, Source, Source, amount: Source)
  | record(track: Size, [Source; 3])
  | show([Source; 3])

pub data Schedule {
  // The slow work, which is done once before a frame's first line.
  each_frame: List<Id> = [],

  // The per-frame and per-line signals that the steps read, and their rows.
  each_band: List<(Id, Size)> = [],

  // The work that differs at every dot.
  each_run: List<Step> = [],

  // Every phase signal that's needed, whatever its stage.
  phases: List<Id> = [],
  bank_size: Size = 0,

  // Whether a step needs each dot's radius or angle.
  is_round: Bool = false,
}

// A schedule that's being made. Signals take turns in a few rows, so that a large patch stays in
// the cache.
type Planner {
  signals: [Signal],
  schedule: Schedule = Schedule {},
  sources: Map<Id, Source> = Map(),
  free_rows: List<Size> = [],

  // How many reads of each signal have no step yet.
  unread: List<Int>,
}

// Signals that the screen doesn't depend on are left out.
pub fn Schedule.new(circuit: Circuit) -> Schedule {
  signals = circuit.graph.signals[..]
  reads = count_reads(signals, circuit.terminals())
  var planner = Planner { signals, unread: reads }
  for number, tap in circuit.taps { planner.add_replay(number, tap) }
  for id, signal in signals {
    if reads[id] == 0 { continue }
    if signal.node is :phase(_) { planner.schedule.phases.push(id) }
    if signal.node.is_round() { planner.schedule.is_round = true }
    if signal.stage is :pixel { planner.add_step(id) } else { planner.schedule.each_frame.push(id) }
  }

  for number, track in circuit.tracks {
    sources = planner.read_all(track.color)
    planner.schedule.each_run.push(:record(number, sources))
  }

  screen = planner.read_all(circuit.screen)
  planner.schedule.each_run.push(:show(screen))
  take planner.schedule
}

fn Planner.add_replay(edit self, number: Size, tap: Tap) {
  out = arrays.map(tap.output, id => @give_row(id))
  step: Step = if tap.is_still() { :echo(out, tap.track, tap.age) } else { :replay(out, number) }
  @schedule.each_run.push(step)
}

fn Planner.add_step(edit self, id: Id) {
  step: Step = match @signals[id].node {
    :ramp(axis) => :ramp(@give_row(id), axis)
    :phase(_) => :phase(@give_row(id), id)
    :wave(shape, first, second) => {
      [phase, shift] = @read_all([first, second])
      :wave(@give_row(id), shape, phase, shift)
    }
    :combine(operation, first, second) => {
      [a, b] = @read_all([first, second])
      :combine(@give_row(id), operation, a, b)
    }
    :mix(first, second, control) => {
      [a, b, amount] = @read_all([first, second, control])
      :mix(@give_row(id), a, b, amount)
    }
    :delayed(_, _) => return
    :level(_) | :knob(_) | :spread(_) => panic("these are never per pixel")
  }

  @schedule.each_run.push(step)
}

// Finds a step's inputs, and then frees the rows that no later step reads.
fn Planner.read_all<n>(edit self, inputs: [Id; n]) -> [Source; n] {
  var sources = [Source { row: 0, is_steady: false }; n]
  for k in 0..n { sources[k] = @source(inputs[k]) }
  for k in 0..n {
    @unread[inputs[k]] -= 1
    if @unread[inputs[k]] == 0 and not sources[k].is_steady { @free_rows.push(sources[k].row) }
  }

  sources
}

// A slow signal is brought into the bank when it's first read.
fn Planner.source(edit self, id: Id) -> Source {
  if @sources.get(id) is some(source) { return source }

  match @signals[id].stage {
    :frame | :line => {
      source = Source { row: @add_row(), is_steady: true }
      @schedule.each_band.push((id, source.row))
      @sources[id] = source
      source
    }
    :column => {
      row = @give_row(id)
      @schedule.each_run.push(:spread_columns(row, id))
      Source { row, is_steady: false }
    }
    :pixel => panic("a signal's step comes before those that read it")
  }
}

fn Planner.give_row(edit self, id: Id) -> Size {
  row = @free_rows.pop() else @add_row()
  @sources[id] = Source { row, is_steady: false }
  row
}

fn Planner.add_row(edit self) -> Size {
  @schedule.bank_size += 1
  @schedule.bank_size - 1
}

// Counts how often each signal is read, by the terminals and by the signals that they depend on.
fn count_reads(signals: [Signal], terminals: [Id]) -> List<Int> {
  var reads = List.filled(signals.size, 0)
  for id in terminals { reads[id] += 1 }
  for id in reverse 0..signals.size {
    if reads[id] == 0 { continue }
    for input in signals[id].node.inputs() { reads[input] += 1 }
  }

  reads
}
