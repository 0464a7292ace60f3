// Decides when each signal is worked out, and where a per-pixel one is kept in the meantime.

import ../patch { Axis, Operation, Wave }
import ./bank { Rgb, Source }
import ./circuit { Circuit }
import ./covers { Covers }
import ./curves { lookup_cost }
import ./cutoffs
import ./graph { Id }
import ./jobs { Cutoff, Job, Jobs }
import ./warming { Target }

// `out` is a row of the bank, and may be one that the step reads.
pub type Step =
  | spread_columns(out: Size, signal: Id)
  | moving_delay(out: List<Size>, tap: Size)
  | still_delay(out: Size, tap: Size, plane: Size)
  | ramp(out: Size, Axis)
  | phase(out: Size, signal: Id)
  | wave(out: Size, Wave, phase: Source, shift: Source)
  | combine(out: Size, Operation, Source, Source)
  | mix(out: Size, Source, Source, amount: Source)
  | select(out: Size, Source, Source, gate: Source)
  | key(out: Size, Rgb, color: Rgb, within: Rgb)
  | look_up(out: Size, Source, curve: Id)
  | skip(steps: Size, gate: Source, level: u8)  // if the gate is at that level across the run
  | record(track: Size, plane: Size, Source)
  | show(Rgb)
  | warm(Target)

pub data Steady { signal: Id, is_per_line: Bool, row: Size }

pub data Schedule {
  // The slow signals and the curves' tables, which are worked out before a frame's first line.
  each_frame: List<Id> = [],

  // The signals that curves are looked up by.
  curve_sources: List<Id> = [],

  // The per-frame and per-line signals that the steps read, and their rows.
  each_band: List<Steady> = [],

  // The work that differs at every dot.
  each_run: List<Step> = [],

  // The signals that may be skipped. Only the audit reads this.
  covers: Covers = Covers {},

  // The phases whose totals are kept, whatever their stage. Some may not be shown in this patch.
  phases: List<Id> = [],
  bank_size: Size = 0,

  needs_radius: Bool = false,
  needs_angle: Bool = false,
}

// The cost of the least work that's worth testing a gate for.
const least_to_skip = 8

// A schedule that's being made. Signals take turns in a few rows, so that a large patch stays in
// the cache.
type Planner {
  circuit: read Circuit,
  jobs: read Jobs,
  schedule: Schedule = Schedule {},
  sources: Map<Id, Source> = Map(),
  free_rows: List<Size> = [],

  // How many reads of each signal have no step yet.
  unread: List<Int>,
}

// Signals that the screen doesn't depend on are left out.
pub fn Schedule.new(circuit: Circuit) -> Schedule {
  work = Jobs.new(circuit)
  var planner = Planner { circuit, jobs: work, unread: work.count_reads() }
  for id, signal in circuit.graph.signals {
    if not work.is_needed(id) { continue }
    if signal.node.needs_radius() { planner.schedule.needs_radius = true }
    if signal.node.needs_angle() { planner.schedule.needs_angle = true }
    if signal.stage is not :pixel or work.curves.tabled.has(id) {
      planner.schedule.each_frame.push(id)
    }
  }

  planner.schedule.phases = Set.of(circuit.phases.values()).keys()
  planner.schedule.curve_sources = work.curves.lookups.values()
  found = cutoffs.find(work)
  planner.schedule.covers = Covers.new(work.order, found)
  var place = 0
  for stretch in found.chunks_by(cutoff => cutoff) {
    planner.add_stretch(work.order[place..place + stretch.size], stretch[0])
    place += stretch.size
  }

  steps = planner.schedule.each_run.take()
  Schedule {
    ..take planner.schedule,
    each_run: with_warming(steps, warming.targets(circuit.plan.tracks)),
  }
}

// Spreads the targets evenly before the steps, but not among those that may be skipped.
fn with_warming(steps: [Step], targets: [Target]) -> List<Step> {
  var all = List<Step>(), warmed = 0, unskipped = 0
  for n, step in steps {
    if n >= unskipped {
      due = ((n + 1) * targets.size).ceil_div(steps.size)
      for target in targets[warmed..due] { all.push(:warm(target)) }
      warmed = due
    }

    if step is :skip(count, _, _) { unskipped = n + 1 + count }
    all.push(step)
  }

  all
}

// Adds jobs that share a cutoff, behind a test of its gate if they cost more than that does.
fn Planner.add_stretch(edit self, stretch: [Job], cutoff: Cutoff?) {
  start = @schedule.each_run.size
  for job in stretch { @add(job) }

  Cutoff { gate, level } = cutoff else return
  steps = @schedule.each_run.size - start
  if steps > 0 and stretch.sum(job => @cost(job)) >= least_to_skip {
    @schedule.each_run.insert(start, :skip(steps, @source(gate), level))
  }
}

fn Planner.cost(self, job: Job) -> Int {
  :signal(id) = job else return 0
  if @jobs.curves.lookups.has(id) { lookup_cost } else { @circuit.graph.cost(id) }
}

fn Planner.add(edit self, job: Job) {
  // The inputs' rows are freed first, so that the step can write over one of them.
  inputs = @jobs.inputs(job).map(id => @read(id))
  step: Step? = match job {
    :signal(id) => @step_for(id, inputs)
    :record(track, plane) => :record(track, plane, inputs[0])
    :show => :show(rgb(inputs))
  }

  if step is some(work) { @schedule.each_run.push(work) }
}

fn Planner.step_for(edit self, id: Id, inputs: [Source]) -> Step? {
  signal = @circuit.graph.signals[id]
  if signal.stage is :column { return :spread_columns(@give_row(id), id) }
  if @jobs.curves.lookups.has(id) { return :look_up(@give_row(id), inputs[0], id) }

  match signal.node {
    :ramp(axis) => :ramp(@give_row(id), axis)
    :phase(_) => :phase(@give_row(id), id)
    :wave(shape, _, _) => :wave(@give_row(id), shape, inputs[0], inputs[1])
    :combine(operation, _, _) => :combine(@give_row(id), operation, inputs[0], inputs[1])
    :mix(_, _, amount) if @circuit.graph.is_gate(amount) => {
      :select(@give_row(id), inputs[0], inputs[1], inputs[2])
    }
    :key(_, _, _) => :key(@give_row(id), rgb(inputs), rgb(inputs[3..]), rgb(inputs[6..]))
    :mix(_, _, _) => :mix(@give_row(id), inputs[0], inputs[1], inputs[2])
    :delayed(_) => @delay_step(id)
    :level(_) | :knob(_) | :spread(_) => panic("these are never per pixel")
  }
}

fn rgb(sources: [Source]) -> Rgb { [sources[0], sources[1], sources[2]] }

// A moving delay fills all of its planes in the first one's step.
fn Planner.delay_step(edit self, id: Id) -> Step? {
  (number, plane) = @jobs.plane_of(id)
  tap = @circuit.plan.taps[number]
  if tap.is_still() { return :still_delay(@give_row(id), number, plane) }
  if plane > 0 { return none }

  out = tap.output.map(signal => @give_row(signal))
  for n, signal in tap.output {
    if @unread[signal] == 0 { @free_rows.push(out[n]) }
  }

  :moving_delay(out, number)
}

fn Planner.read(edit self, id: Id) -> Source {
  source = @source(id)
  @unread[id] -= 1
  if @unread[id] == 0 and not source.is_steady { @free_rows.push(source.row) }
  source
}

// A per-frame or per-line signal has no job, and keeps its row for the whole band.
fn Planner.source(edit self, id: Id) -> Source {
  if @sources.get(id) is some(source) { return source }

  source = Source { row: @add_row(), is_steady: true }
  is_per_line = @circuit.graph.stage(id) is :line
  @schedule.each_band.push(Steady { signal: id, is_per_line, row: source.row })
  @sources[id] = source
  source
}

fn Planner.give_row(edit self, id: Id) -> Size {
  row = @free_rows.pop() else @add_row()
  @sources[id] = Source { row, is_steady: false }
  row
}

fn Planner.add_row(edit self) -> Size {
  @schedule.bank_size += 1
  @schedule.bank_size - 1
}
