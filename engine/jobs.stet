// Puts the per-pixel work in order. Each signal is worked out just before it's first read, so that
// few are waiting at once, and the writes to memory are spread out among the arithmetic.

import ./circuit { Circuit }
import ./curves { Curves }
import ./graph { Id }

pub type Job = signal(Id) | record(track: Size, plane: Size) | show

// An input makes no difference wherever this gate is at this level.
pub data Cutoff { gate: Id, level: u8 }

pub type Jobs {
  circuit: read Circuit,
  pub readonly order: List<Job> = [],
  pub readonly curves: Curves,

  // The signals that the screen depends on, and those that have been given their place.
  needed: List<Bool>,
  placed: Set<Id> = Set(),

  // The tap and the plane of each signal that a delay fills.
  planes: Map<Id, (Size, Size)> = Map(),
}

pub fn Jobs.new(circuit: Circuit) -> Jobs {
  reads = count_wires(circuit)
  curves = Curves.new(circuit.graph, reads)
  var jobs = Jobs { circuit, curves, needed: reads.map(count => count > 0) }
  for number, tap in circuit.plan.taps {
    for plane, id in tap.output { jobs.planes[id] = (number, plane) }
  }

  for number in circuit.plan.tracks.sorted_indexes((a, b) => a.color[0] < b.color[0]) {
    for plane in 0..circuit.plan.tracks[number].planes { jobs.add_recording(number, plane) }
  }

  jobs.add(:show)
  jobs
}

pub fn Jobs.is_needed(self, id: Id) -> Bool { @needed[id] }

pub fn Jobs.plane_of(self, id: Id) -> (Size, Size) {
  @planes.get(id) else panic("a delay that's needed has a tap")
}

// Returns the signals whose tiles a job reads.
pub fn Jobs.inputs(self, job: Job) -> List<Id> {
  match job {
    :signal(id) => @signal_inputs(id)
    :record(track, plane) => [@circuit.plan.tracks[track].color[plane]]
    :show => copy @circuit.screen[..]
  }
}

fn Jobs.signal_inputs(self, id: Id) -> List<Id> {
  signal = @circuit.graph.signals[id]
  if signal.stage is not :pixel or signal.node is :phase(_) { return [] }
  if @curves.lookups.get(id) is some(source) { return [source] }
  if signal.node is not :delayed(_) { return signal.node.inputs() }

  // A moving delay's later planes wait for its first, which fills them all.
  (number, plane) = @plane_of(id)
  tap = @circuit.plan.taps[number]
  if plane == 0 or tap.is_still() { [] } else { [tap.output[0]] }
}

// Returns the cutoff of each of a job's inputs.
pub fn Jobs.cutoffs(self, job: Job) -> List<Cutoff?> {
  graph = @circuit.graph
  uncut = List<Cutoff?>.filled(@inputs(job).size, none)
  :signal(id) = job else return uncut
  if graph.stage(id) is not :pixel or @curves.lookups.has(id) { return uncut }

  match graph.signals[id].node {
    :mix(_, _, gate) if graph.is_gate(gate) => {
      [Cutoff { gate, level: 255 }, Cutoff { gate, level: 0 }, none]
    }
    :combine(:darken, _, gate) if graph.is_gate(gate) => [Cutoff { gate, level: 0 }, none]
    :combine(:darken, gate, _) if graph.is_gate(gate) => [none, Cutoff { gate, level: 0 }]
    :combine(:lighten, _, gate) if graph.is_gate(gate) => [Cutoff { gate, level: 255 }, none]
    :combine(:lighten, gate, _) if graph.is_gate(gate) => [none, Cutoff { gate, level: 255 }]
    else => uncut
  }
}

// Counts how often the jobs read each signal.
pub fn Jobs.count_reads(self) -> List<Int> {
  var reads = List.filled(@needed.size, 0)
  for job in @order {
    for id in @inputs(job) { reads[id] += 1 }
  }

  reads
}

fn Jobs.add_recording(edit self, number: Size, plane: Size) {
  track = @circuit.plan.tracks[number]
  @add_signal(track.color[plane])

  // The oldest tiles may be about to be recorded over, so their still delays can't wait longer.
  for tap in @circuit.plan.taps {
    is_oldest = tap.track == number and tap.lag.length() == track.length and track.overwrites_oldest
    if is_oldest and @needed[tap.output[plane]] { @add_signal(tap.output[plane]) }
  }

  @add(:record(number, plane))
}

fn Jobs.add(edit self, job: Job) {
  for id in @inputs(job) { @add_signal(id) }
  @order.push(job)
}

// A chain of signals can be too long for recursion.
fn Jobs.add_signal(edit self, wanted: Id) {
  var path: List<Id> = [wanted]
  while path.last() is some(id) {
    // A gate goes before the inputs that it may cut off.
    gates = @cutoffs(:signal(id)).filter_map(cutoff => cutoff?.gate)
    if (gates + @signal_inputs(id)).first_where(input => not @placed.has(input)) is some(input) {
      path.push(input)
      continue
    }

    // A per-frame or per-line signal is the same for a whole band, so it needs no job.
    if not @placed.has(id) and @circuit.graph.stage(id).rate is :pixel { @order.push(:signal(id)) }
    @placed.add(id)
    _ = path.pop()
  }
}

// Counts the wires from each signal, to the terminals and to the signals that they depend on.
fn count_wires(circuit: Circuit) -> List<Int> {
  signals = circuit.graph.signals[..]
  var wires = List.filled(signals.size, 0)
  for id in circuit.terminals() { wires[id] += 1 }
  for id in reverse 0..signals.size {
    if wires[id] == 0 { continue }
    for input in signals[id].node.inputs() { wires[input] += 1 }
  }

  wires
}
