// What a graph means: the level of each of its signals at one dot of one frame. This is only for
// claims, and none of it is built.

import ../patch { Input, Module }
import ./graph { Channels, Graph, Id, Node, Signal, Stage, can_follow }
import ./rows { combined, is_near, mixed, waved }

// A level for each signal, by its id.
pub spec data Dot { levels: List<u8> }

pub spec fn Dot.at(self, id: Int) -> u8 { @levels.get(id) else 0 }

// Whether this is what a node makes of its inputs. A source can have any level, so a claim about
// every dot covers all that a knob, a ramp, a delay or a phase could be.
pub spec fn Dot.makes(self, node: Node, level: u8) -> Bool {
  match node {
    :knob(_) | :ramp(_) | :delayed(_) | :phase(_) => true
    :level(fixed) => level == fixed
    :spread(a) => level == @at(a)
    :wave(shape, phase, shift) => level == waved(shape, @at(phase), @at(shift))
    :combine(operation, a, b) => level == combined(operation, @at(a), @at(b))
    :mix(a, b, amount) => level == mixed(@at(a), @at(b), @at(amount))
    :key(picture, color, within) => level == @keyed(picture, color, within)
  }
}

pub spec fn Dot.keyed(self, a: Channels, b: Channels, within: Channels) -> Int {
  is_keyed = is_near(@at(a[0]), @at(b[0]), @at(within[0]))
    and is_near(@at(a[1]), @at(b[1]), @at(within[1]))
    and is_near(@at(a[2]), @at(b[2]), @at(within[2]))
  if is_keyed { 255 } else { 0 }
}

// Whether every signal has been worked out at this dot, with no shortcuts.
pub spec fn Dot.obeys(self, signals: [Signal]) -> Bool {
  every id in 0..signals.size { @makes(signals[id].node, @at(id)) }
}

// One channel of what's plugged into a socket, given each module's three signals.
pub spec fn Dot.read(self, outputs: Map<Text, Channels>, input: Input, channel: Int) -> u8 {
  require 0 <= channel < 3

  match input {
    :level(level) => level
    :color(color) => if channel == 0 {
      color.red
    } else if channel == 1 {
      color.green
    } else {
      color.blue
    }
    :wire(name) => if outputs.get(name) is some(ids) { @at(ids[channel]) } else { 0 }
  }
}

pub spec fn Dot.shows(self, outputs: Map<Text, Channels>, input: Input, ids: Channels) -> Bool {
  every c in 0..3 { @at(ids[c]) == @read(outputs, input, c) }
}

// Whether three signals have the color that README.md gives for this module. Those that make a
// picture of their own can have any.
pub spec fn Dot.follows(self, outputs: Map<Text, Channels>, module: Module, ids: Channels) -> Bool {
  every c in 0..3 {
    level = @at(ids[c])
    match module {
      :knob(_) | :ramp(_) | :oscillator(_) | :delay(_) => true
      :pass(a) => level == @read(outputs, a, c)
      :combine(operation, a, b) =>
        level == combined(operation, @read(outputs, a, c), @read(outputs, b, c))
      :mix(a, b, amount) =>
        level == mixed(@read(outputs, a, c), @read(outputs, b, c), @read(outputs, amount, c))
      :key(a, b, within) => {
        is_keyed = is_near(@read(outputs, a, 0), @read(outputs, b, 0), @read(outputs, within, 0))
          and is_near(@read(outputs, a, 1), @read(outputs, b, 1), @read(outputs, within, 1))
          and is_near(@read(outputs, a, 2), @read(outputs, b, 2), @read(outputs, within, 2))
        level == if is_keyed { 255 } else { 0 }
      }
      :rgb(red, green, blue) =>
        level == @read(outputs, if c == 0 { red } else if c == 1 { green } else { blue }, c)
      :channel(:red, a) => level == @read(outputs, a, 0)
      :channel(:green, a) => level == @read(outputs, a, 1)
      :channel(:blue, a) => level == @read(outputs, a, 2)
    }
  }
}

// Whether three signals have the same level as each other at every dot.
pub spec fn is_gray(signals: [Signal], ids: Channels) -> Bool {
  every dot: Dot {
    if dot.obeys(signals) {
      dot.at(ids[0]) == dot.at(ids[1]) and dot.at(ids[1]) == dot.at(ids[2])
    }
  }
}

pub spec fn is_source(node: Node) -> Bool { node is :knob(_) | :ramp(_) | :delayed(_) | :phase(_) }

// Why a slow signal can be lifted out of the inner loop. Take two dots that a stage can't tell
// apart: any two for the frame stage, two on one line for the line stage, or two in one column. So
// they agree on that stage's sources. Then they agree on all of its signals.
pub proof fn lifting_changes_nothing(graph: Graph, stage: Stage, here: Dot, there: Dot) {
  require here.obeys(graph.signals), there.obeys(graph.signals)
  require every id, signal in graph.signals {
    if is_source(signal.node) and can_follow(stage, signal.node.own_stage()) {
      here.at(id) == there.at(id)
    }
  }

  claim every id, signal in graph.signals {
    if can_follow(stage, signal.stage) { here.at(id) == there.at(id) }
  }

  // By induction, since a signal's inputs come before it and are no faster than it is.
  prove every id in 0..graph.signals.size {
    if can_follow(stage, graph.signals[id].stage) { here.at(id) == there.at(id) }
  }
}

pub proof fn same_inputs_make_the_same(node: Node, here: Dot, there: Dot, first: u8, second: u8) {
  require not is_source(node), here.makes(node, first), there.makes(node, second)
  require every input: Id {
    if node.reads(input) { here.at(input) == there.at(input) }
  }

  claim first == second
}

pub proof fn other_outputs_change_nothing(
  dot: Dot,
  before: Map<Text, Channels>,
  after: Map<Text, Channels>,
  module: Module,
  ids: Channels,
) {
  require dot.follows(before, module, ids)
  require every name: Text {
    if module.reads_now(:wire(name)) { after.get(name) == before.get(name) }
  }

  claim dot.follows(after, module, ids)
}
