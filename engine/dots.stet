// What a graph means: the level of each of its signals at one dot of one frame. This is only for
// claims, and none of it is built.

import ./graph { Graph, Id, Node, Signal, Stage, can_follow }
import ./rows { combined, is_near, mixed, waved }

// A level for each signal, by its id.
pub spec data Dot { levels: List<u8> }

pub spec fn Dot.at(self, id: Int) -> u8 { @levels.get(id) else 0 }

// Whether this is what a node makes of its inputs. A source can have any level, so a claim about
// every dot covers all that a knob, a ramp, a delay or a phase could be.
pub spec fn Dot.makes(self, node: Node, level: u8) -> Bool {
  match node {
    :knob(_) | :ramp(_) | :delayed(_, _) | :phase(_) => true
    :level(fixed) => level == fixed
    :spread(a) => level == @at(a)
    :wave(shape, phase, shift) => level == waved(shape, @at(phase), @at(shift))
    :combine(operation, a, b) => level == combined(operation, @at(a), @at(b))
    :mix(a, b, amount) => level == mixed(@at(a), @at(b), @at(amount))
    :key(picture, color, within) => level == @keyed(picture, color, within)
  }
}

pub spec fn Dot.keyed(self, a: [Id; 3], b: [Id; 3], within: [Id; 3]) -> Int {
  is_keyed = is_near(@at(a[0]), @at(b[0]), @at(within[0]))
    and is_near(@at(a[1]), @at(b[1]), @at(within[1]))
    and is_near(@at(a[2]), @at(b[2]), @at(within[2]))
  if is_keyed { 255 } else { 0 }
}

// Whether every signal has been worked out at this dot, with no shortcuts.
pub spec fn Dot.obeys(self, signals: [Signal]) -> Bool {
  every id in 0..signals.size { @makes(signals[id].node, @at(id)) }
}

pub spec fn is_source(node: Node) -> Bool {
  node is :knob(_) | :ramp(_) | :delayed(_, _) | :phase(_)
}

// Why a slow signal can be lifted out of the inner loop. Take two dots that a stage can't tell
// apart: any two for the frame stage, two on one line for the line stage, or two in one column. So
// they agree on that stage's sources. Then they agree on all of its signals.
pub proof fn lifting_changes_nothing(graph: Graph, stage: Stage, here: Dot, there: Dot) {
  require here.obeys(graph.signals), there.obeys(graph.signals)
  require every id, signal in graph.signals {
    if is_source(signal.node) and can_follow(stage, signal.node.own_stage()) {
      here.at(id) == there.at(id)
    }
  }

  claim every id, signal in graph.signals {
    if can_follow(stage, signal.stage) { here.at(id) == there.at(id) }
  }

  prove every id in 0..graph.signals.size {
    if can_follow(stage, graph.signals[id].stage) { here.at(id) == there.at(id) }
  } by {
    node = graph.signals[id].node
    prove every input: Id {
      if node.reads(input) { here.at(input) == there.at(input) }
    }

    if not is_source(node) {
      same_inputs_make_the_same(node, here, there, here.at(id), there.at(id))
    }
  }
}

pub proof fn same_inputs_make_the_same(node: Node, here: Dot, there: Dot, first: u8, second: u8) {
  require not is_source(node), here.makes(node, first), there.makes(node, second)
  require every input: Id {
    if node.reads(input) { here.at(input) == there.at(input) }
  }

  claim first == second
}
