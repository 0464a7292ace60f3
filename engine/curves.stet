// A curve is a per-pixel signal that depends on just one other, apart from per-frame ones. So it
// can be worked out once a frame for all 256 levels of that source, and then looked up at each dot.

import ./graph { Graph, Id, Node }

// What looking up a tile costs, in the units of `Graph.cost`. It's nearer 8 with AVX-512, and
// several times that without, so it isn't worth it for any one step.
pub const lookup_cost = 12

pub data Curves {
  // The source of each signal that's looked up.
  lookups: Map<Id, Id> = Map(),

  // Those signals, and the ones between them and their sources.
  tabled: Set<Id> = Set(),
}

// `reads` has how often each signal would be read if nothing were looked up.
pub fn Curves.new(graph: Graph, reads: [Int]) -> Curves {
  var curves = Curves {}, sources = Map<Id, Id>(), costs = Map<Id, Int>()
  for id, signal in graph.signals {
    if reads[id] == 0 or signal.stage is not :pixel { continue }
    source = only_source(graph, sources, signal.node) else continue

    // A lookup doesn't save the work on an input that something else reads too.
    saved =
      signal.node.inputs().sum(input => if reads[input] == 1 { costs.get(input) else 0 } else { 0 })
    cost = graph.cost(id) + saved
    (sources[id], costs[id]) = (source, cost)
    if cost > lookup_cost { curves.lookups[id] = source }
  }

  for id in reverse 0..graph.signals.size {
    if curves.lookups.has(id) { curves.tabled.add(id) }
    if not curves.tabled.has(id) { continue }
    curves.tabled.extend(graph.signals[id].node.inputs().filter(input => sources.has(input)))
  }

  curves
}

fn only_source(graph: Graph, sources: Map<Id, Id>, node: Node) -> Id? {
  if node is not :wave(_, _, _) | :combine(_, _, _) | :mix(_, _, _) { return none }

  moving = node.inputs().filter(input => graph.stage(input) is not :frame)
  roots = moving.map(input => sources.get(input) else input)
  first = try roots.first()
  if roots.all(root => root == first) { first } else { none }
}
