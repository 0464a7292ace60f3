// Adds whole colors to a graph, as a signal for each channel.

import ../patch { Input, Operation, Problem }
import ./dots { Dot }
import ./graph { Channels, Graph, Id }
import ./rows { combined, mixed }

// The color that each module gives, by its name.
pub type Outputs = Map<Text, Channels>

// Returns the color that's plugged into a socket.
pub fn read(edit graph: Graph, outputs: Outputs, input: Input) -> Channels fails Problem {
  claim (old graph.signals).is_prefix_of(graph.signals)
  claim never fails :loop_without_delay(_)
  claim if succeeds {
    every dot: Dot {
      if dot.obeys(graph.signals) { dot.shows(outputs, input, result) }
    }
  }

  match input {
    :level(level) => [graph.level(level); 3]
    :color(color) => [graph.level(color.red), graph.level(color.green), graph.level(color.blue)]
    :wire(name) => outputs.get(name) else fail :unknown_module(name)
  }
}

pub fn combine(edit graph: Graph, operation: Operation, a: Channels, b: Channels) -> Channels {
  claim (old graph.signals).is_prefix_of(graph.signals)
  claim every dot: Dot {
    if dot.obeys(graph.signals) {
      every c in 0..3 {
        dot.at(result[c]) == combined(operation, dot.at(a[c]), dot.at(b[c]))
      }
    }
  }

  each_channel(c => graph.combine(operation, a[c], b[c]))
}

pub fn mix(edit graph: Graph, a: Channels, b: Channels, amount: Channels) -> Channels {
  claim (old graph.signals).is_prefix_of(graph.signals)
  claim every dot: Dot {
    if dot.obeys(graph.signals) {
      every c in 0..3 {
        dot.at(result[c]) == mixed(dot.at(a[c]), dot.at(b[c]), dot.at(amount[c]))
      }
    }
  }

  each_channel(c => graph.mix(a[c], b[c], amount[c]))
}

pub fn key(edit graph: Graph, a: Channels, b: Channels, within: Channels) -> Id {
  claim (old graph.signals).is_prefix_of(graph.signals)
  claim every dot: Dot {
    if dot.obeys(graph.signals) { dot.at(result) == dot.keyed(a, b, within) }
  }

  if is_one_step_key(graph, a, b, within) { return graph.key(a, b, within) }
  if is_one_step_key(graph, b, a, within) { return graph.key(b, a, within) }

  gaps = combine(edit graph, :difference, a, b)
  misses = combine(edit graph, :compare, gaps, within)
  (white, any_miss) = (graph.level(255), brightest(edit graph, misses))
  graph.combine(:subtract, white, any_miss)
}

// Most keys look for one color in a whole picture. A gray picture is left to the general way, which
// can share the work between its channels.
fn is_one_step_key(graph: Graph, picture: Channels, color: Channels, within: Channels) -> Bool {
  picture.all(id => graph.stage(id) is :pixel)
    and picture != [picture[0]; 3]
    and color.all(id => graph.is_steady(id))
    and within.all(id => graph.is_steady(id))
}

pub fn brightest(edit graph: Graph, color: Channels) -> Id {
  claim (old graph.signals).is_prefix_of(graph.signals)
  claim every dot: Dot {
    if dot.obeys(graph.signals) {
      dot.at(result) == max(dot.at(color[0]), max(dot.at(color[1]), dot.at(color[2])))
    }
  }

  [red, green, blue] = color
  warm = graph.combine(:lighten, red, green)
  graph.combine(:lighten, warm, blue)
}

pub fn each_channel(signal: fn(Int) -> Id) -> Channels { [signal(0), signal(1), signal(2)] }
