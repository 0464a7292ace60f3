// A patch that's ready to play: its signals, and what has to be recorded for its delays.

import ../patch { Patch, Problem, Rate }
import ./budget { LongestDelays }
import ./builder { Carryover, Netlist }
import ./colors { Outputs }
import ./delays { WholeDelay }
import ./graph { Channels, Graph, Id }
import ./panel { Panel }
import ./plan { RecordingPlan }
import ./rates
import ./reach
import ./wiring

pub type Circuit {
  pub readonly graph: Graph,
  outputs: Outputs,
  pub readonly screen: Channels,
  pub readonly panel: Panel,

  // The waves' phases and the delays, but only those that reach the screen.
  pub readonly phases: Map<Text, Id>,
  pub readonly delays: Map<Text, WholeDelay>,

  // What's recorded for those delays, and what the size limit counts of them.
  pub readonly plan: RecordingPlan,
  pub readonly longest_delays: LongestDelays,
}
  claim @plan.loses_nothing(@graph) and @plan.only_taps(@delays)

pub fn Circuit.new(patch: Patch, carryover: Carryover = Carryover {}) -> Circuit fails Problem {
  claim if succeeds {
    every name, module in patch.modules {
      builder.works_out(result.graph, result.outputs, name, module)
    }
  }

  claim if succeeds {
    every name, delay in result.delays {
      builder.is_plugged_in(patch, result.graph, result.outputs, name, delay)
    }
  }

  claim if succeeds { result.outputs.get("screen") == result.screen }
  claim if succeeds {
    every names: List<Text> { not wiring.is_loop(patch, names) }
  }

  claim if fails :loop_without_delay(names) { wiring.is_loop(patch, names) }
  claim if succeeds { result.panel.has_cues_for(patch.moves) }

  names = wiring.sort(patch)
  prove every members: List<Text> { not wiring.is_loop(patch, members) } by {
    wiring.a_loop_has_no_order(patch, names, members)
  }

  // A delay's rate is needed before its picture has been added, so it's found from a draft.
  draft = builder.build(patch, names, carryover, Map())
  pictures = draft.delays.map(((_, delay)) => delay.picture)
  delay_rates = rates.of_delays(draft.graph.signals, pictures)
  var netlist = builder.build(patch, names, carryover, delay_rates)

  reaching = reach.find(patch)
  netlist.phases.retain((name, _) => reaching.has(name))
  netlist.delays.retain(((name, _)) => reaching.has(name))

  Netlist { graph, outputs, screen, panel, phases, delays: named } = take netlist
  delays = Map.of_pairs(named)
  plan = RecordingPlan.new(graph, delays)
  longest_delays = budget.longest_delays(graph, delays)
  Circuit { graph, outputs, screen, panel, phases, delays, plan, longest_delays }
}

// Returns the signals that the screen, the recordings and the delays' and waves' settings read.
pub fn Circuit.terminals(self) -> List<Id> {
  var ids = copy @screen[..]
  for track in @plan.tracks { ids.extend(track.signals()) }
  for tap in @plan.taps { ids.extend(tap.controls()) }
  for _, id in @phases { ids.extend(@graph.signals[id].node.inputs()) }
  ids.extend(@plan.slow_tracks.keys())
  ids
}

// A module is as fast as its fastest channel.
pub fn Circuit.rate(self, name: Str) -> Rate? { @graph.fastest_rate(try @outputs.get(name)) }

// Whether any channel of a module that both circuits have is slower in this one.
pub fn Circuit.has_slower_channel(self, before: Circuit, name: Str) -> Bool {
  (now, then) = (@outputs[name], before.outputs[name])
  [0, 1, 2].any(c => Int(@graph.stage(now[c]).rate) < Int(before.graph.stage(then[c]).rate))
}
