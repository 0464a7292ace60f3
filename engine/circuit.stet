// Checks a patch's wiring, and turns each of its modules into three signals of a graph.

import ../patch { Channel, Delay, Input, Module, Oscillator, Patch, Problem, Rate }
import ./budget { LongestDelays }
import ./colors { Outputs, each_channel }
import ./delays { Lens, WholeDelay }
import ./dots { Dot, is_gray }
import ./graph { Channels, Delayed, Dial, Graph, Id, Lag, Phase }
import ./grays
import ./panel { Panel }
import ./plan { RecordingPlan }
import ./rates { DelayRates }
import ./reach
import ./settings { Settings, speeds, zooms }
import ./wiring

// A delay whose picture isn't plugged in yet, because that may come from a later module.
type LooseDelay { name: Text, picture: Input, output: List<Id>, lag: Lag, lens: Lens }

// What a patch takes over from the one that was playing, which affects what its signals can share.
pub data Carryover {
  // How many frames have been drawn.
  frames: Size = 0,

  // The running total of each wave that reached the screen.
  travels: Map<Text, u32> = Map(),

  // The kept delays that hold colors.
  colored: List<Text> = [],
}

// A wave that isn't kept joins on the beat.
fn Carryover.travel(self, name: Str, speed: Dial) -> u32 {
  claim if @travels.get(name) is some(kept) {
    result == kept
  } else {
    (result - @frames * speed.low) % (1 << 32) == 0
  }

  @travels.get(name) else (u32.wrap(@frames) *% u32.wrap(speed.low))
}

pub type Circuit {
  pub readonly graph: Graph,
  pub readonly screen: Channels,

  // What's recorded for the delays that reach the screen.
  pub readonly plan: RecordingPlan,

  // What the size limit counts of them.
  pub readonly longest_delays: LongestDelays = Map(),

  // Each delay that reaches the screen, and each such wave's phase.
  pub readonly delays: Map<Text, WholeDelay> = Map(),
  pub readonly phases: Map<Text, Id> = Map(),

  carryover: Carryover,
  loose_delays: List<LooseDelay> = [],
  delay_rates: DelayRates,
  outputs: Outputs,
  colored: Set<Text>,
  pub readonly panel: Panel = Panel.new(),
}
  claim @plan.loses_nothing(@graph)
  claim every name, output in @outputs { @colored.has(name) or is_gray(@graph.signals, output) }
  claim every loose in @loose_delays {
    loose.output.size == 3 or grays.is_gray(@colored, loose.picture)
  }

// Whether a module's signals follow its inputs at every dot.
spec fn Circuit.works_out(self, name: Text, module: Module) -> Bool {
  @outputs.get(name) is some(output) and every dot: Dot {
    if dot.obeys(@graph.signals) { dot.follows(@outputs, module, output) }
  }
}

spec fn Circuit.grew_from(self, before: Circuit) -> Bool {
  before.graph.signals.is_prefix_of(@graph.signals)
}

pub fn Circuit.new(patch: Patch, carryover: Carryover = Carryover {}) -> Circuit fails Problem {
  claim if succeeds {
    every name, module in patch.modules { result.works_out(name, module) }
  }

  claim if succeeds { result.outputs.get("screen") == result.screen }
  claim if succeeds {
    every names: List<Text> { not wiring.is_loop(patch, names) }
  }

  claim if fails :loop_without_delay(names) { wiring.is_loop(patch, names) }
  claim if succeeds { result.panel.has_cues_for(patch.moves) }

  names = wiring.sort(patch)
  prove every members: List<Text> { not wiring.is_loop(patch, members) } by {
    wiring.a_loop_has_no_order(patch, names, members)
  }

  // A delay's rate is needed before its picture has been added, so it's found from a draft.
  var draft = Circuit.with_loose_delays(patch, names, carryover, Map())
  pictures = draft.plug_in_delays().map((_, delay) => delay.picture)
  delay_rates = rates.of_delays(draft.graph.signals, pictures)

  var circuit = Circuit.with_loose_delays(patch, names, carryover, delay_rates)
  reaching = reach.find(patch)
  circuit.phases.retain((name, _) => reaching.has(name))
  var delays = circuit.plug_in_delays()
  delays.retain((name, _) => reaching.has(name))
  circuit.plan = RecordingPlan.new(circuit.graph, delays)
  circuit.longest_delays = budget.longest_delays(circuit.graph, delays)
  circuit.delays = delays
  circuit
}

fn Circuit.with_loose_delays(
  patch: Patch,
  names: [Text],
  carryover: Carryover,
  take delay_rates: DelayRates,
) -> Circuit fails Problem {
  proved require wiring.is_in_order(patch, names)

  colored = grays.find_colored(patch, carryover.colored)
  var circuit = Circuit {
    graph: Graph.new(),
    screen: [0; 3],
    plan: RecordingPlan.new(Graph.new(), Map()),
    carryover,
    delay_rates,
    outputs: Map(),
    colored,
  }

  circuit.add_in_order(patch, names)
  circuit.panel.set_moves(patch.moves)
  circuit.screen = circuit.outputs.get("screen") else fail :no_screen
  circuit
}

fn Circuit.add_in_order(edit self, patch: Patch, names: [Text]) fails Problem {
  proved require wiring.is_in_order(patch, names)
  proved require every name, module in patch.modules {
    @colored.has(name) or grays.stays_gray(@colored, module)
  }

  claim if succeeds {
    every name, module in patch.modules { @works_out(name, module) }
  }

  claim never fails :loop_without_delay(_)

  for at, name in names {
    invariant every done in 0..at {
      patch.modules.get(names[done]) is some(module) and @works_out(names[done], module)
    }

    module = patch.modules.get(name) else panic("the order has the patch's names")
    spec before = self
    output = @add(name, module)
    @outputs[name] = output
    prove every done in 0..at + 1 {
      patch.modules.get(names[done]) is some(each) and @works_out(names[done], each)
    } by {
      if patch.modules.get(names[done]) is some(each) {
        prove not wiring.needs_now(patch, names[done], name)
        prove every dot: Dot {
          if dot.obeys(@graph.signals) {
            @outputs.get(names[done]) is some(ids) and dot.follows(@outputs, each, ids)
          }
        } by {
          prove dot.obeys(before.graph.signals)
          if @outputs.get(names[done]) is some(ids) {
            dots.other_outputs_change_nothing(dot, before.outputs, @outputs, each, ids)
          }
        }
      }
    }
  }
}

// Returns the signals that the screen, the recordings and the delays' and waves' settings read.
pub fn Circuit.terminals(self) -> List<Id> {
  var ids = copy @screen[..]
  for track in @plan.tracks { ids.extend(track.signals()) }
  for tap in @plan.taps { ids.extend(tap.controls()) }
  for _, id in @phases { ids.extend(@graph.signals[id].node.inputs()) }
  ids.extend(@plan.slow_tracks.keys())
  ids
}

// A module is as fast as its fastest channel.
pub fn Circuit.rate(self, name: Str) -> Rate? { @graph.fastest_rate(try @outputs.get(name)) }

// Whether any channel of a module that both circuits have is slower in this one.
pub fn Circuit.has_slower_channel(self, before: Circuit, name: Str) -> Bool {
  (now, then) = (@outputs[name], before.outputs[name])
  [0, 1, 2].any(c => Int(@graph.stage(now[c]).rate) < Int(before.graph.stage(then[c]).rate))
}

fn Circuit.add(edit self, name: Str, module: Module) -> Channels fails Problem {
  proved require @colored.has(name) or grays.stays_gray(@colored, module)
  claim if succeeds { @colored.has(name) or is_gray(@graph.signals, result) }
  claim if succeeds and module is :knob(start) {
    @panel.numbers.get(name) is some(number)
      and @panel.starts.get(number) == start
      and every id in result {
        id < @graph.signals.size and @graph.signals[id].node == :knob(number)
      }
  }

  claim @grew_from(old self)
  claim never fails :loop_without_delay(_)
  claim if succeeds {
    every dot: Dot {
      if dot.obeys(@graph.signals) { dot.follows(@outputs, module, result) }
    }
  }

  match module {
    :pass(input) => @read(input)
    :knob(start) => {
      number = @panel.add_knob(name, start)
      [@graph.knob(number); 3]
    }
    :ramp(axis) => [@graph.ramp(axis); 3]
    :oscillator(oscillator) => @add_oscillator(name, oscillator)
    :delay(delay) => @add_delay(name, delay)
    :combine(operation, first, second) => {
      (a, b) = (@read(first), @read(second))
      colors.combine(edit @graph, operation, a, b)
    }
    :mix(first, second, control) => {
      (a, b, amount) = (@read(first), @read(second), @read(control))
      colors.mix(edit @graph, a, b, amount)
    }
    :key(first, second, tolerance) => {
      (a, b, within) = (@read(first), @read(second), @read(tolerance))
      [colors.key(edit @graph, a, b, within); 3]
    }
    :rgb(red, green, blue) => [@read(red)[0], @read(green)[1], @read(blue)[2]]
    :channel(channel, input) => [@read(input)[Int(channel)]; 3]
  }
}

fn Circuit.add_oscillator(edit self, name: Str, oscillator: Oscillator) -> Channels fails Problem {
  claim if succeeds and grays.is_gray(@colored, oscillator.phase) {
    is_gray(@graph.signals, result)
  }

  claim @grew_from(old self)
  claim never fails :loop_without_delay(_)

  settings = Settings { module: name, outputs: @outputs }
  across = settings.dial(edit @graph, oscillator.across)
  down = settings.dial(edit @graph, oscillator.down)
  rings = settings.dial(edit @graph, oscillator.rings)
  arms = settings.dial(edit @graph, oscillator.arms)
  speed = settings.dial(edit @graph, oscillator.speed, speeds)
  clock = Phase { across, down, rings, arms, speed, travel: @carryover.travel(name, speed) }

  (phase, shift) = (@graph.phase(clock), @read(oscillator.phase))
  @phases[name] = phase
  each_channel(c => @graph.wave(oscillator.wave, phase, shift[c]))
}

fn Circuit.add_delay(edit self, name: Str, delay: Delay) -> Channels fails Problem {
  proved require @colored.has(name) or grays.is_gray(@colored, delay.picture)
  claim if succeeds {
    @loose_delays.last() is some(added)
      and @loose_delays == old @loose_delays + [added]
      and added.name == name
      and added.picture == delay.picture
      and match delay.frames {
        :fixed(age) => added.lag.low == age and added.lag.high == age
        :swept(_, low, high) => added.lag.low == low and added.lag.high == high
      }
      and added.output.size is 1 | 3
      and every c in 0..3 { result[c] == added.output[c % added.output.size] }
  }

  claim if succeeds { @colored.has(name) or is_gray(@graph.signals, result) }
  claim @grew_from(old self)
  claim never fails :loop_without_delay(_)

  settings = Settings { module: name, outputs: @outputs }
  lag = settings.lag(edit @graph, delay.frames)
  lens = Lens {
    zoom: settings.dial(edit @graph, delay.zoom, zooms),
    turn: settings.dial(edit @graph, delay.turn),
    right: settings.dial(edit @graph, delay.right),
    down: settings.dial(edit @graph, delay.down),
  }

  planes = if @colored.has(name) { 3 } else { 1 }
  shown = if planes == 3 {
    each_channel(c => @add_delayed(Channel.all[c], lag, lens))
  } else {
    [@add_delayed(:red, lag, lens); 3]
  }

  @loose_delays.push(LooseDelay {
    name,
    picture: delay.picture,
    output: shown[..planes],
    lag,
    lens,
  })

  shown
}

// Adds a channel of the next delay. A draft has no rates yet, and takes a still one to be per
// frame.
fn Circuit.add_delayed(edit self, channel: Channel, lag: Lag, lens: Lens) -> Id {
  proved require @graph.is_per_frame(lag.control)
  claim @grew_from(old self)

  number = @loose_delays.size
  rate: Rate = if lens.is_still() {
    @delay_rates.get((number, channel)) else :frame
  } else {
    :pixel
  }

  @graph.delayed(Delayed { delay_number: number, channel, rate, control: lag.control })
}

// Whether it's that loose delay, with the color that its input carries.
spec fn Circuit.has_plugged_in(self, delay: WholeDelay, loose: LooseDelay) -> Bool {
  delay.output == loose.output
    and delay.lag == loose.lag
    and delay.lens == loose.lens
    and @carries(delay.picture, loose.picture)
}

spec fn Circuit.carries(self, color: Channels, input: Input) -> Bool {
  every dot: Dot {
    if dot.obeys(@graph.signals) { dot.shows(@outputs, input, color) }
  }
}

// Returns each delay with its picture, in the order of their numbers.
fn Circuit.plug_in_delays(edit self) -> Map<Text, WholeDelay> fails Problem {
  claim if succeeds {
    every _, delay in result {
      delay.has_enough_planes(@graph)
        and any loose in old @loose_delays { @has_plugged_in(delay, loose) }
    }
  }

  claim @grew_from(old self)
  claim never fails :loop_without_delay(_)

  var delays = Map<Text, WholeDelay>()
  for LooseDelay { name, picture, output, lag, lens } in take @loose_delays.take() {
    delays[name] = WholeDelay { picture: @read(picture), output, lag, lens }
  }

  delays
}

fn Circuit.read(edit self, input: Input) -> Channels fails Problem {
  claim if succeeds and grays.is_gray(@colored, input) { is_gray(@graph.signals, result) }
  claim @grew_from(old self)
  claim never fails :loop_without_delay(_)
  claim if succeeds {
    every dot: Dot {
      if dot.obeys(@graph.signals) { dot.shows(@outputs, input, result) }
    }
  }

  colors.read(edit @graph, @outputs, input)
}
