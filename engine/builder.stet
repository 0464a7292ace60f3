// Turns each of a patch's modules into three signals of a graph.

import ../patch { Channel, Delay, Input, Module, Oscillator, Patch, Problem, Rate }
import ./colors { Outputs, each_channel }
import ./delays { Lens, WholeDelay }
import ./dots { Dot, is_gray }
import ./graph { Channels, Delayed, Dial, Graph, Id, Lag, Phase }
import ./grays
import ./panel { Panel }
import ./rates { DelayRates }
import ./settings { Settings, speeds, zooms }
import ./wiring

// What a patch takes over from the one that was playing, which affects what its signals can share.
pub data Carryover {
  // How many frames have been drawn.
  frames: Size = 0,

  // The running total of each wave that reached the screen.
  travels: Map<Text, u32> = Map(),

  // The kept delays that hold colors.
  colored: List<Text> = [],
}

// A wave that isn't kept joins on the beat.
fn Carryover.travel(self, name: Str, speed: Dial) -> u32 {
  claim if @travels.get(name) is some(kept) {
    result == kept
  } else {
    (result - @frames * speed.low) % (1 << 32) == 0
  }

  @travels.get(name) else (u32.wrap(@frames) *% u32.wrap(speed.low))
}

// All of a patch's modules, whether or not they reach the screen. The delays are in the order of
// their numbers.
pub data Netlist {
  graph: Graph,
  outputs: Outputs,
  screen: Channels,
  panel: Panel,
  phases: Map<Text, Id>,
  delays: List<(Text, WholeDelay)>,
}

// A delay whose picture isn't plugged in yet, because that may come from a later module.
type LooseDelay { name: Text, picture: Input, output: List<Id>, lag: Lag, lens: Lens }

spec fn LooseDelay.is_from(self, patch: Patch) -> Bool {
  patch.modules.get(@name) is some(:delay(written)) and written.picture == @picture
}

type Builder {
  carryover: read Carryover,
  delay_rates: read DelayRates,
  colored: Set<Text>,
  graph: Graph = Graph.new(),
  outputs: Outputs = Map(),
  panel: Panel = Panel.new(),
  phases: Map<Text, Id> = Map(),
  loose_delays: List<LooseDelay> = [],
}
  claim every name, output in @outputs { @colored.has(name) or is_gray(@graph.signals, output) }
  claim every loose in @loose_delays {
    loose.output.size == 3 or grays.is_gray(@colored, loose.picture)
  }

// Whether a module's signals follow its inputs at every dot.
pub spec fn works_out(graph: Graph, outputs: Outputs, name: Text, module: Module) -> Bool {
  outputs.get(name) is some(output) and every dot: Dot {
    if dot.obeys(graph.signals) { dot.follows(outputs, module, output) }
  }
}

// Whether a delay's picture is the one that the patch gives it.
pub spec fn is_plugged_in(
  patch: Patch,
  graph: Graph,
  outputs: Outputs,
  name: Text,
  delay: WholeDelay,
) -> Bool {
  patch.modules.get(name) is some(:delay(written))
    and carries(graph, outputs, delay.picture, written.picture)
}

// Whether these signals have an input's color at every dot.
spec fn carries(graph: Graph, outputs: Outputs, color: Channels, input: Input) -> Bool {
  every dot: Dot {
    if dot.obeys(graph.signals) { dot.shows(outputs, input, color) }
  }
}

spec fn Builder.grew_from(self, before: Builder) -> Bool {
  before.graph.signals.is_prefix_of(@graph.signals)
}

// `names` has each module after those that it reads in the same frame.
pub fn build(patch: Patch, names: [Text], carryover: Carryover, delay_rates: DelayRates) -> Netlist
    fails Problem {
  proved require wiring.is_in_order(patch, names)
  claim if succeeds {
    every name, module in patch.modules { works_out(result.graph, result.outputs, name, module) }
  }

  claim if succeeds {
    result.outputs.get("screen") == result.screen and result.panel.has_cues_for(patch.moves)
  }

  claim if succeeds {
    every (name, delay) in result.delays {
      delay.has_enough_planes(result.graph)
        and is_plugged_in(patch, result.graph, result.outputs, name, delay)
    }
  }

  claim never fails :loop_without_delay(_)

  colored = grays.find_colored(patch, carryover.colored)
  var builder = Builder { carryover, delay_rates, colored }
  builder.add_in_order(patch, names)
  builder.panel.set_moves(patch.moves)
  screen = builder.outputs.get("screen") else fail :no_screen
  delays = builder.plug_in_delays()

  Builder { graph, outputs, panel, phases, .. } = take builder
  Netlist { graph, outputs, screen, panel, phases, delays }
}

fn Builder.add_in_order(edit self, patch: Patch, names: [Text]) fails Problem {
  proved require wiring.is_in_order(patch, names)
  proved require every name, module in patch.modules {
    @colored.has(name) or grays.stays_gray(@colored, module)
  }

  claim if succeeds {
    every name, module in patch.modules { works_out(@graph, @outputs, name, module) }
  }

  claim every loose in @loose_delays { (old @loose_delays).has(loose) or loose.is_from(patch) }
  claim never fails :loop_without_delay(_)

  for at, name in names {
    invariant every done in 0..at {
      patch.modules.get(names[done]) is some(module)
        and works_out(@graph, @outputs, names[done], module)
    }

    module = patch.modules.get(name) else panic("the order has the patch's names")
    spec before = self
    output = @add(name, module)
    @outputs[name] = output
    prove every done in 0..at + 1 {
      patch.modules.get(names[done]) is some(each)
        and works_out(@graph, @outputs, names[done], each)
    } by {
      if patch.modules.get(names[done]) is some(each) {
        prove not wiring.needs_now(patch, names[done], name)
        prove every dot: Dot {
          if dot.obeys(@graph.signals) {
            @outputs.get(names[done]) is some(ids) and dot.follows(@outputs, each, ids)
          }
        } by {
          prove dot.obeys(before.graph.signals)
          if @outputs.get(names[done]) is some(ids) {
            dots.other_outputs_change_nothing(dot, before.outputs, @outputs, each, ids)
          }
        }
      }
    }
  }
}

fn Builder.add(edit self, name: Str, module: Module) -> Channels fails Problem {
  proved require @colored.has(name) or grays.stays_gray(@colored, module)
  claim if succeeds { @colored.has(name) or is_gray(@graph.signals, result) }
  claim if succeeds and module is :knob(start) {
    @panel.numbers.get(name) is some(number)
      and @panel.starts.get(number) == start
      and every id in result {
        id < @graph.signals.size and @graph.signals[id].node == :knob(number)
      }
  }

  claim every loose in @loose_delays {
    (old @loose_delays).has(loose)
      or (loose.name == name and module is :delay(delay) and loose.picture == delay.picture)
  }

  claim @grew_from(old self)
  claim never fails :loop_without_delay(_)
  claim if succeeds {
    every dot: Dot {
      if dot.obeys(@graph.signals) { dot.follows(@outputs, module, result) }
    }
  }

  match module {
    :pass(input) => @read(input)
    :knob(start) => {
      number = @panel.add_knob(name, start)
      [@graph.knob(number); 3]
    }
    :ramp(axis) => [@graph.ramp(axis); 3]
    :oscillator(oscillator) => @add_oscillator(name, oscillator)
    :delay(delay) => @add_delay(name, delay)
    :combine(operation, first, second) => {
      (a, b) = (@read(first), @read(second))
      colors.combine(edit @graph, operation, a, b)
    }
    :mix(first, second, control) => {
      (a, b, amount) = (@read(first), @read(second), @read(control))
      colors.mix(edit @graph, a, b, amount)
    }
    :key(first, second, tolerance) => {
      (a, b, within) = (@read(first), @read(second), @read(tolerance))
      [colors.key(edit @graph, a, b, within); 3]
    }
    :rgb(red, green, blue) => [@read(red)[0], @read(green)[1], @read(blue)[2]]
    :channel(channel, input) => [@read(input)[Int(channel)]; 3]
  }
}

fn Builder.add_oscillator(edit self, name: Str, oscillator: Oscillator) -> Channels fails Problem {
  claim if succeeds and grays.is_gray(@colored, oscillator.phase) {
    is_gray(@graph.signals, result)
  }

  claim @grew_from(old self)
  claim never fails :loop_without_delay(_)

  settings = Settings { module: name, outputs: @outputs }
  across = settings.dial(edit @graph, oscillator.across)
  down = settings.dial(edit @graph, oscillator.down)
  rings = settings.dial(edit @graph, oscillator.rings)
  arms = settings.dial(edit @graph, oscillator.arms)
  speed = settings.dial(edit @graph, oscillator.speed, speeds)
  clock = Phase { across, down, rings, arms, speed, travel: @carryover.travel(name, speed) }

  (phase, shift) = (@graph.phase(clock), @read(oscillator.phase))
  @phases[name] = phase
  each_channel(c => @graph.wave(oscillator.wave, phase, shift[c]))
}

fn Builder.add_delay(edit self, name: Str, delay: Delay) -> Channels fails Problem {
  proved require @colored.has(name) or grays.is_gray(@colored, delay.picture)
  claim if succeeds {
    @loose_delays.last() is some(added)
      and @loose_delays == old @loose_delays + [added]
      and added.name == name
      and added.picture == delay.picture
      and match delay.frames {
        :fixed(age) => added.lag.low == age and added.lag.high == age
        :swept(_, low, high) => added.lag.low == low and added.lag.high == high
      }
      and added.output.size is 1 | 3
      and every c in 0..3 { result[c] == added.output[c % added.output.size] }
  }

  claim if succeeds { @colored.has(name) or is_gray(@graph.signals, result) }
  claim @grew_from(old self)
  claim never fails :loop_without_delay(_)

  settings = Settings { module: name, outputs: @outputs }
  lag = settings.lag(edit @graph, delay.frames)
  lens = Lens {
    zoom: settings.dial(edit @graph, delay.zoom, zooms),
    turn: settings.dial(edit @graph, delay.turn),
    right: settings.dial(edit @graph, delay.right),
    down: settings.dial(edit @graph, delay.down),
  }

  planes = if @colored.has(name) { 3 } else { 1 }
  shown = if planes == 3 {
    each_channel(c => @add_delayed(Channel.all[c], lag, lens))
  } else {
    [@add_delayed(:red, lag, lens); 3]
  }

  @loose_delays.push(LooseDelay {
    name,
    picture: delay.picture,
    output: shown[..planes],
    lag,
    lens,
  })

  shown
}

// Adds a channel of the next delay. A still one whose rate isn't known yet is taken to be per
// frame.
fn Builder.add_delayed(edit self, channel: Channel, lag: Lag, lens: Lens) -> Id {
  proved require @graph.is_per_frame(lag.control)
  claim @grew_from(old self)

  number = @loose_delays.size
  rate: Rate = if lens.is_still() {
    @delay_rates.get((number, channel)) else :frame
  } else {
    :pixel
  }

  @graph.delayed(Delayed { delay_number: number, channel, rate, control: lag.control })
}

// Whether it's that loose delay, with the color that its input carries.
spec fn Builder.has_plugged_in(self, delay: WholeDelay, loose: LooseDelay) -> Bool {
  delay.output == loose.output
    and delay.lag == loose.lag
    and delay.lens == loose.lens
    and carries(@graph, @outputs, delay.picture, loose.picture)
}

// Returns each delay's name, and the delay with its picture, in the order of their numbers.
fn Builder.plug_in_delays(edit self) -> List<(Text, WholeDelay)> fails Problem {
  claim if succeeds {
    every (name, delay) in result {
      delay.has_enough_planes(@graph)
        and any loose in old @loose_delays { loose.name == name and @has_plugged_in(delay, loose) }
    }
  }

  claim @grew_from(old self)
  claim never fails :loop_without_delay(_)

  var delays = List<(Text, WholeDelay)>()
  delays.reserve(@loose_delays.size)
  for LooseDelay { name, picture, output, lag, lens } in take @loose_delays.take() {
    delays.push((name, WholeDelay { picture: @read(picture), output, lag, lens }))
  }

  delays
}

fn Builder.read(edit self, input: Input) -> Channels fails Problem {
  claim if succeeds and grays.is_gray(@colored, input) { is_gray(@graph.signals, result) }
  claim @grew_from(old self)
  claim never fails :loop_without_delay(_)
  claim if succeeds {
    every dot: Dot {
      if dot.obeys(@graph.signals) { dot.shows(@outputs, input, result) }
    }
  }

  colors.read(edit @graph, @outputs, input)
}
