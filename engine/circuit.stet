// Checks a patch's wiring, and turns each of its modules into three signals of a graph.

import ../patch { Input, Module, Patch, Problem, Rate }
import ./graph { Graph, Id, join }
import ./order

// A color's red, green and blue signals.
pub type Channels = [Id; 3]

pub type Circuit {
  pub readonly graph: Graph,
  pub readonly screen: Channels,
  outputs: Map<Text, Channels>,
}

pub fn Circuit.new(patch: Patch) -> Circuit fails Problem {
  var circuit = Circuit { graph: Graph.new(), screen: [0; 3], outputs: Map() }
  for name in wiring_order(patch) {
    output = circuit.add(patch.modules.get(name) else panic("the order has the patch's names"))
    circuit.outputs[name] = output
  }

  screen = circuit.outputs.get("screen") else fail :no_screen
  circuit.screen = circuit.as_lines(screen)
  circuit
}

// A module is as fast as its fastest channel.
pub fn Circuit.rate(self, name: Str) -> Rate? {
  [red, green, blue] = try @outputs.get(name)
  join(join(@graph.stage(red), @graph.stage(green)), @graph.stage(blue)).rate
}

// Returns the modules' names, with each after those that it reads in the same frame.
fn wiring_order(patch: Patch) -> List<Text> fails Problem {
  names = patch.modules.keys()
  var numbers = Map<Text, Size>(), needs = List<List<Size>>()
  for number, name in names { numbers[name] = number }
  for _, module in patch.modules {
    var sources = List<Size>()
    for input in module.live_inputs() {
      :wire(name) = input else continue
      sources.push(numbers.get(name) else fail :unknown_module(name))
    }

    needs.push(sources)
  }

  match order.sort(needs) {
    :ordered(sorted) => sorted.map(number => names[number])
    :looped(members) => fail :loop_without_delay(members.map(number => names[number]))
  }
}

fn Circuit.add(edit self, module: Module) -> Channels fails Problem {
  match module {
    :pass(input) => @read(input)
    :ramp(axis) => [@graph.ramp(axis); 3]
    :combine(operation, first, second) => {
      (a, b) = (@read(first), @read(second))
      each_channel(c => @graph.combine(operation, a[c], b[c]))
    }
    :mix(first, second, control) => {
      (a, b, amount) = (@read(first), @read(second), @read(control))
      each_channel(c => @graph.mix(a[c], b[c], amount[c]))
    }
    :rgb(red, green, blue) => [@read(red)[0], @read(green)[1], @read(blue)[2]]
    :channel(channel, input) => [@read(input)[Int(channel)]; 3]
  }
}

fn Circuit.read(edit self, input: Input) -> Channels fails Problem {
  match input {
    :level(level) => [@graph.level(level); 3]
    :color(color) => [@graph.level(color.red), @graph.level(color.green), @graph.level(color.blue)]
    :wire(name) => @outputs.get(name) else fail :unknown_module(name)
  }
}

// Returns the same color with a byte for every pixel of a line, however slowly it changes.
fn Circuit.as_lines(edit self, color: Channels) -> Channels {
  each_channel(c => @graph.row_for(:pixel, color[c]))
}

fn each_channel(signal: fn(Int) -> Id) -> Channels { [signal(0), signal(1), signal(2)] }
