// Finds the modules whose three channels may differ. A delay of any other keeps just one of them.

import ../patch { Input, Module, Patch }

pub spec fn is_gray(colored: Set<Text>, input: Input) -> Bool {
  match input {
    :level(_) => true
    :color(color) => color.red == color.green and color.green == color.blue
    :wire(name) => not colored.has(name)
  }
}

// Whether a module has to be gray, if all that aren't in `colored` are.
pub spec fn stays_gray(colored: Set<Text>, module: Module) -> Bool {
  match module {
    :knob(_) | :ramp(_) | :key(_, _, _) | :channel(_, _) => true
    :oscillator(oscillator) => is_gray(colored, oscillator.phase)
    :delay(delay) => is_gray(colored, delay.picture)
    :pass(a) => is_gray(colored, a)
    :combine(_, a, b) => is_gray(colored, a) and is_gray(colored, b)
    :mix(a, b, c) => is_gray(colored, a) and is_gray(colored, b) and is_gray(colored, c)
    :rgb(_, _, _) => false
  }
}

// Color spreads from where it's made along the wires, and that includes around a feedback loop.
// It also comes from the delays in `holding`, which have kept colors from an earlier patch.
pub fn find_colored(patch: Patch, holding: [Text] = []) -> Set<Text> {
  claim every name, module in patch.modules { result.has(name) or stays_gray(result, module) }
  claim every name in holding { result.has(name) }

  var readers = Map<Text, List<Text>>(), waiting = copy holding
  for name, module in patch.modules {
    invariant every done, each in patch.modules {
      _rest.has(done)
        or ((waiting.has(done) or not makes_color(each)) and is_listed(readers, done, each))
    }

    if makes_color(module) { waiting.push(name) }
    list_reader(edit readers, name, module)
  }

  var colored = Set<Text>()
  spec all_readers = readers
  while waiting.pop() is some(name) {
    invariant every source: Text {
      if colored.has(source) {
        every reader in readers_of(all_readers, source) {
          colored.has(reader) or waiting.has(reader)
        }
      } else {
        readers_of(readers, source) == readers_of(all_readers, source)
      }
    }

    invariant every each, module in patch.modules {
      colored.has(each) or waiting.has(each) or not makes_color(module)
    }

    invariant every each in holding { colored.has(each) or waiting.has(each) }

    colored.add(name)
    waiting.append(readers.swap_remove(name) else [])
  }

  colored
}

spec fn readers_of(readers: Map<Text, List<Text>>, source: Text) -> [Text] {
  readers.get(source) else []
}

spec fn is_listed(readers: Map<Text, List<Text>>, name: Text, module: Module) -> Bool {
  every source: Text {
    if tinting_inputs(module).has(:wire(source)) { readers_of(readers, source).has(name) }
  }
}

fn list_reader(edit readers: Map<Text, List<Text>>, name: Text, module: Module) {
  claim is_listed(readers, name, module)
  claim every source: Text, other: Text {
    if readers_of(old readers, source).has(other) { readers_of(readers, source).has(other) }
  }

  inputs = tinting_inputs(module)
  for at, input in inputs {
    invariant every source: Text {
      if inputs[..at].has(:wire(source)) { readers_of(readers, source).has(name) }
    }

    invariant every source: Text, other: Text {
      if readers_of(old readers, source).has(other) { readers_of(readers, source).has(other) }
    }

    if input is :wire(source) { readers.get_or_insert(source, []).push(name) }
  }
}

fn makes_color(module: Module) -> Bool {
  module is :rgb(_, _, _) or tinting_inputs(module).any(is_color)
}

fn is_color(input: Input) -> Bool {
  input is :color(color) and not (color.red == color.green and color.green == color.blue)
}

// Returns the inputs whose color can reach the module's output.
fn tinting_inputs(module: Module) -> List<Input> {
  match module {
    :knob(_) | :ramp(_) | :key(_, _, _) | :channel(_, _) => []
    :oscillator(oscillator) => [oscillator.phase]
    :delay(delay) => [delay.picture]
    :pass(a) => [a]
    :combine(_, a, b) => [a, b]
    :mix(a, b, c) | :rgb(a, b, c) => [a, b, c]
  }
}
