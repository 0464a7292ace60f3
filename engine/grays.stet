// Finds the modules whose three channels may differ. A delay of any other keeps just one of them.

import ../patch { Input, Module, Patch }

// Color spreads from where it's made along the wires, and that includes around a feedback loop.
pub fn find_colored(patch: Patch) -> Set<Text> {
  var readers = Map<Text, List<Text>>(), waiting = List<Text>()
  for name, module in patch.modules {
    inputs = tinting_inputs(module)
    if module is :rgb(_, _, _) or inputs.any(is_color) { waiting.push(name) }
    for input in inputs {
      if input is :wire(source) { readers.get_or_insert(source, []).push(name) }
    }
  }

  var colored = Set<Text>()
  while waiting.pop() is some(name) {
    colored.add(name)
    waiting.append(readers.swap_remove(name) else [])
  }

  colored
}

fn is_color(input: Input) -> Bool {
  input is :color(color) and not (color.red == color.green and color.green == color.blue)
}

// Returns the inputs whose color can reach the module's output.
fn tinting_inputs(module: Module) -> List<Input> {
  match module {
    :knob(_) | :ramp(_) | :key(_, _, _) | :channel(_, _) => []
    :oscillator(oscillator) => [oscillator.phase]
    :delay(delay) => [delay.picture]
    :pass(a) => [a]
    :combine(_, a, b) => [a, b]
    :mix(a, b, c) | :rgb(a, b, c) => [a, b, c]
  }
}
