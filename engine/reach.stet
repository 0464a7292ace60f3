// Finds the modules that reach the screen. That goes by whole modules, and not by channels, since
// the next patch may show a channel that this one doesn't.

import ../patch { Input, Module, Patch }

// Whether one module is plugged into any of another's sockets or settings.
spec fn feeds(patch: Patch, source: Text, reader: Text) -> Bool {
  patch.modules.get(reader) is some(module)
    and (module.reads_now(:wire(source))
      or (module is :delay(delay) and delay.picture == :wire(source)))
}

// Follows the wires back from the screen.
pub fn find(patch: Patch) -> Set<Text> {
  claim result.has("screen")
  claim every reader: Text, source: Text {
    if result.has(reader) and feeds(patch, source, reader) { result.has(source) }
  }

  var found = Set<Text>(), waiting: List<Text> = ["screen"]
  while waiting.pop() is some(name) {
    invariant found.has("screen") or waiting.has("screen")
    invariant every reader: Text, source: Text {
      if found.has(reader) and feeds(patch, source, reader) {
        found.has(source) or waiting.has(source)
      }
    }

    if found.has(name) { continue }
    found.add(name)
    if patch.modules.get(name) is some(module) { waiting.append(sources_of(module)) }
  }

  found
}

fn sources_of(module: Module) -> List<Text> {
  var inputs = module.live_inputs()
  if module is :delay(delay) { inputs.push(delay.picture) }
  inputs.filter_map(input => if input is :wire(name) { name } else { none })
}
