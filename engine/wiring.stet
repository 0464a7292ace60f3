// Puts a patch's modules in an order in which they can be worked out, or refuses its wiring.

import ../patch { Module, Patch, Problem }
import ./order

// Whether one module needs another's output from the frame that's being drawn.
pub spec fn needs_now(patch: Patch, reader: Text, source: Text) -> Bool {
  patch.modules.get(reader) is some(module) and module.reads_now(:wire(source))
}

// Each needs the next, and the last needs the first.
pub spec fn is_loop(patch: Patch, names: [Text]) -> Bool {
  names.size > 0
    and needs_now(patch, names[names.size - 1], names[0])
    and every at in 1..names.size { needs_now(patch, names[at - 1], names[at]) }
}

// Every module is listed once, after all that it needs.
pub spec fn is_in_order(patch: Patch, names: [Text]) -> Bool {
  (every name: Text { names.has(name) == patch.modules.has(name) })
    and (every at in 0..names.size { not names[..at].has(names[at]) })
    and every at in 0..names.size {
      every source: Text {
        if needs_now(patch, names[at], source) { names[..at].has(source) }
      }
    }
}

// So a patch that has a loop is always refused.
pub proof fn a_loop_has_no_order(patch: Patch, names: [Text], members: [Text]) {
  require is_in_order(patch, names)
  claim not is_loop(patch, members)

  if is_loop(patch, members) {
    // No member can be the first to be listed, since the one that it needs would be earlier.
    prove every done in 0..names.size + 1 {
      every member in members { not names[..done].has(member) }
    }
  }
}

// Returns the modules' names, with each after those that it reads in the same frame.
pub fn sort(patch: Patch) -> List<Text> fails Problem {
  claim if succeeds { is_in_order(patch, result) }
  claim if fails :loop_without_delay(names) { is_loop(patch, names) }
  claim if fails :unknown_module(name) { is_missing(patch, name) }
  claim succeeds or fails :loop_without_delay(_) or fails :unknown_module(_)

  names = patch.modules.keys()
  needs = list_needs(patch, names)
  match order.sort(needs) {
    :ordered(sorted) => {
      in_order = sorted.map(number => names[number])
      proof names_keep_order(patch, names, needs, sorted, in_order)
      in_order
    }
    :looped(members) => {
      in_loop = members.map(number => names[number])

      fail :loop_without_delay(in_loop)
    }
  }
}

spec fn is_missing(patch: Patch, name: Text) -> Bool {
  not patch.modules.has(name) and any reader: Text { needs_now(patch, reader, name) }
}

// `needs` has every wire that's read in the same frame, by the modules' numbers, and nothing else.
spec fn has_the_wires(patch: Patch, names: [Text], needs: [List<Size>]) -> Bool {
  needs.size <= names.size and every reader in 0..needs.size {
    (every source in 0..names.size {
      needs[reader].has(source) == needs_now(patch, names[reader], names[source])
    })
      and every source: Text {
        if needs_now(patch, names[reader], source) { names.has(source) }
      }
  }
}

fn list_needs(patch: Patch, names: [Text]) -> List<List<Size>> fails Problem {
  proved require names == patch.modules.keys()
  claim if succeeds {
    result.size == names.size and has_the_wires(patch, names, result)
  }

  claim succeeds or (fails :unknown_module(name) and is_missing(patch, name))

  var numbers = Map<Text, Size>(), needs = List<List<Size>>()
  for number, name in names { numbers[name] = number }

  for number, name in names {
    invariant needs.size == number and has_the_wires(patch, names, needs)

    module = patch.modules.get(name) else panic("these are the patch's names")

    needs.push(sources_of(module, numbers, proof_only(names)))
  }

  needs
}

spec fn numbers_are_places(numbers: Map<Text, Size>, names: [Text]) -> Bool {
  (every at in 0..names.size { numbers.get(names[at]) == at }) and every name: Text {
    if numbers.get(name) is some(at) { at < names.size and names[at] == name }
  }
}

fn sources_of(module: Module, numbers: Map<Text, Size>, names: ProofOnly<List<Text>>) -> List<Size>
    fails Problem {
  proved require numbers_are_places(numbers, names)
  claim if succeeds {
    (every source in 0..names.size { result.has(source) == module.reads_now(:wire(names[source])) })
      and every source: Text {
        if module.reads_now(:wire(source)) { names.has(source) }
      }
  }

  claim succeeds
    or (fails :unknown_module(name) and module.reads_now(:wire(name)) and not names.has(name))

  var sources = List<Size>()
  inputs = module.live_inputs()
  for at, input in inputs {
    invariant every source in 0..names.size {
      sources.has(source) == inputs[..at].has(:wire(names[source]))
    }

    :wire(name) = input else continue
    sources.push(numbers.get(name) else fail :unknown_module(name))
  }

  sources
}

proof fn names_keep_order(
  patch: Patch,
  names: [Text],
  needs: [List<Size>],
  sorted: [Size],
  in_order: [Text],
) {
  require names == patch.modules.keys(),
    needs.size == names.size,
    has_the_wires(patch, names, needs)
  require order.is_in_order(needs, sorted),
    order.has_no_repeats(sorted),
    every n in 0..needs.size { sorted.has(n) }
  require in_order.size == sorted.size,
    every at in 0..sorted.size { in_order[at] == names[sorted[at]] }
  claim is_in_order(patch, in_order)

  prove every n in 0..names.size { in_order.has(names[n]) } by { prove sorted.has(n) }
  prove every at in 0..sorted.size {
    every n in 0..names.size {
      if needs_now(patch, in_order[at], names[n]) { in_order[..at].has(names[n]) }
    }
  } by {
    prove sorted[..at].has(n)
  }
}
