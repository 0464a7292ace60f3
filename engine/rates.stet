// Finds how often each still delay changes. It follows its picture, which may come from a later
// module, or from the delay itself.

import ../patch { Channel, Rate }
import ./graph { Channels, Id, Signal }

// The rate of each channel of each delay, by the delay's number.
pub type DelayRates = Map<(Size, Channel), Rate>

// `draft` takes every still delay to be per frame. Speed spreads from where it's made along the
// wires, so a loop is left as slow as its other inputs allow.
pub fn of_delays(draft: [Signal], pictures: [Channels]) -> DelayRates {
  var readers = List<List<Id>>.filled(draft.size, [])
  for id, signal in draft {
    sources: List<Id> = match signal.node {
      :delayed(delayed) => [pictures[delayed.delay_number][Int(delayed.channel)]]
      :phase(_) => []  // A control that's too fast is refused, and doesn't speed up its wave.
      else => signal.node.inputs()
    }

    for source in sources { readers[source].push(id) }
  }

  var rates = draft.map(signal => signal.stage.rate), waiting = List.filled_by(draft.size, id => id)
  while waiting.pop() is some(id) {
    for reader in readers[id] {
      if Int(rates[reader]) >= Int(rates[id]) { continue }

      rates[reader] = rates[id]
      waiting.push(reader)
    }
  }

  var found: DelayRates = Map()
  for id, signal in draft {
    if signal.node is :delayed(delayed) {
      found[(delayed.delay_number, delayed.channel)] = rates[id]
    }
  }

  found
}
