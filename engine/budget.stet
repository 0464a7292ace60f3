// Counts a patch's delays against its size limit.

import ../patch { Age, Rate }
import ./delays { WholeDelay }
import ./graph { Channels, Graph }
import ./grid { Side }

// The frames of each delayed color's longest delay at each rate. A color's still delays all have
// its own rate, so it has at most one slow entry, and one per-pixel one.
pub type LongestDelays = Map<(Channels, Rate), Age>

// A delay is as fast as its fastest channel.
pub fn longest_delays(graph: Graph, delays: Map<Text, WholeDelay>) -> LongestDelays {
  var longest: LongestDelays = Map()
  for _, delay in delays {
    key = (delay.picture, graph.fastest_rate(delay.output))
    longest[key] = max(delay.lag.length(), longest.get(key) else 1)
  }

  longest
}

pub spec fn total_bytes(delays: LongestDelays, width: Side, height: Side) -> Int {
  delays.entry_list().sum(delay => bytes(delay.key.1, delay.value, width, height))
}

spec fn bytes(rate: Rate, frames: Age, width: Side, height: Side) -> Int {
  4 * frames * (if rate is :pixel { width } else { 1 }) * (if rate is :frame { 1 } else { height })
}

pub fn fits(delays: LongestDelays, width: Side, height: Side, limit: Int) -> Bool {
  claim result == (total_bytes(delays, width, height) <= limit)
  claim never panics

  // A delay's bytes may not fit in an Int, so its frames are compared with the room that's left.
  var room = limit
  if room < 0 { return false }

  entries = delays.entry_list()
  for n, delay in entries {
    invariant room >= 0
      and room == limit - entries[..n].sum(done => bytes(done.key.1, done.value, width, height))

    size = frame_bytes(delay.key.1, width, height)
    if delay.value > room / size { return false }
    room -= delay.value * size
  }

  true
}

table frame_bytes(rate: Rate, width: Side, height: Side) -> Int {
  :frame | _ | _ => 4
  :line  | _ | _ => 4 * height
  :pixel | _ | _ => 4 * width * height
}
