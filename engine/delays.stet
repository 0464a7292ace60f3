// A delay, once its module has been turned into signals.

import ./dots { is_gray }
import ./graph { Channels, Dial, Graph, Id, Lag }

// How a delay zooms, turns and moves its picture.
pub data Lens { zoom: Dial, turn: Dial, right: Dial, down: Dial }

// Whether it always shows its picture exactly where that was.
pub fn Lens.is_still(self) -> Bool {
  @zoom.low == 65_536 and @zoom.high == 65_536 and [@turn, @right, @down].all(dial => dial.is_off())
}

pub fn Lens.controls(self) -> List<Id> { [@zoom, @turn, @right, @down].map(dial => dial.control) }

// A delay with the color that's plugged into it. Its output is three signals, or one for a gray.
pub data WholeDelay { picture: Channels, output: List<Id>, lag: Lag, lens: Lens }

pub spec fn WholeDelay.has_enough_planes(self, graph: Graph) -> Bool {
  @output.size == 3 or is_gray(graph.signals, @picture)
}
