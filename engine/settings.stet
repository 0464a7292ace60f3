// Checks a module's settings, and turns each into whole numbers and the signal that sweeps them.

import ../patch { Input, Length, Problem, Setting }
import ./camera
import ./colors { Outputs }
import ./graph { Dial, Graph, Id, Lag }

// The values that a setting may have, and how many parts of a whole it's kept in.
pub type Range { low: F64, high: F64, parts: F64 = 65_536.0 }

// A setting is kept as a number with 16 bits on each side of the point.
const any_setting = Range { low: -32_767.0, high: 32_767.0 }

// A speed's error would add up from frame to frame, so it has 32 bits after the point.
pub const speeds = Range { ..any_setting, parts: 4_294_967_296.0 }

pub const zooms = Range { low: camera.min_zoom, high: camera.max_zoom }

// The module that a refusal names, and the outputs that its sweeps can follow.
pub data Settings { module: Str, outputs: read Outputs }

pub fn Settings.dial(self, edit graph: Graph, setting: Setting, range: Range = any_setting) -> Dial
    fails Problem {
  claim if succeeds { graph.is_per_frame(result.control) }
  claim (old graph.signals).is_prefix_of(graph.signals)
  claim never fails :loop_without_delay(_)

  (input, low, high) = match setting {
    :fixed(value) => (Input.level(0), value, value)
    :swept(input, low, high) => (input, low, high)
  }

  control = @control(edit graph, input)
  Dial { control, low: @fixed_point(low, range), high: @fixed_point(high, range) }
}

pub fn Settings.lag(self, edit graph: Graph, length: Length) -> Lag fails Problem {
  claim if succeeds { graph.is_per_frame(result.control) }
  claim (old graph.signals).is_prefix_of(graph.signals)
  claim never fails :loop_without_delay(_)

  match length {
    :fixed(age) => Lag { control: graph.level(0), low: age, high: age }
    :swept(input, low, high) => Lag { control: @control(edit graph, input), low, high }
  }
}

// Returns the signal that a sweep follows.
fn Settings.control(self, edit graph: Graph, input: Input) -> Id fails Problem {
  claim if succeeds { graph.is_per_frame(result) }
  claim (old graph.signals).is_prefix_of(graph.signals)
  claim never fails :loop_without_delay(_)

  levels = colors.read(edit graph, @outputs, input)
  control = colors.brightest(edit graph, levels)
  if graph.stage(control) is not :frame { fail :setting_too_fast(@module) }
  control
}

fn Settings.fixed_point(self, value: F64, range: Range) -> Int fails Problem {
  if not range.low <= value <= range.high {
    fail :setting_out_of_range(@module, range.low, range.high)
  }

  (value * range.parts).round().to_int() else panic("every range fits")
}
