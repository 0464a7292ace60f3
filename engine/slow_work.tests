import ../notation
import ./circuit { Circuit }

// It has a chain that's looked up, and a signal in each slow stage.
const text = """
  gain = knob 9
  x = ramp across
  y = ramp down
  r = ramp radius
  wave = sine phase=r
  chain = mix wave r gain
  lines = add y gain
  screen = rgb chain lines x
  """

fn passes(change: fn(Circuit, edit Schedule)) -> Bool {
  circuit = Circuit.new(notation.parse(text))
  var schedule = Schedule.new(circuit)
  change(circuit, edit schedule)
  SlowWork.check(circuit.graph, schedule) is not none
}

expect passes((_, edit schedule) => schedule.phases.clear())

test "work that comes before its inputs is refused" {
  expect not passes((_, edit schedule) => schedule.each_frame.reverse())
}

test "a slow delay that comes before the control of its length is refused" {
  circuit = Circuit.new(notation.parse("lag = knob 9\nscreen = delay 9 frames=lag:1..4"))
  var schedule = Schedule.new(circuit)
  expect SlowWork.check(circuit.graph, schedule) is not none

  control = circuit.plan.slow_taps[circuit.screen[0]].lag.control
  schedule.each_frame = schedule.each_frame.filter(id => id != control) + [control]
  expect SlowWork.check(circuit.graph, schedule) is none
}

test "a table with no source is refused" {
  expect not passes((_, edit schedule) => schedule.curve_sources.clear())
}

test "a table that depends on two signals is refused" {
  expect not passes((circuit, edit schedule) => {
    wave = circuit.graph.signals[circuit.screen[0]].node.inputs()[0]
    schedule.each_frame.retain(id => id != wave)
    schedule.curve_sources.push(wave)
  })
}

test "a source whose row is written over is refused" {
  expect not passes((circuit, edit schedule) => schedule.curve_sources.push(circuit.screen[2]))
}
