import ../notation
import ../patch { Color, Delay, Input, Module }
import ../tests/random_patch { random_patch }
import ../tests/slow_patch { slow_patch }

fn circuit_of(modules: List<(Text, Module)>) -> Circuit {
  Circuit.new(Patch { modules: Map.of_pairs(modules) })
}

test "a signal is as slow as its inputs allow" {
  circuit = circuit_of([
    ("screen", :combine(:add, :wire("shade"), :wire("x"))),
    ("x", :ramp(:across)),
    ("y", :ramp(:down)),
    ("gray", :mix(:level(0), :level(200), :level(100))),
    ("shade", :combine(:multiply, :wire("y"), :wire("gray"))),
    ("parts", :rgb(:wire("x"), :wire("y"), :wire("gray"))),
    ("part", :channel(:green, :wire("parts"))),
  ])

  expect circuit.rate("gray") == :frame
  expect circuit.rate("y") == :line and circuit.rate("shade") == :line
  expect circuit.rate("x") == :pixel and circuit.rate("screen") == :pixel
  expect circuit.rate("parts") == :pixel and circuit.rate("part") == :line
  expect circuit.rate("missing") is none
}

test "bad wiring is refused" {
  expect circuit_of([]) fails :no_screen
  expect circuit_of([("screen", :pass(:wire("x")))]) fails :unknown_module("x")
  expect circuit_of([("screen", :pass(:wire("screen")))]) fails :loop_without_delay(["screen"])
}

test "a signal is recorded once, and only if a delay of it reaches the screen" {
  circuit = circuit_of([
    ("x", :ramp(:across)),
    ("screen", :mix(:wire("near"), :wire("far"), :wire("x"))),
    ("near", :delay(Delay { picture: :wire("screen") })),
    ("far", :delay(Delay { picture: :wire("screen"), frames: :fixed(9) })),
    ("unused", :delay(Delay { picture: :wire("near") })),
  ])

  expect circuit.plan.taps.size == 2
    and circuit.plan.tracks.map(track => track.color) == [circuit.screen]
}

test "a gray is recorded in one plane, even around a loop" {
  (ink, planes) = each((Input.level(9), 1), (Input.color(Color { red: 9, green: 9, blue: 8 }), 3))
  circuit = circuit_of([
    ("x", :ramp(:across)),
    ("screen", :mix(:wire("echo"), ink, :wire("x"))),
    ("echo", :delay(Delay { picture: :wire("screen") })),
  ])

  expect circuit.plan.tracks.map(track => Int(track.planes)) == [planes]
}

test "only a delay's per-pixel channels are recorded as pictures, unless a moving one needs more" {
  (screen, planes, slow_lengths) = each(
    ("delay k frames=9", List<Int>(), List<Int>.filled(1, 9)),
    ("add near far", [], [9, 9]),
    ("d", [1], [5, 5]),
    ("red d", [1], [5, 5]),
    ("add d zoomed", [3], [5, 5]),
  )

  circuit = Circuit.new(notation.parse("""
    k = knob 9
    y = ramp down
    r = ramp radius
    slow = rgb k y k
    near = delay slow frames=2
    far = delay slow frames=9
    c = rgb k r y
    d = delay c frames=5
    zoomed = delay c zoom=2
    screen = {screen}
    """))

  expect circuit.plan.tracks.map(track => Int(track.planes)) == planes
  expect circuit.plan.slow_tracks.values().map(length => Int(length)) == slow_lengths
}

test "the levels that a patch keeps never outnumber the bytes that the limit counts" (seed: u64) {
  text = each(slow_patch(seed, 99), random_patch(seed, 99))
  circuit = Circuit.new(notation.parse(text)) catch :setting_too_fast(_) { return }
  var levels = circuit.plan.tracks.sum(track => track.planes * track.length * 16 * 9)
  for id, length in circuit.plan.slow_tracks {
    levels += length * (if circuit.graph.stage(id) is :line { 9 } else { 1 })
  }

  expect not budget.fits(circuit.longest_delays, 16, 9, levels - 1)
}
