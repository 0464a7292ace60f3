// What a delay shows, and at what rate. Feedback is in loops.tests, and swept lengths are in
// length.tests.

import vidsynth { Rate }
import ./playing { grays, synth_of }

expect grays(synth_of("a = delay 9 / b = delay a frames=2 / screen = blue b"), 5) == [0, 0, 0, 9, 9]

// This is the longest that the size limit allows.
expect grays(synth_of("screen = delay 9 frames={1 << 31}"), 2) == [0, 0]

test "a per-pixel delay has the same ages as a slow one" {
  ink = "x = ramp across / ink = add x 9 / "
  expect grays(synth_of("{ink}echo = delay screen frames=2 / screen = add echo ink"), 5)
    == [9, 9, 18, 18, 27]
  expect grays(synth_of("{ink}a = delay ink / screen = delay a frames=2"), 5) == [0, 0, 0, 9, 9]
  expect grays(synth_of("{ink}screen = delay ink frames={1 << 31}"), 2) == [0, 0]
}

test "a delay doesn't see another's picture beyond its own edge" {
  right = each(-1.0, -0.5, 0.5, 1.0)
  text = "a = delay #ff0000 right={right} / b = delay #00ff00 right={right} / screen = rgb b a 0"
  var synth = synth_of(text, 3, 2)
  for _ in 0..3 {
    expect synth.next_frame().rgba.chunks(4).all(pixel => pixel == [0, 0, 0, 255])
  }
}

test "each channel of a still delay has its input's rate, and any other delay is per pixel" {
  synth = synth_of("""
    k = knob 200
    y = ramp down
    lines = delay y
    zoomed = delay k zoom=0.5
    r = ramp radius
    c = rgb k r k
    d = delay c
    screen = red d
    """)

  expect synth.rate("lines") == :line and synth.rate("zoomed") == :pixel
  expect synth.rate("d") == :pixel and synth.rate("screen") == :frame
}

test "a delay is still by the ends of its settings, as they're kept, and not by what it shows" {
  (lens, rate) = each(
    ("zoom=1.000001", Rate.frame),
    ("right=k:0..0", Rate.frame),
    ("turn=360", Rate.pixel),
    ("zoom=k:1..2", Rate.pixel),
  )

  synth = synth_of("k = knob 0 / screen = delay 9 {lens}")
  expect synth.rate("screen") == rate and grays(synth, 2) == [0, 9]
}

test "a delayed knob can sweep a setting" {
  text = "k = knob 200 / late = delay k frames=2 / screen = saw speed=late:0..0.25"
  expect synth_of(text).rate("late") == :frame
  expect grays(synth_of(text), 8) == [0, 0, 0, 50, 100, 150, 200, 250]
}

test "a delay that can't be played is refused" {
  expect synth_of("screen = delay missing") fails :unknown_module("missing")
  expect synth_of("unused = delay missing / screen = 0") fails :unknown_module("missing")
  expect synth_of("screen = delay 0 turn=screen:0..1") fails :loop_without_delay(["screen"])
  expect synth_of(
    "screen = delay 0 zoom={each("0", "-1", "257", "0:1..0")}"
  ) fails :setting_out_of_range("screen", _, _)
}
