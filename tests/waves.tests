// A wave's shape, speed and settings. Exactly where its stripes fall is in stripes.tests.

import vidsynth { Module, Oscillator, Patch, Setting, Synth }
import ./playing { after, grays, synth_of }

expect grays(synth_of("screen = saw across=2", 4, 1)) == [0, 128, 0, 128]
expect grays(synth_of("screen = saw down=-1", 1, 4)) == [0, 192, 128, 64]
expect grays(synth_of("screen = square across=1", 4, 1)) == [255, 255, 0, 0]
expect grays(synth_of("screen = triangle across=1", 4, 1)) == [0, 128, 255, 127]
expect grays(synth_of("screen = sine across=1", 8, 1)) == [0, 38, 129, 219, 255, 217, 126, 36]
expect grays(synth_of("x = ramp across / screen = saw across=1 phase=x", 4, 1)) == [0, 128, 0, 128]
expect grays(synth_of("screen = saw arms=1", 3, 3)) == grays(synth_of("screen = ramp angle", 3, 3))

expect grays(synth_of("screen = saw rings=1", 3, 3))
  == grays(synth_of("screen = ramp radius", 3, 3))

expect grays(synth_of("screen = saw speed=0.25"), 5) == [0, 64, 128, 192, 0]

test "a wave is still on the beat after ten minutes" {
  expect grays(synth_of("screen = saw speed=0.0333333333"), 36_001)[35_999..] == [247, 0]
}

test "a slow wave keeps its own time" {
  levels = grays(synth_of("screen = saw speed=0.0001"), 10_001)
  expect levels[5_000] == 128 and levels[9_999] == 255 and levels[10_000] == 0
  expect grays(synth_of("screen = saw speed=0.000005"), 50_001)[50_000] == 64
}

// Returns how far a wave has run by this frame, in 65,536ths of a cycle. Each of the screen's dots
// is a 65,536th ahead of the last, so the fraction shows in where the level steps up.
fn travel_by(frame: Size, speed: Str) -> Int {
  levels = grays(after(frame, synth_of("screen = saw across=0.00390625 speed={speed}", 256, 1)))
  256 * Int(levels[0]) + levels.count(level => level != levels[0])
}

type Billionths = Int where -3_000_000_000 <= it <= 3_000_000_000

test "a wave stays within a 65,536th of a cycle of the speed that was written" (
  first: Billionths,
  second: Billionths,
  control: u8,
) {
  (low, high) = (F64(first) / 1.0e9, F64(second) / 1.0e9)
  (setting, speed) =
    each(("{low}", low), ("{control}:{low}..{high}", low + (high - low) * F64(control) / 255.0))
  error = F64(travel_by(200, setting)) / 65_536.0 - 200.0 * speed
  expect (error - error.round()).abs() < 1.0 / 65_536.0
}

test "a frame uses the nearest 65,536th of a wave's travel, and a half goes up" {
  half = 1.0 / 131_072.0
  expect [1, 2, 3].map(frame => travel_by(frame, "{half}")) == [1, 1, 2]
  expect [1, 2, 3].map(frame => travel_by(frame, "{-half}")) == [0, 65_535, 65_535]

  // These speeds are nearest to the 2^32nd below a half, and to the half itself.
  step = half / 32_768.0
  expect travel_by(1, "{half - 0.6 * step}") == 0 and travel_by(1, "{half - 0.4 * step}") == 1

  // A sweep between those two rounds toward its first end.
  expect travel_by(1, "254:{half - step}..{half}") == 0
  expect travel_by(1, "254:{half}..{half - step}") == 1
}

test "a change of speed doesn't make a wave jump" {
  text = "gate = square speed=0.25 / screen = saw speed=gate:0..0.125"
  expect grays(synth_of(text), 7) == [0, 32, 64, 64, 64, 96, 128]
}

test "an oscillator's rate follows its axes and its phase" {
  synth = synth_of("""
    pulse = sine speed=0.1
    bars = sine down=pulse:1..2 phase=pulse
    stripes = sine across=3
    screen = sine phase=stripes
    """)

  expect synth.rate("pulse") == :frame and synth.rate("bars") == :line
  expect synth.rate("stripes") == :pixel and synth.rate("screen") == :pixel
}

test "a setting that can't be followed is refused" {
  expect synth_of("y = ramp down / screen = saw across=y:1..2") fails :setting_too_fast("screen")
  expect synth_of("screen = saw speed=screen:1..2") fails :loop_without_delay(["screen"])

  across = Setting.swept(:level(0), 1.0, each(32_768.0, -1.0e300, F64.infinity(), 0.0 / 0.0))
  modules = Map<Text, Module>.of_pairs([("screen", :oscillator(Oscillator { wave: :saw, across }))])
  expect Synth.new(Patch { modules }, 1, 1) fails :setting_out_of_range("screen", _, _)
}
