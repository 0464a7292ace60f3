import ./tests/playing { after, grays, next_grays, patch_of, synth_of }

test "a frame has four bytes for each pixel" {
  var synth = synth_of("x = ramp across\ny = ramp down\nscreen = rgb x y 9", 2, 2)
  frame = synth.next_frame()
  expect frame.rgba == [0, 0, 9, 255, 128, 0, 9, 255, 0, 128, 9, 255, 128, 128, 9, 255]
  expect frame.pixel(1, 0) == Color { red: 128, green: 0, blue: 9 }
}

expect grays(synth_of("screen = ramp across", 4, 1)) == [0, 64, 128, 192]
expect grays(synth_of("screen = ramp down", 1, 4)) == [0, 64, 128, 192]
expect grays(synth_of("screen = ramp radius", 3, 3)) == [170, 120, 170, 120, 0, 120, 170, 120, 170]
expect grays(synth_of("screen = ramp angle", 3, 3)) == [160, 192, 224, 128, 0, 0, 96, 64, 32]

expect grays(synth_of("x = ramp across\nscreen = add x x", 4, 1)) == [0, 128, 255, 255]
expect grays(synth_of("x = ramp across\nscreen = subtract 100 x", 4, 1)) == [100, 36, 0, 0]
expect grays(synth_of("x = ramp across\nscreen = compare x 128", 4, 1)) == [0, 0, 0, 255]

expect grays(synth_of("screen = saw across=2", 4, 1)) == [0, 128, 0, 128]
expect grays(synth_of("screen = saw down=-1", 1, 4)) == [0, 192, 128, 64]
expect grays(synth_of("screen = square across=1", 4, 1)) == [255, 255, 0, 0]
expect grays(synth_of("screen = triangle across=1", 4, 1)) == [0, 128, 255, 127]
expect grays(synth_of("screen = sine across=1", 8, 1)) == [0, 38, 129, 219, 255, 217, 126, 36]
expect grays(synth_of("x = ramp across\nscreen = saw across=1 phase=x", 4, 1)) == [0, 128, 0, 128]
expect grays(synth_of("screen = saw arms=1", 3, 3)) == grays(synth_of("screen = ramp angle", 3, 3))

expect grays(synth_of("screen = saw rings=1", 3, 3))
  == grays(synth_of("screen = ramp radius", 3, 3))

expect grays(synth_of("screen = saw speed=0.25"), 5) == [0, 64, 128, 192, 0]

test "a wave is still on the beat after ten minutes" {
  expect grays(synth_of("screen = saw speed=0.0333333333"), 36_001)[35_999..] == [247, 0]
}

test "a slow wave keeps its own time" {
  levels = grays(synth_of("screen = saw speed=0.0001"), 10_001)
  expect levels[5_000] == 128 and levels[9_999] == 255 and levels[10_000] == 0
  expect grays(synth_of("screen = saw speed=0.000005"), 50_001)[50_000] == 64
}

// Returns how far a wave has run by this frame, in 65,536ths of a cycle. Each of the screen's dots
// is a 65,536th ahead of the last, so the fraction shows in where the level steps up.
fn travel_by(frame: Size, speed: Str) -> Int {
  levels = grays(after(frame, synth_of("screen = saw across=0.00390625 speed={speed}", 256, 1)))
  256 * Int(levels[0]) + levels.count(level => level != levels[0])
}

type Billionths = Int where -3_000_000_000 <= it <= 3_000_000_000

test "a wave stays within a 65,536th of a cycle of the speed that was written" (
  first: Billionths,
  second: Billionths,
  control: u8,
) {
  (low, high) = (F64(first) / 1.0e9, F64(second) / 1.0e9)
  (setting, speed) =
    each(("{low}", low), ("{control}:{low}..{high}", low + (high - low) * F64(control) / 255.0))
  error = F64(travel_by(200, setting)) / 65_536.0 - 200.0 * speed
  expect (error - error.round()).abs() < 1.0 / 65_536.0
}

test "a frame uses the nearest 65,536th of a wave's travel, and a half goes up" {
  half = 1.0 / 131_072.0
  expect [1, 2, 3].map(frame => travel_by(frame, "{half}")) == [1, 1, 2]
  expect [1, 2, 3].map(frame => travel_by(frame, "{-half}")) == [0, 65_535, 65_535]

  // These speeds are nearest to the 2^32nd below a half, and to the half itself.
  step = half / 32_768.0
  expect travel_by(1, "{half - 0.6 * step}") == 0 and travel_by(1, "{half - 0.4 * step}") == 1

  // A sweep between those two rounds toward its first end.
  expect travel_by(1, "254:{half - step}..{half}") == 0
  expect travel_by(1, "254:{half}..{half - step}") == 1
}

test "a change of speed doesn't make a wave jump" {
  text = "gate = square speed=0.25\nscreen = saw speed=gate:0..0.125"
  expect grays(synth_of(text), 7) == [0, 32, 64, 64, 64, 96, 128]
}

test "an oscillator's rate follows its axes and its phase" {
  synth = synth_of("""
    pulse = sine speed=0.1
    bars = sine down=pulse:1..2 phase=pulse
    stripes = sine across=3
    screen = sine phase=stripes
    """)

  expect synth.rate("pulse") == :frame and synth.rate("bars") == :line
  expect synth.rate("stripes") == :pixel and synth.rate("screen") == :pixel
}

test "a setting that can't be followed is refused" {
  expect synth_of("y = ramp down\nscreen = saw across=y:1..2") fails :setting_too_fast("screen")
  expect synth_of("screen = saw speed=screen:1..2") fails :loop_without_delay(["screen"])

  across = Setting.swept(:level(0), 1.0, each(32_768.0, -1.0e300, F64.infinity(), 0.0 / 0.0))
  modules = Map<Text, Module>.of_pairs([("screen", :oscillator(Oscillator { wave: :saw, across }))])
  expect Synth.new(Patch { modules }, 1, 1) fails :setting_out_of_range("screen", _, _)
}

fn knob_over_time(moves: [Str], frames: Size) -> List<u8> {
  grays(synth_of("k = knob 100\nscreen = k\n{moves.join("\n")}"), frames)
}

expect knob_over_time(["at 0 turn k to 7"], 2) == [7, 7]
expect knob_over_time(["at 2 turn k to 7"], 4) == [100, 100, 7, 7]
expect knob_over_time(["at 1 turn k to 0 over 3"], 6) == [100, 100, 67, 34, 0, 0]

expect knob_over_time(["at 0 turn k to 0 over 4294967295", "at 4294967295 turn k to 1"], 2)
  == [100, 100]

test "a later move takes over from where the knob is, wherever it's listed" {
  moves: List<Str> = ["at 2 turn k to 0 over 2", "at 0 turn k to 200 over 10"]
  expect knob_over_time(moves, 6) == [100, 110, 120, 60, 0, 0]
}

test "moves on the same frame happen in the order that they're listed" {
  expect knob_over_time(["at 1 turn k to 0", "at 1 turn k to 20 over 2"], 4) == [100, 0, 10, 20]
}

test "a knob can be turned by hand, and the patch's later moves still happen" {
  var synth = synth_of("screen = knob 0\nat 0 turn screen to 99 over 9\nat 3 turn screen to 5")
  synth.turn("screen", 200, over: 2)
  expect next_grays(edit synth, 3) == [0, 100, 200]
  expect synth.knob("screen") == 5 and next_grays(edit synth) == [5]
  expect synth.rate("screen") == :frame
}

// Returns the levels of a knob that starts at 100, and is turned over 30 before every frame.
fn slider_over_time(frames: Size, target: fn(Int) -> u8) -> List<u8> {
  var synth = synth_of("k = knob 100\nscreen = k")
  List.filled_by(frames, frame => {
    synth.turn("k", target(frame), over: 30)
    next_grays(edit synth)[0]
  })
}

test "a knob that's sent to the same place on every frame arrives on time" {
  levels = slider_over_time(60, _ => 120)
  expect levels[15] == 110 and levels[29] == 119 and levels[30..].all(level => level == 120)
  expect slider_over_time(31, _ => 200)[30] == 200
}

test "a knob follows a slider that jitters" {
  levels = slider_over_time(91, frame => if frame % 2 == 0 { 121 } else { 119 })
  expect levels[10] == 105 and levels[30] == 112 and levels[90] == 119
}

test "a move takes over with its fraction, and only a whole level that's reached is shown" {
  first = "at 0 turn k to 101 over 4"
  expect knob_over_time([first, "at 3 turn k to 102 over 5"], 10)
    == [100, 100, 100, 100, 101, 101, 101, 101, 102, 102]
  expect knob_over_time([first, "at 3 turn k to 98 over 11"], 16)
    == List.filled(10, u8(100)) + [99, 99, 99, 99, 98, 98]
}

// A turn by hand, which is made again on some of the frames that follow.
type Drag { to: u8, over: Over, repeats: List<Bool> }
type Over = u32 where it <= 12

test "however often a knob is turned, it only nears where it was last sent, and arrives on time" (
  start: u8,
  drags: List<Drag>,
) {
  var synth = synth_of("screen = knob {start}"), level = start
  for Drag { to, over, repeats } in drags {
    synth.turn("screen", to, over)
    for frame, is_repeated in repeats {
      if is_repeated { synth.turn("screen", to, over) }

      next = synth.knob("screen")
      expect min(level, to) <= next <= max(level, to) and next_grays(edit synth) == [next]
      expect frame < over or next == to
      level = next
    }

    level = synth.knob("screen")
  }
}

test "moves that don't overlap go by whole levels, rounded toward where each began" (
  start: u8,
  trips: List<(u8, Over)>,
) {
  var synth = synth_of("screen = knob {start}"), from = Int(start)
  for (to, over) in trips {
    synth.turn("screen", to, over)
    for frame in 0..Int(over) {
      expect next_grays(edit synth)[0] == from + (to - from) * frame / over
    }

    from = to
  }
}

test "only a knob can be turned" {
  expect synth_of("screen = 0\nat 0 turn screen to 1") fails :unknown_knob("screen")

  var synth = synth_of("screen = 0")
  expect synth.turn("missing", 1) fails :unknown_knob("missing")
}

test "a key is white only where every channel is close enough" {
  colors = "x = ramp across\ncolors = rgb x 10 20\n"
  expect grays(synth_of("{colors}screen = key colors #400a14 0", 4, 1)) == [0, 255, 0, 0]
  expect grays(synth_of("{colors}screen = key colors #400a14 63", 4, 1)) == [0, 255, 0, 0]
  expect grays(synth_of("{colors}screen = key colors #400a14 64", 4, 1)) == [255, 255, 255, 0]
  expect grays(synth_of("{colors}screen = key colors #400aff 64", 4, 1)) == [0, 0, 0, 0]
  expect grays(synth_of("{colors}screen = key colors #400aff #0000ff", 4, 1)) == [0, 255, 0, 0]
}

test "drawing into a buffer leaves nothing of what it held" {
  (width, height) = each((1, 1), (8, 8), (13, 11), (131, 17))
  text = each(
    "screen = 0",
    "screen = delay 9 frames=2 right=0.5",
    "y = ramp down\ntop = compare 99 y\nink = sine rings=3 arms=2\nscreen = multiply ink top",
  )

  var fresh = synth_of(text, width, height), reused = synth_of(text, width, height)
  var rgba = List.filled(4 * width * height, u8(0))
  for stale in [u8(0xff), 0x55, 0xaa] {
    rgba.fill(stale)
    reused.draw_next_frame(edit rgba)
    expect rgba == fresh.next_frame().rgba
  }
}
