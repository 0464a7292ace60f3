// Waves along the screen's columns and lines. The answers here don't come from plain.stet.

import vidsynth { Side }
import ./playing { after, grays, synth_of }

// Returns a picture that's white where this number is even, and black elsewhere.
fn white_where_even(width: Side, height: Side, number: fn(Int, Int) -> Int) -> List<u8> {
  List.filled_by(width * height, at => u8(255 * (1 - number(at % width, at / width) % 2)))
}

test "the finest stripes are each one pixel wide" {
  expect grays(synth_of("screen = square across=640", 1280, 720))
    == white_where_even(1280, 720, (x, _) => x)
}

test "the finest scan lines have no bands across them" {
  expect grays(synth_of("screen = square down=540", 1920, 1080))
    == white_where_even(1920, 1080, (_, y) => y)
}

test "the finest stripes and scan lines together make a checkerboard" {
  expect grays(synth_of("screen = square across=960 down=540", 1920, 1080))
    == white_where_even(1920, 1080, (x, y) => x + y)
}

test "bars that fit the screen are all as wide, apart from those that its edges cut" {
  (text, frame, first_bar) = each(
    ("screen = square across=10", 0, 4),
    ("k = knob 255 / screen = square across=k:0..10", 0, 4),
    ("k = knob 0 / screen = square across=10 rings=k:0..3", 0, 4),
    ("screen = square across=10 speed=0.125", 1, 3),
    ("screen = square across=-10", 0, 1),
  )

  expect grays(after(frame, synth_of(text, 80, 46)))
    == white_where_even(80, 46, (x, _) => (x + 4 - first_bar) / 4)
}

test "a setting is kept in 65,536ths, so 19.2 cycles are each a little over 100 pixels" {
  bars = grays(synth_of("screen = square across=19.2", 1920, 1)).chunks_by(level => level)
  expect bars.map(bar => Int(bar.size)) == [51] + List.filled(37, 50) + [19]
  expect bars.map(bar => bar[0]) == white_where_even(39, 1, (bar, _) => bar)
}

test "a saw starts again on the very pixel where its cycle does" {
  cycles = grays(synth_of("screen = saw across=10", 1920, 1080)).chunks(192)
  expect cycles.all(cycle => cycle[0] == 0 and cycle[191] == 254)
}

expect grays(synth_of("screen = saw across=1.5", 6, 1)) == [0, 64, 128, 192, 0, 64]

expect grays(synth_of("screen = saw across=1 down=1", 6, 3))
  == [0, 42, 85, 128, 170, 213, 85, 128, 170, 213, 0, 42, 170, 213, 0, 42, 85, 128]

// Cycles of a whole number of pixels, along one side of the screen. The last may be cut short.
type Stripes { pixels: Few, cycles: Few, is_quartered: Bool, is_backward: Bool, is_swept: Bool }
type Few = Int where 1 <= it <= 12

fn Stripes.side(self) -> Side { @pixels * @cycles }

fn Stripes.period(self) -> Int {
  @pixels * (if @is_quartered { 4 } else { 1 }) * (if @is_backward { -1 } else { 1 })
}

fn Stripes.setting(self) -> Text {
  "{if @is_swept { "255:0.3.." } else { "" }}{F64(@side()) / F64(@period())}"
}

test "a cycle that's a whole number of pixels repeats exactly, however its wave is drawn" (
  across: Stripes,
  down: Stripes,
) {
  (width, height) = (across.side(), down.side())
  (has_across, has_down) = each((true, false), (false, true), (true, true))
  var text = "screen = saw {each("", "rings=0:0..3", "arms=0:0..0.5")}"
  if has_across { text.add(" across={across.setting()}") }
  if has_down { text.add(" down={down.setting()}") }

  for at, level in grays(synth_of(text, width, height)) {
    (x, y) = (if has_across { at % width } else { 0 }, if has_down { at / width } else { 0 })
    (gone, cycle) = (x * down.period() + y * across.period(), across.period() * down.period())
    expect level == (256 * gone * cycle.sign()).floor_div(cycle.abs()).floor_mod(256)
  }
}
