// Changes of patch, a rule at a time. What a change counts toward the limit is in size.tests.

import vidsynth { Patch, Synth }
import ./playing { after, changed, colors, grays, next_grays, patch_of, synth_of }

test "the next frame is drawn from the new patch, which has the rates of a fresh start" {
  var synth = after(3, synth_of("r = ramp radius / screen = r", 4))
  synth.change(patch_of("a = ramp angle / screen = ramp down"))
  expect synth.rate("screen") == :line and synth.rate("a") == :pixel and synth.rate("r") is none
  expect grays(changed(synth, ["screen = ramp angle"])) == [128, 128, 0, 0]
  expect grays(changed(synth, ["screen = ramp radius"])) == [186, 62, 62, 186]
}

test "a change is refused as a fresh start would be, and the old patch plays on" {
  var synth = after(1, Synth.new(patch_of("d = delay screen / screen = add d 1"), 1, 1, limit: 8))
  expect synth.change(patch_of("k = 9")) fails :no_screen
  expect synth.change(patch_of("screen = delay x")) fails :unknown_module("x")
  expect synth.change(patch_of("screen = 9 / at 0 turn k to 1")) fails :unknown_knob("k")
  expect synth.change(patch_of("screen = screen")) fails :loop_without_delay(["screen"])
  expect synth.change(
    patch_of("y = ramp down / screen = saw speed=y:0..1")
  ) fails :setting_too_fast("screen")
  expect synth.change(patch_of("screen = delay 9 zoom=0")) fails :setting_out_of_range(
    "screen",
    _,
    _,
  )
  expect synth.change(patch_of("screen = delay 9 frames=3")) fails :too_large(8)
  expect grays(synth, 2) == [2, 3]
  expect grays(changed(synth, ["screen = delay 9 frames=2"]), 3) == [0, 0, 9]
}

const gliding = "k = knob 100 / screen = k / at 0 turn k to 200 over 10 / at 12 turn k to 0"

test "a kept knob keeps its glide, and only the new patch's later moves set off" {
  text = "k = knob 100 / screen = k / at 2 turn k to 5 / at 13 turn k to 50"
  expect grays(changed(after(4, synth_of(gliding)), [text]), 10)
    == [140, 150, 160, 170, 180, 190, 200, 200, 200, 50]
}

test "a knob jumps to a starting level that was edited" {
  text = "k = knob 30 / screen = k / at 2 turn k to 5 / at 13 turn k to 50"
  expect grays(changed(after(4, synth_of(gliding)), [text]), 10) == List.filled(9, u8(30)) + [50]
}

test "a move on the next frame is the new patch's, and a turn by hand comes after it" {
  var synth = after(2, synth_of("k = knob 100 / screen = k / at 2 turn k to 0"))
  text = "k = knob 100 / screen = k / at 2 turn k to 200 over 4"
  expect grays(changed(synth, [text]), 5) == [100, 125, 150, 175, 200]

  synth.turn("k", 60, over: 2)
  expect grays(changed(synth, [text]), 5) == [100, 80, 60, 60, 60]
  expect grays(changed(synth, [text, "j = knob 1 / k = knob 20 / screen = k"]), 3) == [20, 40, 60]
}

test "a turn by hand that repeated the old patch's move still counts" {
  var synth = synth_of(gliding)
  synth.turn("k", 200, over: 10)
  expect grays(changed(synth, ["k = knob 100 / screen = k"]), 3) == [100, 110, 120]
}

test "a repeated turn by hand is judged again after a change" {
  var synth = synth_of("k = knob 100 / screen = k")
  synth.turn("k", 200, over: 10)
  expect next_grays(edit synth, 4) == [100, 110, 120, 130]

  synth.turn("k", 200, over: 10)
  expect grays(synth, 3) == [140, 150, 160]
  expect grays(changed(synth, ["k = knob 0 / screen = k"]), 3) == [0, 20, 40]
}

test "a knob is kept while it's out of sight, but not while it's something else" {
  var synth = after(4, synth_of(gliding))
  synth.turn("k", 0, over: 2)
  expect grays(changed(synth, ["k = knob 100 / screen = 9", gliding]), 2) == [140, 70]
  expect grays(changed(synth, ["k = 100 / screen = k", gliding]), 2) == [100, 100]

  synth.change(patch_of("j = knob 7 / screen = j"))
  expect synth.knob("j") == 7
  expect synth.turn("k", 0) fails :unknown_knob("k")
}

test "a kept wave keeps its total, whatever its shape, and a new one joins on the beat" {
  text = "screen = saw speed=0.125"
  expect grays(synth_of(text), 3) == [0, 32, 64]
  expect grays(changed(after(3, synth_of(text)), ["screen = saw speed=0.25"]), 4)
    == [96, 160, 224, 32]
  expect grays(changed(after(3, synth_of(text)), ["screen = triangle speed=0.25"]), 4)
    == [192, 191, 63, 64]
  expect grays(changed(after(3, synth_of(text)), ["w = saw speed=0.25 / screen = w"]), 4)
    == [192, 0, 64, 128]
  expect grays(
    changed(after(3, synth_of(text)), ["w = saw speed=255:-0.125..0.25 / screen = w"]),
    2,
  ) == [160, 224]
}

test "waves that are written alike keep their own totals" {
  rest = "b = saw speed=0.25 / screen = rgb a b 0"
  synth = after(3, synth_of("a = saw speed=0.125 / {rest}"))
  expect colors(changed(synth, ["a = saw speed=0.25 / {rest}"]), 3)
    == [0x60c000, 0xa00000, 0xe04000]
}

test "a wave is only kept if it reached the screen, though none of its channels need have" {
  waves = "k = knob 255 / w = saw speed=k:0..0.125 / c = rgb 0 w 0"
  shown = "{waves} / screen = w"
  expect grays(changed(after(3, synth_of("{waves} / screen = red c")), [shown]), 2) == [96, 128]
  expect grays(changed(after(3, synth_of("{waves} / screen = 0")), [shown]), 2) == [0, 32]
  expect grays(changed(after(3, synth_of(shown)), ["{waves} / screen = 0", shown]), 2) == [0, 32]
}

const saw = "x = saw speed=0.125"

test "a kept delay goes on showing what it holds, each at its own age" {
  text = "{saw} / screen = delay x frames=2"
  expect grays(synth_of(text), 5) == [0, 0, 0, 32, 64]

  synth = after(5, synth_of(text))
  expect grays(changed(synth, ["{saw} / screen = delay 255 frames=2"]), 3) == [96, 128, 255]
  expect grays(changed(synth, ["{saw} / screen = delay x"]), 2) == [128, 160]
  expect grays(changed(synth, ["{saw} / screen = delay x frames=4"]), 4) == [0, 0, 96, 128]
  expect grays(changed(synth, ["{saw} / d = delay x frames=2 / screen = d"]), 3) == [0, 0, 160]

  // What's forgotten stays forgotten, even with no frame in between.
  expect grays(changed(synth, ["{saw} / screen = delay x", text]), 3) == [0, 128, 160]
}

test "a delay can be changed to and from the longest that any limit allows" {
  (short, long) = ("screen = delay 9 frames=2", "screen = delay 9 frames={Int.max_value() / 4}")
  synth = after(1, Synth.new(patch_of(short), 1, 1, Int.max_value()))
  expect grays(changed(synth, [long, "{long} / idle = 1", short]), 2) == [0, 9]
}

test "a delay is only kept if it reached the screen, though none of its channels need have" {
  delays = "{saw} / a = delay x frames=2 / b = delay x frames=2"
  both = "{delays} / screen = rgb a b 0"
  expect colors(changed(after(5, synth_of("{delays} / screen = a")), [both]), 3)
    == [0x600000, 0x800000, 0xa0a000]
  expect colors(changed(after(5, synth_of("{delays} / screen = red c / c = rgb a b 0")), [both]), 3)
    == [0x606000, 0x808000, 0xa0a000]
}

test "a delay doesn't gain what a longer one of the same input held" {
  rest = "b = delay x frames=4 / screen = rgb a b 0"
  expect colors(
    changed(after(5, synth_of("{saw} / a = delay x / {rest}")), [
      "{saw} / a = delay x frames=2 / {rest}",
    ]),
    2,
  ) == [0x002000, 0x804000]
}

test "a color that's held stays a color in a patch of grays, even around a loop" {
  synth = after(1, synth_of("screen = delay #102030"))
  expect colors(changed(synth, ["screen = delay 9"]), 2) == [0x102030, 0x090909]
  expect colors(changed(synth, ["up = add screen 1 / screen = delay up"]), 3)
    == [0x102030, 0x112131, 0x122232]
}

test "a per-pixel delay keeps its colors, unless one of its channels becomes slower" {
  synth = after(1, synth_of("r = ramp across / c = rgb r 0 255 / screen = delay c", 4))
  expect colors(changed(synth, ["r = ramp across / screen = delay r"]), 2)
    == [0x0000ff, 0x4000ff, 0x8000ff, 0xc000ff, 0x000000, 0x404040, 0x808080, 0xc0c0c0]
  expect grays(changed(synth, ["screen = delay 9"]), 2) == [0, 0, 0, 0, 9, 9, 9, 9]
  expect grays(changed(synth, ["r = ramp across / c = rgb 0 r r / screen = delay c"]))
    == [0, 0, 0, 0]
}

test "a delay's new move applies at once, even to what it held while it was slow" {
  expect grays(
    changed(after(1, synth_of("screen = delay 200", 4)), ["screen = delay 9 right=0.5"]),
    2,
  ) == [0, 0, 200, 200, 0, 0, 9, 9]
}

test "a delay that gets faster with each change shows what it held at each slower rate" {
  per_frame = after(5, synth_of("{saw} / screen = delay x frames=2", 1, 4))
  per_line = changed(per_frame, ["y = ramp down / screen = delay y frames=2"])
  expect grays(per_line, 3) == [96, 96, 96, 96, 128, 128, 128, 128, 0, 64, 128, 192]

  per_pixel = changed(after(1, per_line), ["screen = delay 9 frames=2 down=0.25"])
  expect grays(per_pixel, 3) == [0, 128, 128, 128, 0, 0, 64, 128, 0, 9, 9, 9]
}

test "delays that shared an input keep their pictures when they part, and their own when they meet" {
  (start, lens) = ("x = saw across=1 speed=0.125 / y = add x 1", each("", "turn=360"))
  end = "b = delay x frames=2 {lens} / screen = rgb a b 0"
  (same, apart) =
    ("{start} / a = delay x frames=2 / {end}", "{start} / a = delay y frames=2 / {end}")
  expect colors(changed(after(3, synth_of(same)), [apart]), 3) == [0x202000, 0x404000, 0x616000]
  expect colors(changed(after(3, synth_of(apart)), [same]), 3) == [0x212000, 0x414000, 0x606000]
}

const tunnel: [u8] = embed "../demo/patches/tunnel.patch"

test "changes that are refused, or are to the same patch, leave the tunnel alone" {
  text = tunnel.utf8_lossy()
  (same, longer) = (patch_of(text), patch_of(text.replace("frames=2", "frames=3")))
  var edited = Synth.new(same, 100, 100, 80_000), alone = Synth.new(same, 100, 100, 80_000)
  for _ in 0..600 {
    edited.change(same)
    expect edited.change(longer) fails :too_large(80_000)
    expect edited.change(patch_of("screen = add screen 1")) fails :loop_without_delay(["screen"])
    expect edited.next_frame() == alone.next_frame()
  }
}
