// Delays whose length is swept, a rule at a time.

import vidsynth { BadLine, Delay, Synth }
import ./playing { after, grays, next_grays, patch_of, synth_of }

// A wave that counts the frames, as 16, 32, 48 and so on.
const counter = "x = saw speed=0.0625 phase=16"

// Returns the counter, and a delay of it in each way that one can be recorded. They all look alike
// on one pixel.
fn each_delay() -> Text {
  delay = each(
    "screen = delay x",
    "y = ramp down / lines = add x y / screen = delay lines",
    "y = ramp across / dots = add x y / screen = delay dots",
    "screen = delay x turn=360",
  )

  "{counter} / {delay}"
}

test "the length answers on the frame that its control moves, and shows older pictures at once" {
  text = "k = knob 0 / {each_delay()} frames=k:1..4"
  expect grays(synth_of("{text} / at 5 turn k to 255 / at 7 turn k to 0"), 9)
    == [0, 16, 32, 48, 64, 32, 48, 112, 128]
  expect grays(synth_of("{text} / at 2 turn k to 255"), 6) == [0, 16, 0, 0, 16, 32]
  expect grays(synth_of("{text} / at 4 turn k to 255 over 3"), 9)
    == [0, 16, 32, 48, 64, 64, 64, 64, 80]
}

test "sweeping its length doesn't stop a delay being still" {
  start = "{counter} / k = knob 0 / y = ramp down"
  expect synth_of("{start} / screen = delay x frames=k:1..4").rate("screen") == :frame
  expect synth_of("{start} / screen = delay y frames=x:1..4").rate("screen") == :line
}

test "the age follows the control's brightest channel, rounded toward the first end" {
  (sweep, level) =
    each(("84:1..4", 80), ("85:1..4", 64), ("254:1..4", 48), ("84:4..1", 32), ("#0055aa:4..1", 64))

  expect grays(synth_of("{counter} / screen = delay x frames={sweep}"), 6)[5] == level
}

test "a moving delay's length can be swept" {
  text = "{counter} / k = knob 0 / screen = delay x frames=k:1..3 right=0.5 / at 4 turn k to 255"
  rights: List<u8> = [0, 16, 32, 48, 32, 48]
  expect grays(synth_of(text, 4), 6) == rights.flat_map(level => [0, 0, level, level])
}

test "a loop's length can be swept" {
  text = "k = knob 0 / d = delay screen frames=k:1..3 / screen = add d 10 / at 4 turn k to 255"
  expect grays(synth_of(text), 10) == [10, 20, 30, 40, 30, 40, 50, 40, 50, 60]
}

test "a delay can control another's length, or its own through a second delay" {
  late = "{counter} / k = knob 0 / late = delay k frames=x:2..2 / at 3 turn k to 255"
  expect grays(synth_of("screen = delay x frames=late:1..4 / {late}"), 7)
    == [0, 16, 32, 48, 64, 32, 48]

  own = "screen = delay x frames=bright:1..4 / last = delay screen / bright = compare last 40"
  expect grays(synth_of("{counter} / {own}"), 9) == [0, 16, 32, 48, 16, 80, 48, 64, 80]
}

test "in a change, a swept delay is as long as its greater end" {
  delay = each_delay()
  var synth = synth_of("{delay} frames=0:1..4")
  expect next_grays(edit synth, 5) == [0, 16, 32, 48, 64]
  synth.change(patch_of("{delay} frames=4"))
  expect next_grays(edit synth, 3) == [32, 48, 64]

  synth = synth_of("{delay} frames=2")
  expect next_grays(edit synth, 5) == [0, 0, 16, 32, 48]
  synth.change(patch_of("{delay} frames=255:1..4"))
  expect next_grays(edit synth, 4) == [0, 0, 64, 80]
}

test "after a change, the length can jump between the old patch's pictures and the new one's" {
  text = "k = knob 0 / {each_delay()} frames=k:1..4"
  var synth = after(5, synth_of(text))
  synth.change(patch_of(text.replace("delay x", "delay 9").replace("add x", "add 9")))

  levels = [u8(255), 0, 255, 85, 255].map(level => {
    synth.turn("k", level)
    next_grays(edit synth)[0]
  })

  expect levels == [32, 9, 64, 9, 9]
}

test "a sweep that can't be followed is refused" {
  delay = "{counter} / screen = delay x"
  expect patch_of("{delay} frames=x:1..2.5") fails BadLine { line_number: 2, .. }
  expect synth_of("{delay} frames=r:1..4 / r = ramp down") fails :setting_too_fast("screen")
  expect synth_of("{delay} frames=screen:1..4") fails :loop_without_delay(["screen"])
  expect synth_of("{delay} frames=k:1..4") fails :unknown_module("k")

  late = "r = ramp down / late = delay r"
  expect synth_of("{delay} frames=late:4..4 / {late}") fails :setting_too_fast("screen")
}

test "the ends can be as far apart as the size limit allows" {
  far = Int.max_value() / 4
  (sweep, near) = each(("1..{far}", u8(0)), ("{far}..1", u8(255)))
  design = patch_of("{counter} / k = knob {near} / screen = delay x frames=k:{sweep}")
  expect Synth.new(design, 1, 1) fails :too_large(_)

  var synth = Synth.new(design, 1, 1, Int.max_value())
  expect next_grays(edit synth, 3) == [0, 16, 32]
  synth.turn("k", each(1, 254, 255 - near))
  expect next_grays(edit synth) == [0]
  synth.turn("k", near)
  expect next_grays(edit synth) == [64]
}

test "a patch that's built as data can sweep a length" {
  var design = patch_of("{counter} / k = knob 0 / at 2 turn k to 255")
  design.modules["screen"] = :delay(Delay { picture: :wire("x"), frames: :swept(:wire("k"), 1, 4) })
  var synth = Synth.new(design, 1, 1)
  expect next_grays(edit synth, 6) == [0, 16, 0, 0, 16, 32]
}

const tunnel: [u8] = embed "../demo/patches/tunnel.patch"
const lagging_tunnel: [u8] = embed "../demo/patches/lagging_tunnel.patch"

test "the second tunnel, left alone, gives the same pixels as the first" {
  var first = synth_of(tunnel.utf8_lossy(), 32, 18)
  var second = synth_of(lagging_tunnel.utf8_lossy(), 32, 18)
  for _ in 0..600 { expect second.next_frame() == first.next_frame() }
}

test "turning up the second tunnel's lag changes its picture, and doesn't black it out" {
  var turned = after(150, synth_of(lagging_tunnel.utf8_lossy(), 64, 36))
  var alone = copy turned
  turned.turn("lag", 255)
  for _ in 150..180 {
    frame = turned.next_frame()
    expect frame.rgba.chunks(4).filter(pixel => pixel == [0, 0, 0, 255]).size <= 64 * 36 / 2
    expect frame != alone.next_frame()
  }
}
