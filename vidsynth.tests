// Frames, and the modules that have no past. The other rules each have a file in tests/.

import ./tests/playing { grays, synth_of }

test "a frame has four bytes for each pixel" {
  var synth = synth_of("x = ramp across / y = ramp down / screen = rgb x y 9", 2, 2)
  frame = synth.next_frame()
  expect frame.rgba == [0, 0, 9, 255, 128, 0, 9, 255, 0, 128, 9, 255, 128, 128, 9, 255]
  expect frame.pixel(1, 0) == Color { red: 128, green: 0, blue: 9 }
}

expect grays(synth_of("screen = ramp across", 4, 1)) == [0, 64, 128, 192]
expect grays(synth_of("screen = ramp down", 1, 4)) == [0, 64, 128, 192]
expect grays(synth_of("screen = ramp radius", 3, 3)) == [170, 120, 170, 120, 0, 120, 170, 120, 170]
expect grays(synth_of("screen = ramp angle", 3, 3)) == [160, 192, 224, 128, 0, 0, 96, 64, 32]

expect grays(synth_of("x = ramp across / screen = add x x", 4, 1)) == [0, 128, 255, 255]
expect grays(synth_of("x = ramp across / screen = subtract 100 x", 4, 1)) == [100, 36, 0, 0]
expect grays(synth_of("x = ramp across / screen = compare x 128", 4, 1)) == [0, 0, 0, 255]

test "a key is white only where every channel is close enough" {
  colors = "x = ramp across / colors = rgb x 10 20"
  expect grays(synth_of("{colors} / screen = key colors #400a14 0", 4, 1)) == [0, 255, 0, 0]
  expect grays(synth_of("{colors} / screen = key colors #400a14 63", 4, 1)) == [0, 255, 0, 0]
  expect grays(synth_of("{colors} / screen = key colors #400a14 64", 4, 1)) == [255, 255, 255, 0]
  expect grays(synth_of("{colors} / screen = key colors #400aff 64", 4, 1)) == [0, 0, 0, 0]
  expect grays(synth_of("{colors} / screen = key colors #400aff #0000ff", 4, 1)) == [0, 255, 0, 0]
}

test "drawing into a buffer leaves nothing of what it held" {
  (width, height) = each((1, 1), (8, 8), (13, 11), (131, 17))
  text = each(
    "screen = 0",
    "screen = delay 9 frames=2 right=0.5",
    "y = ramp down / top = compare 99 y / ink = sine rings=3 arms=2 / screen = multiply ink top",
  )

  var fresh = synth_of(text, width, height), reused = synth_of(text, width, height)
  var rgba = List.filled(4 * width * height, u8(0))
  for stale in [u8(0xff), 0x55, 0xaa] {
    rgba.fill(stale)
    reused.draw_next_frame(edit rgba)
    expect rgba == fresh.next_frame().rgba
  }
}
