fn synth_of(text: Str, width: Side = 1, height: Side = 1) -> Synth {
  Synth.new(parse(text), width, height)
}

// Returns the red of every pixel in the next frame.
fn Synth.next_reds(edit self) -> List<u8> { @next_frame().rgba.chunks(4).map(pixel => pixel[0]) }

fn first_reds(text: Str, width: Side, height: Side) -> List<u8> {
  var synth = synth_of(text, width, height)
  synth.next_reds()
}

test "a frame has four bytes for each pixel" {
  var synth = synth_of("x = ramp across\ny = ramp down\nscreen = rgb x y 9", 2, 2)
  frame = synth.next_frame()
  expect frame.rgba == [0, 0, 9, 255, 128, 0, 9, 255, 0, 128, 9, 255, 128, 128, 9, 255]
  expect frame.pixel(1, 0) == Color { red: 128, green: 0, blue: 9 }
}

expect first_reds("screen = ramp across", 4, 1) == [0, 64, 128, 192]
expect first_reds("screen = ramp down", 1, 4) == [0, 64, 128, 192]
expect first_reds("screen = ramp radius", 3, 3) == [170, 120, 170, 120, 0, 120, 170, 120, 170]
expect first_reds("screen = ramp angle", 3, 3) == [160, 192, 224, 128, 0, 0, 96, 64, 32]

expect first_reds("x = ramp across\nscreen = add x x", 4, 1) == [0, 128, 255, 255]
expect first_reds("x = ramp across\nscreen = subtract 100 x", 4, 1) == [100, 36, 0, 0]
expect first_reds("x = ramp across\nscreen = compare x 128", 4, 1) == [0, 0, 0, 255]
