fn combined_row(operation: Operation, a: [u8], b: [u8]) -> List<u8> {
  var out = List.filled(a.size, u8(0))
  combine(edit out, operation, a, b)
  out
}

test "an overflow stays in its pixel, at every place in a word and between words" {
  at = each(0..16)
  var bright = List.filled(16, u8(0))
  bright[at] = 255
  expect combined_row(:add, bright, bright) == bright

  dark = bright.map(level => 255 - level)
  expect combined_row(:subtract, dark, bright) == dark
}

test "multiplying by white changes nothing, and by anything less fades" {
  levels = List.filled_by(256, level => u8(level))
  expect combined_row(:multiply, levels, List.filled(256, u8(255))) == levels

  faded = combined_row(:multiply, levels, List.filled(256, u8(254)))
  for level in 1..256 { expect faded[level] == level - 1 }
}

test "a mix reaches both of its inputs" {
  var out = [u8(0); 3]
  mix(edit out, [10, 10, 10], [255, 255, 255], [0, 128, 255])
  expect out == [10, 132, 255]
}
