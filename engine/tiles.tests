// The levels from 64 * quarter up.
fn levels(quarter: Int) -> Tile { of_u8(k => u8(64 * quarter + k)) }

test "every pair of levels is combined as a row's would be" {
  operation = each(Operation.all)
  for level in 0..256 {
    for quarter in 0..4 {
      (a, b) = (levels(quarter), [u8(level); 64])
      var expected = [u8(0); 64]
      rows.combine(edit expected, operation, a, b)
      expect combine(operation, a, b) == expected
    }
  }
}

test "an overflow stays in its pixel, at every place in a tile" {
  at = each(0..64)
  bright = of_u8(k => if k == at { 255 } else { 0 })
  expect combine(:add, bright, bright) == bright

  dark = of_u8(k => 255 - bright[k])
  expect combine(:subtract, dark, bright) == dark
}

test "a mix is a row's mix" (a: Tile, b: Tile, amount: Tile) {
  var expected = [u8(0); 64]
  rows.mix(edit expected, a, b, amount)
  expect mix(a, b, amount) == expected
}

test "a mix of black and white is its amount" {
  amount = levels(each(0..4))
  expect mix([0; 64], [255; 64], amount) == amount
  expect mix([255; 64], [255; 64], amount) == [255; 64]
}

test "a wave is a row's wave" (shape: Wave, phase: Tile, shift: Tile) {
  var expected = [u8(0); 64]
  rows.wave(edit expected, shape, phase, shift)
  expect wave(shape, phase, shift) == expected
}

test "a table is read at every level" {
  quarters = [levels(3), levels(0), levels(2), levels(1)]
  quarter = each(0..4)
  expect look_up(quarters, levels(quarter)) == quarters[quarter]
}
