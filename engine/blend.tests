import ./lanes { of_u32 }

fn faded(a: Int, b: Int, weight: Int) -> Int { (a * (256 - weight) + b * weight + 128) / 256 }

// Gives every dot the same four levels and the same place.
fn blend_all(levels: [u8; 4], right: u8, down: u8) -> Tile {
  (u, v) = (of_u32(_ => (u32(right) << 8) | 0x3_00ff), of_u32(_ => (u32(down) << 8) | 0x5_0000))
  Weights.new([u; 4], [v; 4]).blend([of_u8(k => levels[k % 4] ^ flip); 4], Joins.new())
}

test "a blend goes across and then down, and rounds each time" (
  levels: [u8; 4],
  right: u8,
  down: u8,
) {
  [a, b, c, d] = levels
  level = faded(faded(a, b, right), faded(c, d, right), down)
  expect blend_all(levels, right, down) == [u8(level); 64]
}

test "a place that's exactly on a pixel shows that pixel, whatever is around it" {
  (level, other) = (u8(each(0..256)), u8(each(0, 255)))
  expect blend_all([level, other, other, other], 0, 0) == [level; 64]
}

test "each dot is blended from its own pixels and its own place" (
  u: [Vector; 4],
  v: [Vector; 4],
  kept: [Corners; 4],
) {
  tile = Weights.new(u, v).blend(kept, Joins.new())
  for x in 0..8 {
    for y in 0..8 {
      (square, dot) = (x / 4 * 2 + y / 4, x % 4 * 4 + y % 4)
      (right, below) = (u[square][4 * dot + 1], v[square][4 * dot + 1])
      [a, b, c, d] = kept[square][4 * dot..][..4].map(byte => byte ^ flip) else panic("it has four")
      expect tile[8 * x + y] == faded(faded(a, b, right), faded(c, d, right), below)
    }
  }
}
