import ./lanes { of_u32 }
import ./strips { flip }

fn between(a: Int, b: Int, weight: Int) -> Int { (a * (256 - weight) + b * weight + 128) / 256 }

// Gives every dot the same four levels and the same place.
fn blended(levels: [u8; 4], right: u8, down: u8) -> Tile {
  (u, v) = (of_u32(_ => (u32(right) << 8) | 0x3_00ff), of_u32(_ => (u32(down) << 8) | 0x5_0000))
  Weights.new([u; 4], [v; 4]).blend([of_u8(k => levels[k % 4] ^ flip); 4], Joins.new())
}

test "a blend goes across and then down, and rounds each time" (
  levels: [u8; 4],
  right: u8,
  down: u8,
) {
  [a, b, c, d] = levels
  level = between(between(a, b, right), between(c, d, right), down)
  expect blended(levels, right, down) == [u8(level); 64]
}

test "a place that's exactly on a pixel shows that pixel, whatever is around it" {
  (level, other) = (u8(each(0..256)), u8(each(0, 255)))
  expect blended([level, other, other, other], 0, 0) == [level; 64]
}
