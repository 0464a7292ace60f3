test "a reel gives each age its own row, and keeps no more than its length" {
  (row_size, length) = (each(1, 3), each(1, 2, 5))
  var reel = Reel.new(row_size, length), rows = List<List<u8>>()
  for frame in 0..12 {
    for age in 1..=length {
      expect reel.row(age) == rows.get(frame - age).map(row => row[..])
    }

    rows.push(List.filled_by(row_size, n => u8(10 * frame + n)))
    reel.add(rows[frame])
    expect reel.blocks.sum(block => block.size) == min(frame + 1, length) * row_size
  }
}

expect Reel.new(1_080, Int.max_value()).row(Int.max_value()) is none

test "a reel of several blocks shows its oldest row, and hands on all that it has kept, in order" {
  (length, frames) = (each(1, 255, 256, 257, 600), each(0, 1, 256, 257, 600, 901))
  var reel = Reel.new(2, length), levels = List<u8>()
  for frame in 0..frames {
    row = u16(frame).be_bytes()
    reel.add(row)
    levels.extend(row)
    if frame + 1 >= length {
      expect reel.row(length) == levels.last_items(2 * length)[..2]
    }
  }

  expect reel.into_rows().flat_map(rows => copy rows.levels()) == levels.last_items(2 * length)
}
