test "a reel gives each age its own row, and keeps no more than its length" {
  (row_size, length) = (each(1, 3), each(1, 2, 5))
  var reel = Reel.new(row_size, length), rows = List<List<u8>>()
  for frame in 0..12 {
    for age in 1..=length {
      expect reel.row(age) == rows.get(frame - age).map(row => row[..])
    }

    rows.push(List.filled_by(row_size, n => u8(10 * frame + n)))
    reel.add(rows[frame])
    expect reel.levels.size == min(frame + 1, length) * row_size
  }
}

expect Reel.new(1_080, Int.max_value()).row(Int.max_value()) is none
