import ./reel { Reel }

// Returns the clips of a per-frame signal that had these levels.
fn clips_of(levels: [u8], length: Age) -> List<Clip> {
  var reel = Reel.new(1, length)
  for level in levels { reel.add([level]) }
  reel.into_rows().map(rows => Clip.rows(rows))
}

// Returns the level of every frame that's left.
fn Backlog.play_out(take self) -> List<u8> {
  var levels = List<u8>()
  while @held > 0 {
    levels.push(if @due() is some(:rows(rows)) { rows.levels()[0] } else { 0 })
    @advance()
  }

  levels
}

test "a backlog has the frames that its delay held, after black for the ages that it didn't" {
  (old_age, new_age) = (each(1, 300, 700), each(1, 2, 299, 650))
  levels = List.filled_by(600, n => u8(1 + n % 251))
  var backlog = Backlog.new()
  _ = backlog.carry_on(clips_of(levels, max(old_age, 400)), old_age, new_age)

  held = levels.last_items(min(old_age, new_age))
  expect backlog.play_out() == List.filled(new_age - held.size, u8(0)) + held
}

test "a change on every frame doesn't leave a clip for each" {
  levels = List.filled_by(1_000, n => u8(n % 251))
  var backlog = Backlog.new()
  for level in levels { _ = backlog.carry_on(clips_of([level], 900), 900, 900) }

  expect backlog.clips.size <= 5 and backlog.play_out() == levels[100..]
}
