import ./reel { Reel }

// Returns the clips of a per-frame signal that had these levels.
fn clips_of(levels: [u8], length: Age) -> List<Clip> {
  var reel = Reel.new(1, length)
  for level in levels { reel.add([level]) }
  reel.into_rows().map(rows => Clip.rows(rows))
}

fn Backlog.level(self, age: Int) -> u8 {
  if @frame(age) is some(:rows(rows)) { rows.levels()[0] } else { 0 }
}

// Returns the level of every frame that's left, as a delay shows them at its full length.
fn Backlog.play_out(take self) -> List<u8> {
  var levels = List<u8>()
  while @held > 0 {
    levels.push(@level(@blanks + @held))
    @advance()
  }

  levels
}

test "a backlog has the frames that its delay held, after black for the ages that it didn't" {
  (old_age, new_age) = (each(1, 300, 700), each(1, 2, 299, 650))
  levels = List.filled_by(600, n => u8(1 + n % 251))
  var backlog = Backlog.new()
  _ = backlog.carry_on(clips_of(levels, max(old_age, 400)), old_age, new_age)

  held = levels.last_items(min(old_age, new_age))
  expect backlog.play_out() == List.filled(new_age - held.size, u8(0)) + held
}

test "a change on every frame doesn't leave a clip for each" {
  levels = List.filled_by(1_000, n => u8(n % 251))
  var backlog = Backlog.new()
  for level in levels { _ = backlog.carry_on(clips_of([level], 900), 900, 900) }

  expect backlog.clips.size <= 5 and backlog.play_out() == levels[100..]
}

test "each frame is found by its age, among clips of any sizes, until it's too old" {
  (length, frames_since) = (each(5, 300, 2_000), each(0, 3, 290))
  var backlog = Backlog.new(), levels = List<u8>()
  for count in [1, 600, 2, 255, 1, 1, 256, 7] {
    recorded = List.filled_by(count, n => u8(1 + (levels.size + n) % 251))
    _ = backlog.carry_on(clips_of(recorded, length), length, length)
    levels.extend(recorded)
  }

  for _ in 0..min(frames_since, length) { backlog.advance() }

  held = levels.last_items(max(length - frames_since, 0)).reversed()
  expect List.filled_by(held.size, n => backlog.level(n + 1)) == held
  expect backlog.frame(0) is none and backlog.frame(held.size + 1) is none
}
