test "a tape keeps the newest frames, and reuses the one that it drops" {
  var tape = Tape.new(1, 2, false)
  for number in 1..=3 {
    var frame = tape.take_blank()
    frame[0] = [u8(number)]
    tape.add(frame)
  }

  expect [0, 1, 2, 3].map(age => tape.frame(age).map(frame => frame[0][0])) == [none, 3, 2, none]
  expect tape.take_blank()[0][0] == 1
}

test "a tape that overwrites its oldest frame only does so once it has one that old" {
  var tape = Tape.new(1, 2, true), blanks = List<Strip>()
  for number in 1..=4 {
    var frame = tape.take_blank()
    blanks.push(frame[0])
    frame[0] = [u8(number)]
    tape.add(frame)
  }

  expect blanks == [[], [], [1], [2]]
  expect [1, 2, 3].map(age => tape.frame(age).map(frame => frame[0][0])) == [4, 3, none]
}

test "a tape grows until it has a frame to record over" {
  (overwrites_oldest, frames) = each((true, 2), (false, 3))
  var tape = Tape.new(1, 2, overwrites_oldest)
  for drawn in 0..5 {
    expect tape.is_growing() == (drawn < frames)
    blank = tape.take_blank()
    tape.add(blank)
  }
}
