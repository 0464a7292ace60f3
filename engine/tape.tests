test "a tape keeps the newest frames, and reuses the one that it drops" {
  var tape = Tape.new(Layout { width: 1, height: 1, tracks: 1 }, 2)
  for number in 1..=3 {
    var frame = tape.take_blank()
    frame[4] = u32(number)
    tape.add(frame)
  }

  expect [0, 1, 2, 3].map(age => tape.frame(age).map(frame => frame[4])) == [none, 3, 2, none]
  expect tape.take_blank()[4] == 1
}
