test "a tape keeps the newest frames, and reuses the one that it drops" {
  var tape = Tape.new(1, 2)
  for number in 1..=3 {
    var frame = tape.take_blank()
    frame[0] = [u8(number)]
    tape.add(frame)
  }

  expect [0, 1, 2, 3].map(age => tape.frame(age).map(frame => frame[0][0])) == [none, 3, 2, none]
  expect tape.take_blank()[0][0] == 1
}
