// A knob's moves, and turns by hand. What a change does to them is in change.tests.

import ./playing { grays, next_grays, synth_of }

fn knob_over_time(moves: [Str], frames: Size) -> List<u8> {
  grays(synth_of("k = knob 100 / screen = k / {moves.join(" / ")}"), frames)
}

expect knob_over_time(["at 0 turn k to 7"], 2) == [7, 7]
expect knob_over_time(["at 2 turn k to 7"], 4) == [100, 100, 7, 7]
expect knob_over_time(["at 1 turn k to 0 over 3"], 6) == [100, 100, 67, 34, 0, 0]

expect knob_over_time(["at 0 turn k to 0 over 4294967295", "at 4294967295 turn k to 1"], 2)
  == [100, 100]

test "a later move takes over from where the knob is, wherever it's listed" {
  moves: List<Str> = ["at 2 turn k to 0 over 2", "at 0 turn k to 200 over 10"]
  expect knob_over_time(moves, 6) == [100, 110, 120, 60, 0, 0]
}

test "moves on the same frame happen in the order that they're listed" {
  expect knob_over_time(["at 1 turn k to 0", "at 1 turn k to 20 over 2"], 4) == [100, 0, 10, 20]
}

test "a knob can be turned by hand, and the patch's later moves still happen" {
  var synth = synth_of("screen = knob 0 / at 0 turn screen to 99 over 9 / at 3 turn screen to 5")
  synth.turn("screen", 200, over: 2)
  expect next_grays(edit synth, 3) == [0, 100, 200]
  expect synth.knob("screen") == 5 and next_grays(edit synth) == [5]
  expect synth.rate("screen") == :frame
}

// Returns the levels of a knob that starts at 100, and is turned over 30 before every frame.
fn slider_over_time(frames: Size, target: fn(Int) -> u8) -> List<u8> {
  var synth = synth_of("k = knob 100 / screen = k")
  List.filled_by(frames, frame => {
    synth.turn("k", target(frame), over: 30)
    next_grays(edit synth)[0]
  })
}

test "a knob that's sent to the same place on every frame arrives on time" {
  levels = slider_over_time(60, _ => 120)
  expect levels[15] == 110 and levels[29] == 119 and levels[30..].all(level => level == 120)
  expect slider_over_time(31, _ => 200)[30] == 200
}

test "a knob follows a slider that jitters" {
  levels = slider_over_time(91, frame => if frame % 2 == 0 { 121 } else { 119 })
  expect levels[10] == 105 and levels[30] == 112 and levels[90] == 119
}

test "a move takes over with its fraction, and only a whole level that's reached is shown" {
  first = "at 0 turn k to 101 over 4"
  expect knob_over_time([first, "at 3 turn k to 102 over 5"], 10)
    == [100, 100, 100, 100, 101, 101, 101, 101, 102, 102]
  expect knob_over_time([first, "at 3 turn k to 98 over 11"], 16)
    == List.filled(10, u8(100)) + [99, 99, 99, 99, 98, 98]
}

// A turn by hand, which is made again on some of the frames that follow.
type Drag { to: u8, over: Over, repeats: List<Bool> }
type Over = u32 where it <= 12

test "however often a knob is turned, it only nears where it was last sent, and arrives on time" (
  start: u8,
  drags: List<Drag>,
) {
  var synth = synth_of("screen = knob {start}"), level = start
  for Drag { to, over, repeats } in drags {
    synth.turn("screen", to, over)
    for frame, is_repeated in repeats {
      if is_repeated { synth.turn("screen", to, over) }

      next = synth.knob("screen")
      expect min(level, to) <= next <= max(level, to) and next_grays(edit synth) == [next]
      expect frame < over or next == to
      level = next
    }

    level = synth.knob("screen")
  }
}

test "moves that don't overlap go by whole levels, rounded toward where each began" (
  start: u8,
  trips: List<(u8, Over)>,
) {
  var synth = synth_of("screen = knob {start}"), from = Int(start)
  for (to, over) in trips {
    synth.turn("screen", to, over)
    for frame in 0..Int(over) {
      expect next_grays(edit synth)[0] == from + (to - from) * frame / over
    }

    from = to
  }
}

test "only a knob can be turned" {
  expect synth_of("screen = 0 / at 0 turn screen to 1") fails :unknown_knob("screen")

  var synth = synth_of("screen = 0")
  expect synth.turn("missing", 1) fails :unknown_knob("missing")
}
