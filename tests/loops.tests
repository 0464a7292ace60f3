// Feedback through a delay's picture, and the loops that are refused.

import ./playing { grays, next_grays, synth_of }

expect grays(synth_of("echo = delay screen / screen = add echo 100"), 4) == [100, 200, 255, 255]
expect grays(synth_of("echo = delay screen frames=2 / screen = add echo 1"), 5) == [1, 1, 2, 2, 3]

test "feedback never sees the frame that's being drawn" {
  // Each dot reads one that's drawn before it, so a leak would light them all in the first frame.
  (option, width, height) = each(("right=0.25", 4, 1), ("down=0.25", 1, 4))
  var synth = synth_of("echo = delay screen {option} / screen = add echo 1", width, height)
  expect next_grays(edit synth) == [1, 1, 1, 1]
  expect next_grays(edit synth) == [1, 2, 2, 2]
  expect next_grays(edit synth) == [1, 2, 3, 3]
}

test "a loop through a delay can sweep a setting, so long as it's per frame" {
  text = "d = delay screen / screen = saw speed=d:0.125..0.25"
  expect synth_of(text).rate("d") == :frame and synth_of(text).rate("screen") == :frame
  expect grays(synth_of(text), 8) == [0, 32, 64, 100, 140, 184, 234, 33]
  expect synth_of("{text} across=1") fails :setting_too_fast("screen")
}

test "a loop through a still delay is as slow as its other inputs" {
  text = "k = knob 200 / old = delay screen / screen = mix old k 128"
  expect synth_of(text).rate("old") == :frame and synth_of(text).rate("screen") == :frame
  expect grays(synth_of(text), 6) == [100, 150, 175, 187, 193, 196]
}

test "a loop through any socket but a delay's picture is refused" {
  var modules: List<Text> = ["_", "red _", "add _ 1", "add 1 _", "sine phase=_"]
  for kind in ["mix", "key", "rgb"] {
    modules.extend(["{kind} _ 1 1", "{kind} 1 _ 1", "{kind} 1 1 _"])
  }

  for option in ["across", "down", "rings", "arms", "speed"] {
    modules.push("sine {option}=_:1..2")
  }

  for option in ["frames", "zoom", "turn", "right", "down"] {
    modules.push("delay 1 {option}=_:1..2")
  }

  module = modules[each(0..modules.size)]
  text = "a = {module.replace("_", "b")} / b = a / screen = 0"
  expect synth_of(text) fails :loop_without_delay(["a", "b"])
}

test "a loop is refused even if the screen doesn't show it" {
  expect synth_of(
    "screen = ramp down / a = add 1 b / b = mix screen 0 a"
  ) fails :loop_without_delay(["a", "b"])
}
