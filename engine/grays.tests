import ../notation

fn colored_in(text: Str) -> List<Text> { find_colored(notation.parse(text)).keys().sorted() }

expect colored_in("echo = delay screen\nscreen = add echo #090909") == []
expect colored_in("echo = delay screen\nscreen = add echo #090908") == ["echo", "screen"]

test "a key, a channel and a setting let no color through" {
  text = """
    tint = sine phase=#0055aa
    near = key tint 9 #010203
    part = green tint
    wave = saw across=tint:1..2
    both = rgb near part wave
    """

  expect colored_in(text) == ["both", "tint"]
}
