const tiny = Frame { width: 1, height: 2, rgba: [1, 2, 3, 255, 4, 5, 6, 255] }

expect picture(tiny, :unknown) == "\u{1b}[H\u{1b}[38;2;1;2;3;48;2;4;5;6m▀\u{1b}[0m\n"

expect bottom_row("no \u{1b}[2J\nthanks", :ok(9, 24)) == "\u{1b}[J\u{1b}[24;1Hno ?[2J?"
expect bottom_row(none, :unknown) == "\u{1b}[J"
