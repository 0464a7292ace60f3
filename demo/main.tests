const tiny = Frame { width: 1, height: 2, rgba: [1, 2, 3, 255, 4, 5, 6, 255] }

expect to_ppm(tiny) == concat(["P6\n1 2\n255\n", [1, 2, 3, 4, 5, 6]])
expect to_terminal(tiny) == "\u{1b}[H\u{1b}[38;2;1;2;3;48;2;4;5;6m▀\u{1b}[0m\n"
