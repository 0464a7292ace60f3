import system { FakeDisk }
import server/scenarios { start_command, write_file }

const tiny = Frame { width: 1, height: 2, rgba: [1, 2, 3, 255, 4, 5, 6, 255] }

expect to_ppm(tiny) == concat(["P6\n1 2\n255\n", [1, 2, 3, 4, 5, 6]])
expect to_terminal(tiny) == "\u{1b}[H\u{1b}[38;2;1;2;3;48;2;4;5;6m▀\u{1b}[0m\n"

expect bottom_row("no \u{1b}[2J\nthanks", :ok(9, 24)) == "\u{1b}[J\u{1b}[24;1Hno ?[2J?"
expect bottom_row("", :unknown) == "\u{1b}[J"

test "a saved patch is taken up, and one that can't be played is explained"
    with Fs, Disk, FileInfo, FileControl = FakeDisk.new() {
  var synth = Synth.new(vidsynth.parse("screen = saw speed=0.125"), 1, 1)
  expect take_up(edit synth, "set.patch") == "can't read the patch: no such file or folder"

  (contents, complaint) = each(
    (concat(["screen = add screen 1"]), "this loop has no delay in it: screen"),
    (concat(["\nscreen ="]), "line 2: expected a module after ="),
    (concat([[u8(0xff)]]), "can't read the patch: it isn't UTF-8 text"),
  )

  io.save("set.patch", contents)
  expect take_up(edit synth, "set.patch") == complaint
  expect [0, 1].map(_ => synth.next_frame().rgba[0]) == [0, 32]

  io.save("set.patch", "screen = saw speed=0.25")
  expect take_up(edit synth, "set.patch") is none
  expect [0, 1].map(_ => synth.next_frame().rgba[0]) == [64, 128]
}

const tunnel: [u8] = embed "patches/tunnel.patch"

// Each frame starts at the top left.
fn frames_in(output: Str) -> Int { output.count("\u{1b}[H") }

test "the demo plays until Ctrl-C" with scenarios {
  scenarios.run(main, autostart: false, () => {
    write_file("tunnel.patch", tunnel)
    demo = start_command("play tunnel.patch --width 2 --height 2", has_terminal: true)
    expect demo.wait_for_exit(12s) is none

    drawn = frames_in(demo.terminal_output())
    expect demo.wait_for_exit(1s) is none and frames_in(demo.terminal_output()) >= drawn + 59
    demo.signal(:int)
    expect demo.wait_for_exit(100ms) is not none
  })
}

type Seconds = Int where 0 <= it <= 120
type Frames = Int where 1 <= it <= 700

test "without --frames, it plays for as long as its output is open" (seconds: Seconds)
    with scenarios {
  scenarios.run(main, autostart: false, () => {
    write_file("set.patch", "screen = 9")
    demo = start_command("play set.patch --width 1 --height 2")
    expect demo.wait_for_exit(seconds * 1s) is none
    expect frames_in(demo.stdout()) >= 60 * seconds - 1

    demo.close_output()
    expect demo.wait_for_exit(100ms) is not none
  })
}

// Returns what a command prints on a screen of one pixel.
fn output_of(command: Str) -> Text {
  write_file("set.patch", "screen = 99")
  demo = start_command("{command} set.patch --width 1 --height 1")
  expect demo.wait_for_exit(1m) == 0
  demo.stdout()
}

test "with --frames, it draws just that many, and else it records 600" (frames: Frames)
    with scenarios {
  scenarios.run(main, autostart: false, () => {
    expect frames_in(output_of("play --frames {frames}")) == frames
    expect output_of("record --frames {frames}").count("P6") == frames
    expect output_of("record").count("P6") == 600
  })
}
