import extra/tui
import server/scenarios { HostProcess, start_command, write_file }

const tiny = Frame { width: 1, height: 2, rgba: [1, 2, 3, 255, 4, 5, 6, 255] }

expect to_ppm(tiny) == concat(["P6\n1 2\n255\n", [1, 2, 3, 4, 5, 6]])

const tunnel: [u8] = embed "patches/tunnel.patch"

// Each frame starts at the top left.
fn frames_in(output: Str) -> Int { output.count("\u{1b}[H") }

test "the demo plays until Ctrl-C" with scenarios {
  scenarios.run(main, autostart: false, () => {
    write_file("tunnel.patch", tunnel)
    demo = start_command("play tunnel.patch --width 2 --height 2", has_terminal: true)
    expect demo.wait_for_exit(12s) is none

    drawn = frames_in(demo.terminal_output())
    expect demo.wait_for_exit(1s) is none and frames_in(demo.terminal_output()) >= drawn + 59
    demo.signal(:int)
    expect demo.wait_for_exit(100ms) is not none
  })
}

type Seconds = Int where 0 <= it <= 120
type Frames = Int where 1 <= it <= 700

test "without --frames, it plays for as long as its output is open" (seconds: Seconds)
    with scenarios {
  scenarios.run(main, autostart: false, () => {
    write_file("set.patch", "screen = 9")
    demo = start_command("play set.patch --width 1 --height 2")
    expect demo.wait_for_exit(seconds * 1s) is none
    expect frames_in(demo.stdout()) >= 60 * seconds - 1

    demo.close_output()
    expect demo.wait_for_exit(100ms) is not none
  })
}

// Returns what a command prints on a screen of one pixel.
fn output_of(command: Str) -> Text {
  write_file("set.patch", "screen = 99")
  demo = start_command("{command} set.patch --width 1 --height 1")
  expect demo.wait_for_exit(1m) == 0
  demo.stdout()
}

test "with --frames, it draws just that many, and else it records 600" (frames: Frames)
    with scenarios {
  scenarios.run(main, autostart: false, () => {
    expect frames_in(output_of("play --frames {frames}")) == frames
    expect output_of("record --frames {frames}").count("P6") == frames
    expect output_of("record").count("P6") == 600
  })
}

// A terminal that the demo draws on, and how much of the output it has been given.
type Window { demo: HostProcess, pane: tui.Pane, seen: Size = 0 }

// The colors of a character's upper and lower pixels, or none for a blank.
type Character = (tui.Color, tui.Color)?

const ramps = "x = ramp across\ny = ramp down\nscreen = rgb x y 0"

fn Window.open(options: Str, columns: Few, rows: Few) -> Window {
  demo = start_command("play set.patch {options}", has_terminal: true)
  demo.resize(columns, rows)
  var window = Window { demo, pane: tui.Pane.new(columns, rows, 100) }
  window.watch(100ms)
  window
}

fn Window.resize(edit self, columns: Few, rows: Few) {
  @demo.resize(columns, rows)
  @pane.resize(columns, rows)
}

fn Window.watch(edit self, time: Duration) {
  expect @demo.wait_for_exit(time) is none
  output = @demo.terminal_output()
  _ = @pane.push(output[@seen..])
  @seen = output.size
}

fn Window.row(self, number: Size) -> List<Character> {
  var row = List<Character>()
  for run in @pane.frame(0).runs()[number] {
    for char in run.text.chars {
      row.push(if char == ' ' { none } else { (run.style.color, run.style.background) })
    }
  }

  row.grow_to(@pane.columns, none)
  row
}

type Few = Int where 1 <= it <= 24

// Whether it shows just these columns and lines of the ramps, on a screen of that size.
fn Window.shows(self, screen: (Int, Int), columns: (Int, Int), lines: (Int, Int)) -> Bool {
  List.filled_by(@pane.rows, row => @row(row)) == List.filled_by(@pane.rows, row => {
    List<Character>.filled_by(@pane.columns, column => {
      (x, y) = (columns.0 + column, lines.0 + 2 * row)
      if x > columns.1 or y > lines.1 { return none }
      (ramps_at(screen, x, y), ramps_at(screen, x, min(y + 1, lines.1)))
    })
  })
}

fn ramps_at(screen: (Int, Int), x: Int, y: Int) -> tui.Color {
  :rgb(u8(256 * x / screen.0), u8(256 * y / screen.1), 0)
}

test "a terminal that's shrunk shows the middle of the picture, until it's restored"
    with scenarios {
  scenarios.run(main, autostart: false, () => {
    write_file("set.patch", ramps)
    var window = Window.open("", 20, 10)
    expect window.shows((20, 18), (0, 19), (0, 17))

    window.resize(10, 5)
    window.watch(500ms)
    expect window.shows((20, 18), (5, 14), (5, 12))
    expect window.row(0)[0] is some((:rgb(0x40, 0x47, 0), _))
    expect window.row(3)[9] is some((_, :rgb(0xb3, 0xaa, 0)))

    window.resize(20, 10)
    window.watch(500ms)
    expect window.shows((20, 18), (0, 19), (0, 17))
  })
}

// Returns the first and last pixels that there's room for, cutting one from each end in turn.
fn what_fits(pixels: Int, room: Int) -> (Int, Int) {
  var first = 0, last = pixels - 1
  for cut in 0..pixels - room {
    if cut % 2 == 0 { last -= 1 } else { first += 1 }
  }

  (first, last)
}

// A brief one is over before the demo can notice it.
type Resize { columns: Few, rows: Few, is_brief: Bool }
type Resizes = List<Resize> where it.size <= 4

test "after any resizes, the terminal has the middle of the picture and nothing else" (
  width: Few,
  height: Few,
  start: (Few, Few),
  resizes: Resizes,
) with scenarios {
  scenarios.run(main, autostart: false, () => {
    write_file("set.patch", ramps)
    var window = Window.open("--width {width} --height {height}", start.0, start.1)
    for Resize { columns, rows, is_brief } in resizes
        + [Resize { columns: start.0, rows: start.1, is_brief: false }] {
      window.resize(columns, rows)
      if is_brief { continue }

      window.watch(50ms)
      expect window.shows(
        (width, height),
        what_fits(width, columns),
        what_fits(height, 2 * (rows - 1)),
      )
    }
  })
}

test "a complaint follows the bottom row" with scenarios {
  scenarios.run(main, autostart: false, () => {
    write_file("set.patch", ramps)
    var window = Window.open("", 6, 3)
    write_file("set.patch", "idle = 1")
    window.watch(500ms)
    for (columns, rows, shown) in [(4, 2, "▀▀▀▀\nno"), (10, 4, "▀▀▀▀▀▀\n▀▀▀▀▀▀\n\nno module")] {
      window.resize(columns, rows)
      window.watch(500ms)
      expect window.pane.frame(0).text().trim() == shown
    }
  })
}

test "a resize doesn't disturb the patch, or cut output that's piped" with scenarios {
  scenarios.run(main, autostart: false, () => {
    write_file("set.patch", "echo = delay screen\nscreen = add echo 1")
    has_piped_output = each(false, true)
    demo = start_command(
      "play set.patch --width 3 --height 4 --frames 60",
      has_piped_output: has_piped_output,
      has_terminal: true,
    )
    expect demo.wait_for_exit(300ms) is none
    demo.resize(1, 2)
    expect demo.wait_for_exit(1s) == 0

    frames = demo.stdout().split_text("\u{1b}[H").list()[1..]
    expect frames[59].count("▀") == if has_piped_output { 6 } else { 1 }
    for n, frame in frames { expect frame.starts_with("\u{1b}[38;2;{n + 1};") }
  })
}
