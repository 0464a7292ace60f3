// Shows frames in a terminal. A character is two pixels, one above the other, and the bottom row is
// left for the cursor and for any complaint.

import io
import vidsynth { Color, Frame, Side }

const clear_screen = "\u{1b}[2J"
const clear_below = "\u{1b}[J"
const clear_rest_of_row = "\u{1b}[K"
const usual_colors = "\u{1b}[0m"
const go_to_top = "\u{1b}[H"

// The top row is number 1.
fn go_to_row(row: Int) -> Text { "\u{1b}[{row};1H" }

// A half block shows the text's color above the background's.
fn add_two_pixels(edit text: Text, top: Color, bottom: Color) {
  text.add("\u{1b}[38;2;{top.red};{top.green};{top.blue}")
  text.add(";48;2;{bottom.red};{bottom.green};{bottom.blue}m▀")
}

// Returns the width and height of a picture that fills the terminal.
pub fn picture_size() -> (Side, Side) {
  if Terminal.size(:output) is :ok(columns, rows)
      and Side.of(columns) is some(width)
      and Side.of(2 * (rows - 1)) is some(height) {
    return (width, height)
  }

  (80, 46)
}

pub type Display { has_complaint: Bool = false }

pub fn Display.open() -> Display {
  io.write_stdout(clear_screen)
  Display {}
}

pub fn Display.show(edit self, frame: Frame, complaint: Text?) {
  size = Terminal.size(:output)
  var text = picture(frame, size)

  // A resize can leave anything on the screen, so in a terminal each frame covers all of it. Other
  // output only has a bottom row to show a complaint, or to clear the last one.
  if size is :ok(_, _) or @has_complaint or complaint is not none {
    text.add(bottom_row(complaint, size))
  }

  io.write_stdout(text)
  @has_complaint = complaint is not none
}

// Draws as much of the picture's middle as fits above the bottom row, and clears what's beside it.
fn picture(frame: Frame, size: Terminal.size) -> Text {
  (room_across, room_down) = match size {
    :ok(columns, rows) => (columns, 2 * (rows - 1))
    :unknown => (frame.width, frame.height)
  }

  (left, right) = middle(frame.width, room_across)
  (first_line, end_line) = middle(frame.height, room_down)
  var text = Text(go_to_top)
  for y in first_line..end_line by 2 {
    for x in left..right {
      add_two_pixels(edit text, frame.pixel(x, y), frame.pixel(x, min(y + 1, end_line - 1)))
    }

    // After a full row, clearing would take its last character too.
    text.add(usual_colors)
    if frame.width < room_across { text.add(clear_rest_of_row) }
    text.add("\n")
  }

  text
}

// Returns where the pixels that fit start and end. An odd one is cut from the end.
fn middle(pixels: Side, room: Int) -> (Int, Int) {
  shown = min(pixels, room)
  start = (pixels - shown) / 2
  (start, start + shown)
}

// Clears all that's below the picture, and writes a line that's too short to scroll it.
fn bottom_row(complaint: Text?, size: Terminal.size) -> Text {
  message = complaint else return clear_below

  var line = ""
  for char in message.chars {
    line.push_char(if char.is_unsafe_to_print() { '?' } else { char })
  }

  :ok(columns, rows) = size else return "{clear_below}{line}"
  "{clear_below}{go_to_row(rows)}{line.first_bytes(max(columns - 1, 0))}"
}
