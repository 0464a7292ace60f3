// What a patch is made of. Every wire carries a color, as three bytes, and a plain level is a gray.

pub data Color { red: u8, green: u8, blue: u8 }

// What's plugged into one of a module's sockets. A wire has the name of the module that it's from.
pub type Input = level(u8) | color(Color) | wire(Text)

// A way to combine two signals, one channel at a time.
pub type Operation =
  | add         // a + b, stopping at 255
  | subtract    // a - b, stopping at 0
  | multiply    // a * b / 255, rounded down
  | lighten     // the greater
  | darken      // the lesser
  | difference  // the greater minus the lesser
  | compare     // 255 where a > b, and 0 elsewhere

pub type Channel = red | green | blue

// Each goes from 0 to 255: left to right, top to bottom, from the center to the corners, and
// clockwise from three o'clock.
pub type Axis = across | down | radius | angle

pub type Module =
  | pass(Input)
  | ramp(Axis)
  | combine(Operation, Input, Input)
  | mix(Input, Input, amount: Input)  // the first where the amount is 0, and the second at 255
  | rgb(Input, Input, Input)          // the first's red, the second's green and the third's blue
  | channel(Channel, Input)           // one channel, as a gray

// The modules can be in any order. The one that's named "screen" is shown.
pub data Patch { modules: Map<Text, Module> }

// How often a signal can change.
pub type Rate = frame | line | pixel

// Why a patch is refused.
pub type Problem =
  | no_screen
  | unknown_module(Text)
  | loop_without_delay(List<Text>)  // each of these reads the next, and the last reads the first

Problem is Shown {
  fn text(self) -> Text {
    match self {
      :no_screen => "no module is named screen"
      :unknown_module(name) => "no module is named {name}"
      :loop_without_delay(names) => "this loop has no delay in it: {names.join(", ")}"
    }
  }
}

// Returns the inputs whose values are needed for the frame that's being drawn.
internal fn Module.live_inputs(self) -> List<Input> {
  match self {
    :ramp(_) => []
    :pass(a) | :channel(_, a) => [a]
    :combine(_, a, b) => [a, b]
    :mix(a, b, c) | :rgb(a, b, c) => [a, b, c]
  }
}
