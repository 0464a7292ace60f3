// What a patch is made of. Every wire carries a color, as three bytes, and a plain level is a gray.

pub data Color { red: u8, green: u8, blue: u8 }

// What's plugged into one of a module's sockets. A wire has the name of the module that it's from.
pub type Input = level(u8) | color(Color) | wire(Text)

// A way to combine two signals, one channel at a time.
pub type Operation =
  | add         // a + b, stopping at 255
  | subtract    // a - b, stopping at 0
  | multiply    // a * b / 255, rounded down
  | lighten     // the greater
  | darken      // the lesser
  | difference  // the greater minus the lesser
  | compare     // 255 where a > b, and 0 elsewhere

pub type Channel = red | green | blue

// Each goes from 0 to 255: left to right, top to bottom, from the center to the corners, and
// clockwise from three o'clock.
pub type Axis = across | down | radius | angle

// A number that's finer than a level. A swept one goes from `low`, when the brightest channel of
// its control is 0, to `high` at 255. The control has to be a signal that changes once a frame.
pub type Setting = fixed(F64) | swept(control: Input, low: F64, high: F64)

// A square starts its cycle at 255, and the others at 0.
pub type Wave = sine | triangle | saw | square

// The first four settings are how many cycles there are along each axis.
pub data Oscillator {
  wave: Wave,
  across: Setting = :fixed(0.0),
  down: Setting = :fixed(0.0),
  rings: Setting = :fixed(0.0),
  arms: Setting = :fixed(0.0),

  // In cycles for each frame.
  speed: Setting = :fixed(0.0),

  // This is added to the phase, in 256ths of a cycle. It can be any signal.
  phase: Input = :level(0),
}

// A number of frames ago. It can't be 0, since that frame isn't finished.
pub type Age = Int where it >= 1

// How far back a delay looks. A swept one goes from `low` to `high` as a Setting does, in whole
// frames that are rounded toward `low`. The delay always holds as many as the greater of the two.
pub type Length = fixed(Age) | swept(control: Input, low: Age, high: Age)

// Shows an earlier frame of any signal, moved, and then zoomed and turned about the middle of the
// screen. It's black beyond that picture's edges, and until there's a frame that old.
pub data Delay {
  picture: Input,
  frames: Length = :fixed(1),
  zoom: Setting = :fixed(1.0),

  // In degrees, clockwise.
  turn: Setting = :fixed(0.0),

  // In screen widths and heights.
  right: Setting = :fixed(0.0),
  down: Setting = :fixed(0.0),
}

pub type Module =
  | pass(Input)
  | knob(start: u8)
  | ramp(Axis)
  | oscillator(Oscillator)
  | delay(Delay)
  | combine(Operation, Input, Input)
  | mix(Input, Input, amount: Input)  // the first where the amount is 0, and the second at 255
  | key(Input, Input, within: Input)  // white where two colors are that close in every channel
  | rgb(Input, Input, Input)          // the first's red, the second's green and the third's blue
  | channel(Channel, Input)           // one channel, as a gray

// A knob sets off on frame `at`, from wherever it is, and arrives `over` frames later. The first
// frame is number 0.
pub data Move { knob: Text, at: Size, to: u8, over: u32 = 0 }

// The modules and the moves can be in any order. The one that's named "screen" is shown.
pub data Patch { modules: Map<Text, Module>, moves: List<Move> = [] }

// How often a signal can change, from the slowest to the fastest.
pub type Rate = frame | line | pixel

// Why a patch is refused.
pub type Problem =
  | no_screen
  | unknown_module(Text)
  | unknown_knob(Text)
  | loop_without_delay(List<Text>)  // each of these reads the next, and the last reads the first
  | setting_too_fast(module: Text)
  | setting_out_of_range(module: Text, low: F64, high: F64)
  | too_large(limit: Int)  // the delays count for more than that many bytes

Problem is Shown {
  fn text(self) -> Text {
    match self {
      :no_screen => "no module is named screen"
      :unknown_module(name) => "no module is named {name}"
      :unknown_knob(name) => "no knob is named {name}"
      :loop_without_delay(names) => "this loop has no delay in it: {names.join(", ")}"
      :setting_too_fast(name) => "{name} has a setting whose control changes within a frame"
      :setting_out_of_range(name, low, high) => "{name} has a setting outside {low} to {high}"
      :too_large(limit) => "the delays pass the limit of {limit} bytes, so shorten or drop delays"
    }
  }
}

// Whether this input is plugged into any socket but a delay's picture. Each pattern names every
// field, so a socket that's added later can't be left out unnoticed.
internal spec fn Module.reads_now(self, input: Input) -> Bool {
  match self {
    :knob(_) | :ramp(_) => false
    :pass(a) | :channel(_, a) => input == a
    :combine(_, a, b) => input == a or input == b
    :mix(a, b, c) | :key(a, b, c) | :rgb(a, b, c) => input == a or input == b or input == c
    :oscillator(Oscillator { wave: _, across, down, rings, arms, speed, phase }) => {
      input == phase
        or sweeps(input, across)
        or sweeps(input, down)
        or sweeps(input, rings)
        or sweeps(input, arms)
        or sweeps(input, speed)
    }
    :delay(Delay { picture: _, frames, zoom, turn, right, down }) => {
      (frames is :swept(control, _, _) and control == input)
        or sweeps(input, zoom)
        or sweeps(input, turn)
        or sweeps(input, right)
        or sweeps(input, down)
    }
  }
}

spec fn sweeps(input: Input, setting: Setting) -> Bool {
  setting is :swept(control, _, _) and control == input
}

// Returns the inputs whose values are needed for the frame that's being drawn. A delay's picture
// isn't one of them, and that's what lets a loop through a delay be played.
internal fn Module.live_inputs(self) -> List<Input> {
  claim every input: Input { result.has(input) == @reads_now(input) }

  match self {
    :knob(_) | :ramp(_) => []
    :oscillator(Oscillator { across, down, rings, arms, speed, phase, .. }) => {
      controls([across, down, rings, arms, speed]) + [phase]
    }
    :delay(Delay { frames, zoom, turn, right, down, .. }) => {
      lens = controls([zoom, turn, right, down])
      if frames is :swept(control, _, _) { lens + [control] } else { lens }
    }
    :pass(a) | :channel(_, a) => [a]
    :combine(_, a, b) => [a, b]
    :mix(a, b, c) | :key(a, b, c) | :rgb(a, b, c) => [a, b, c]
  }
}

fn controls(settings: [Setting]) -> List<Input> {
  claim every input: Input {
    result.has(input) == settings.any(setting => sweeps(input, setting))
  }

  settings.filter_map(setting => if setting is :swept(control, _, _) { control } else { none })
}
