// What a patch is made of. Every wire carries a color, as three bytes, and a plain level is a gray.

pub data Color { red: u8, green: u8, blue: u8 }

// What's plugged into one of a module's sockets. A wire has the name of the module that it's from.
pub type Input = level(u8) | color(Color) | wire(Text)

// A way to combine two signals, one channel at a time.
pub type Operation =
  | add         // a + b, stopping at 255
  | subtract    // a - b, stopping at 0
  | multiply    // a * b / 255, rounded down
  | lighten     // the greater
  | darken      // the lesser
  | difference  // the greater minus the lesser
  | compare     // 255 where a > b, and 0 elsewhere
