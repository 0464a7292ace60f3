// Reads a patch from text, which has a module or a move on each line. README.md describes it.

import ./patch {
  Age, Axis, Channel, Color, Delay, Input, Length, Module, Move, Operation, Oscillator, Patch,
  Setting, Wave,
}

// The first line is number 1.
pub data BadLine { line_number: Int, reason: Text }

BadLine is Shown {
  fn text(self) -> Text { "line {@line_number}: {@reason}" }
}

// A BadLine that doesn't have its number yet.
type Mistake { reason: Text }

pub fn parse(text: Str) -> Patch fails BadLine {
  var patch = Patch { modules: Map() }
  for index, line in text.lines() {
    (code, _) = line.cut_text("//")
    add_line(edit patch, code) catch mistake {
      fail BadLine { line_number: index + 1, reason: mistake.reason }
    }
  }

  patch
}

fn add_line(edit patch: Patch, line: Str) {
  if line.is_blank() { return }

  (before, after) = line.cut('=')
  definition = after else {
    patch.moves.push(parse_move(line.words().list()))
    return
  }

  name = parse_name(before.trim())

  // A wave's name is a whole definition, so it couldn't also stand for a wire.
  if Wave.from_name(name) is not none { fail Mistake { reason: "{name} is the name of a wave" } }
  if patch.modules.has(name) { fail Mistake { reason: "{name} is already defined" } }
  patch.modules[name] = parse_module(definition.words().list())
}

fn parse_move(words: [Str]) -> Move {
  match words {
    ["at", at, "turn", knob, "to", to] => parse_glide(at, knob, to, "0")
    ["at", at, "turn", knob, "to", to, "over", over] => parse_glide(at, knob, to, over)
    ["at", ..] => fail Mistake { reason: "expected at FRAME turn KNOB to LEVEL [over FRAMES]" }
    else => fail Mistake { reason: "expected NAME = MODULE" }
  }
}

fn parse_glide(at: Str, knob: Str, to: Str, over: Str) -> Move {
  Move {
    knob: parse_name(knob),
    at: parse_frames(at),
    to: parse_level(to),
    over: parse_frames(over),
  }
}

fn parse_frames(word: Str) -> u32 {
  if word.to_int() is some(number) and u32.of(number) is some(frames) { return frames }
  fail expected("a number of frames from 0 to {u32.max_value()}", word)
}

fn parse_module(words: [Str]) -> Module {
  match words {
    [] => fail Mistake { reason: "expected a module after =" }
    [kind, ..] if Wave.from_name(kind) is some(wave) =>
      :oscillator(parse_oscillator(wave, words[1..]))
    [input] => :pass(parse_input(input))
    ["knob", level] => :knob(parse_level(level))
    ["ramp", axis] =>
      :ramp(Axis.from_name(axis) else fail expected("across, down, radius or angle", axis))
    ["mix", a, b, amount] => :mix(parse_input(a), parse_input(b), parse_input(amount))
    ["delay", picture, ..] => :delay(parse_delay(picture, words[2..]))
    ["key", a, b, within] => :key(parse_input(a), parse_input(b), parse_input(within))
    ["rgb", red, green, blue] => :rgb(parse_input(red), parse_input(green), parse_input(blue))
    [kind, a] if Channel.from_name(kind) is some(channel) => :channel(channel, parse_input(a))
    [kind, a, b] if Operation.from_name(kind) is some(operation) => {
      :combine(operation, parse_input(a), parse_input(b))
    }
    [kind, ..] => {
      inputs = (words.size - 1).with_noun("input", "inputs")
      fail Mistake { reason: "there's no module called {kind} that takes {inputs}" }
    }
  }
}

fn parse_oscillator(wave: Wave, words: [Str]) -> Oscillator {
  var oscillator = Oscillator { wave }
  for option, value in parse_options(words) {
    match option {
      "across" => oscillator.across = parse_setting(value)
      "down" => oscillator.down = parse_setting(value)
      "rings" => oscillator.rings = parse_setting(value)
      "arms" => oscillator.arms = parse_setting(value)
      "speed" => oscillator.speed = parse_setting(value)
      "phase" => oscillator.phase = parse_input(value)
      else => fail expected("across, down, rings, arms, speed or phase", option)
    }
  }

  oscillator
}

fn parse_delay(picture: Str, words: [Str]) -> Delay {
  var delay = Delay { picture: parse_input(picture) }
  for option, value in parse_options(words) {
    match option {
      "frames" => delay.frames = parse_length(value)
      "zoom" => delay.zoom = parse_setting(value)
      "turn" => delay.turn = parse_setting(value)
      "right" => delay.right = parse_setting(value)
      "down" => delay.down = parse_setting(value)
      else => fail expected("frames, zoom, turn, right or down", option)
    }
  }

  delay
}

// Reads a number of frames, or a sweep such as lag:2..30.
fn parse_length(word: Str) -> Length {
  (control, low, high) =
    cut_sweep(word) else return :fixed(parse_age(word, "a delay of 1 frame or more"))

  wanted = "a whole number of frames, from 1 up"
  :swept(control, parse_age(low, wanted), parse_age(high, wanted))
}

fn parse_age(word: Str, wanted: Str) -> Age {
  if word.to_int() is some(number) and Age.of(number) is some(age) { return age }
  fail expected(wanted, word)
}

fn parse_options(words: [Str]) -> Map<Text, Text> {
  var options = Map<Text, Text>()
  for word in words {
    (option, value) = word.cut('=')
    if options.has(option) { fail Mistake { reason: "{option} is given twice" } }
    options[option] = value else fail expected("OPTION=VALUE", word)
  }

  options
}

// Reads a number, or a sweep such as depth:0.5..2.
fn parse_setting(word: Str) -> Setting {
  (control, low, high) = cut_sweep(word) else return :fixed(parse_number(word))
  :swept(control, parse_number(low), parse_number(high))
}

// Returns a sweep's control and its two ends, or none if the word has no control.
fn cut_sweep(word: Str) -> (Input, Str, Str)? {
  (first, rest) = word.cut(':')
  ends = try rest

  // A number may begin with its point, so a third dot would turn 1...2 into 1..0.2.
  if ends.cut_text("..") is (low, some(high)) and not high.starts_with(".") {
    return (parse_input(first), low, high)
  }

  fail expected("CONTROL:LOW..HIGH", word)
}

fn parse_number(word: Str) -> F64 { word.to_float() else fail expected("a number", word) }

fn parse_input(word: Str) -> Input {
  if word.strip_prefix("#") is some(digits) {
    return :color(parse_color(digits) else fail expected("a color such as #ff8000", word))
  }

  if is_name(word) { :wire(word) } else { :level(parse_level(word)) }
}

fn parse_color(digits: Str) -> Color? {
  if digits.size != 6 { return none }

  rgb = try digits.parse_digits(16)
  Color { red: u8.wrap(rgb >> 16), green: u8.wrap(rgb >> 8), blue: u8.wrap(rgb) }
}

fn parse_level(word: Str) -> u8 {
  if word.to_int() is some(number) and u8.of(number) is some(level) { return level }
  fail expected("a level from 0 to 255", word)
}

fn parse_name(word: Str) -> Text {
  if not is_name(word) { fail expected("a name", word) }
  word
}

fn is_name(word: Str) -> Bool {
  word.get(0) is some(first)
    and first.is_letter()
    and word.bytes.all(byte => byte.is_letter() or byte.is_digit() or byte == '_')
}

fn expected(wanted: Str, found: Str) -> Mistake {
  Mistake { reason: "expected {wanted}, but found \"{found}\"" }
}
