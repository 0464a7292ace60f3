// Makes valid patches at random, as text, so that a failing one can be read and played.

import vidsynth { Axis, Channel, Move, Operation, Wave }
import ./dice { Dice }

// `frames` is how long the patch will be played for, which limits its moves and its delays.
type Maker { dice: Dice, frames: Int, names: List<Text> = [] }

const knobs: List<Text> = ["dial", "fader", "slider"]

// Every patch has these, which change once a frame, to control its settings.
const controls: List<Text> = knobs + ["pulse", "tint"]

// And these, which are 0 or 255 over wide areas.
const gates: List<Text> = ["blink", "bars", "disc"]

pub fn random_patch(seed: u64, frames: Int = 4) -> Text {
  var maker = Maker { dice: Dice.new(seed), frames }, lines = List<Text>()
  lines.push("pulse = {maker.wave()} speed={maker.number(0.3)}")
  lines.push("tint = rgb 40 pulse dial")
  for knob in knobs { lines.push("{knob} = knob {maker.level()}") }
  lines.push("blink = compare pulse {maker.level()}")
  lines.push("bars = square down={maker.number(3.0)} speed={maker.number(0.3)}")
  lines.push("radius = ramp radius\ndisc = compare {maker.level()} radius")
  for move in maker.moves() {
    lines.push("at {move.at} turn {move.knob} to {move.to} over {move.over}")
  }

  maker.names.extend(controls)
  for number in 0..4 + maker.dice.below(12) {
    lines.push("m{number} = {maker.module()}")
    maker.names.push("m{number}")
  }

  // The screen shows the last three modules, so that most of the patch matters.
  last = maker.names.last_items(3)
  lines.push("blend = mix {last[0]} {last[1]} 100")
  lines.push("screen = difference blend {last[2]}")
  maker.dice.shuffle(edit lines)
  lines.join("\n")
}

// Shows a busy picture through a delay whose zoom can be anywhere in its range. Half of the turns
// are square to the screen, since a long thin one would otherwise be nearly all black.
pub fn random_lens(seed: u64) -> Text {
  var maker = Maker { dice: Dice.new(seed), frames: 2 }
  ink = maker.dice.one_of(["0", "#0055aa"])
  zoom = F64(2).pow(maker.number(8.0))
  turn = if maker.dice.below(2) == 0 {
    180.0 * F64(maker.dice.below(2))
  } else {
    maker.number(400.0)
  }

  """
    ink = saw across={maker.number(3_000.0)} down={maker.number(3_000.0)} phase={ink}
    screen = delay ink zoom={zoom} turn={turn} right={maker.number(0.6)} down={maker.number(0.6)}
    """
}

// Returns turns of a random patch's knobs, to be made by hand.
pub fn random_turns(seed: u64, frames: Int) -> List<Move> {
  var maker = Maker { dice: Dice.new(~seed), frames }
  maker.moves()
}

// Returns a slider's moves, on about half of the frames. They're short and close together, so that
// fractions of a level matter, and many are repeats.
pub fn random_slides(seed: u64, frames: Int) -> List<Move> {
  var dice = Dice.new(seed), slides = List<Move>()
  var latest = Move { knob: "slider", at: 0, to: 100 }
  for at in 0..frames {
    if dice.below(2) == 0 { latest.to = u8(97 + dice.below(7)) }
    if dice.below(3) == 0 { latest.over = u32(dice.below(12)) }
    if dice.below(2) == 0 { slides.push(Move { ..latest, at }) }
  }

  slides
}

fn Maker.moves(edit self) -> List<Move> {
  List.filled_by(@dice.below(10), _ => Move {
    knob: @dice.one_of(knobs),
    at: @dice.below(@frames),
    to: u8(@level()),
    over: u32(@dice.below(@frames)),
  })
}

fn Maker.module(edit self) -> Text {
  match @dice.below(20) {
    0 | 1 => "ramp {@dice.one_of(Axis.all).name}"
    2 => @input()
    3 => "{@dice.one_of(Channel.all).name} {@input()}"
    4 => "rgb {@input()} {@input()} {@input()}"
    5 => "mix {@input()} {@input()} {@input()}"
    17 | 18 => "mix {@input()} {@input()} {@dice.one_of(gates)}"
    19 => "{@dice.one_of(Operation.all).name} {@input()} {@dice.one_of(gates)}"
    6..=8 => @oscillator()
    10..=12 => @delay()
    9 => "key {@input()} {@input()} {@input()}"
    else => "{@dice.one_of(Operation.all).name} {@input()} {@input()}"
  }
}

fn Maker.oscillator(edit self) -> Text {
  var text = @wave()
  for option in ["across", "down", "rings", "arms", "speed"] {
    if @dice.below(3) == 0 { text.add(" {option}={@setting(0.0, 9.0)}") }
  }

  if @dice.below(2) == 0 { text.add(" phase={@input()}") }
  text
}

// The picture can be any module, even a later one, so most of these make loops.
fn Maker.delay(edit self) -> Text {
  picture = if @dice.below(2) == 0 { @input() } else { @dice.one_of(["screen", "blend", "m3"]) }
  longest = @dice.one_of([3, @frames - 1])
  var text = "delay {picture} frames={@length(longest)}"
  if @dice.below(3) != 0 { text.add(" zoom={@setting(1.0, 0.9)}") }
  if @dice.below(2) == 0 { text.add(" turn={@setting(0.0, 400.0)}") }
  if @dice.below(3) == 0 {
    text.add(" right={@setting(0.0, 0.7)} down={@setting(0.0, 0.7)}")
  }

  text
}

fn Maker.length(edit self, longest: Int) -> Text {
  (first, second) = (1 + @dice.below(longest), 1 + @dice.below(longest))
  if @dice.below(2) == 0 { "{first}" } else { "{@dice.one_of(controls)}:{first}..{second}" }
}

fn Maker.wave(edit self) -> Text { @dice.one_of(Wave.all).name }

fn Maker.setting(edit self, middle: F64, spread: F64) -> Text {
  (low, high) = (middle + @number(spread), middle + @number(spread))
  if @dice.below(2) == 0 { "{low}" } else { "{@dice.one_of(controls)}:{low}..{high}" }
}

// Returns a number from -spread to spread, which is often 0.
fn Maker.number(edit self, spread: F64) -> F64 {
  if @dice.below(6) == 0 { 0.0 } else { (2.0 * @dice.fraction() - 1.0) * spread }
}

fn Maker.input(edit self) -> Text {
  match @dice.below(10) {
    0 => "{@level()}"
    1 => "#{@level().hex(2)}{@level().hex(2)}{@level().hex(2)}"
    2..=5 => @dice.one_of(@names.last_items(3))
    else => @dice.one_of(@names)
  }
}

fn Maker.level(edit self) -> Int {
  if @dice.below(3) == 0 { @dice.one_of([0, 1, 127, 128, 254, 255]) } else { @dice.below(256) }
}
