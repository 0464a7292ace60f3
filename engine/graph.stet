// A patch as a graph of one-byte signals, each of which knows how often it has to be worked out.

import ../patch { Age, Axis, Channel, Operation, Rate, Wave }
import ./dots { Dot }
import ./rows { combined, mixed, waved }

// A signal's place in its graph. It only reads signals that have lower ids.
pub type Id = Size

// A color's red, green and blue signals.
pub type Channels = [Id; 3]

// What a signal changes with, apart from the frame. One that changes across a line, but is the
// same on every line, is in the column stage, and only one line of it is worked out in a frame.
pub table Stage | rate: Rate {
  frame         | :frame
  line          | :line
  column        | :pixel
  pixel         | :pixel
}

// Returns the stage of a signal that's made from two others.
pub table join(a: Stage, b: Stage) -> Stage {
  :frame  | _       => b
  _       | :frame  => a
  :line   | :line   => :line
  :column | :column => :column
  _       | _       => :pixel
}

pub spec fn changes_across(stage: Stage) -> Bool { stage is :column | :pixel }
pub spec fn changes_down(stage: Stage) -> Bool { stage is :line | :pixel }

// Whether a signal in this stage is worked out often enough to follow one in the other.
pub spec fn can_follow(stage: Stage, other: Stage) -> Bool {
  (changes_across(stage) or not changes_across(other))
    and (changes_down(stage) or not changes_down(other))
}

// The result is never too slow to follow its inputs, and never faster than it has to be.
claim every a: Stage, b: Stage {
  changes_across(join(a, b)) == (changes_across(a) or changes_across(b))
    and changes_down(join(a, b)) == (changes_down(a) or changes_down(b))
}

// A setting, in 65,536ths, or a speed, in 2^32nds. Its control is in the frame stage.
pub data Dial { control: Id, low: Int, high: Int }

pub fn Dial.value_at(self, level: u8) -> Int { @low + (@high - @low) * level / 255 }

pub fn Dial.is_off(self) -> Bool { @low == 0 and @high == 0 }

// How many frames back a delay looks. Its control is in the frame stage.
pub data Lag { control: Id, low: Age, high: Age }

pub fn Lag.age_at(self, level: u8) -> Age {
  // It has gone its share of the way, rounded toward the first end.
  spec gone = (result - @low).abs()
  claim 255 * gone <= (@high - @low).abs() * level < 255 * (gone + 1)

  // It never asks for a frame that the delay doesn't hold, however far apart the ends are.
  claim min(@low, @high) <= result <= @length()
  claim never panics

  @low + Int(i128(@high - @low) * level / 255)
}

// How many frames the delay holds, wherever its control stands.
pub fn Lag.length(self) -> Age { max(@low, @high) }

// How an oscillator's phase follows the pixel clock. `travel` is its running total in the patch's
// first frame, so waves that are written alike only share a phase if they're in step.
pub data Phase { across: Dial, down: Dial, rings: Dial, arms: Dial, speed: Dial, travel: u32 }

fn Phase.is_round(self) -> Bool { not (@rings.is_off() and @arms.is_off()) }

fn Phase.stage(self) -> Stage {
  if @is_round() { return :pixel }

  join(if @across.is_off() { :frame } else { :column }, if @down.is_off() { :frame } else { :line })
}

// One channel of what a delay shows. The delays are numbered in the order that they're added, so
// that each has signals of its own. The control chooses its age.
pub data Delayed { delay_number: Size, channel: Channel, rate: Rate, control: Id }

pub type Node =
  | level(u8)
  | knob(Size)
  | ramp(Axis)
  | delayed(Delayed)
  | phase(Phase)
  | wave(Wave, phase: Id, shift: Id)
  | combine(Operation, Id, Id)
  | mix(Id, Id, amount: Id)
  | key(Channels, color: Channels, within: Channels)  // only for a picture and two steady colors
  | spread(Id)  // a per-frame signal's byte, repeated to fill a row

pub spec fn Node.reads(self, id: Int) -> Bool {
  match self {
    :level(_) | :knob(_) | :ramp(_) => false
    :spread(a) => id == a
    :delayed(delayed) => id == delayed.control
    :phase(Phase { across, down, rings, arms, speed, travel: _ }) => {
      id == across.control
        or id == down.control
        or id == rings.control
        or id == arms.control
        or id == speed.control
    }
    :wave(_, a, b) | :combine(_, a, b) => id == a or id == b
    :mix(a, b, amount) => id == a or id == b or id == amount
    :key(picture, color, within) => any c in 0..3 {
      id == picture[c] or id == color[c] or id == within[c]
    }
  }
}

pub fn Node.inputs(self) -> List<Id> {
  claim every id: Id { result.has(id) == @reads(id) }

  match self {
    :level(_) | :knob(_) | :ramp(_) => []
    :spread(a) => [a]
    :delayed(delayed) => [delayed.control]
    :phase(Phase { across, down, rings, arms, speed, travel: _ }) => {
      [across, down, rings, arms, speed].map(dial => dial.control)
    }
    :wave(_, a, b) | :combine(_, a, b) => [a, b]
    :mix(a, b, amount) => [a, b, amount]
    :key(picture, color, within) => copy picture[..] + color + within
  }
}

// What a node changes with by itself, apart from its inputs.
pub spec fn Node.own_stage(self) -> Stage {
  match self {
    :delayed(Delayed { rate: :pixel, .. }) | :ramp(:radius | :angle) => :pixel
    :ramp(:across) => :column
    :delayed(Delayed { rate: :line, .. }) | :ramp(:down) => :line
    :phase(Phase { across, down, rings, arms, speed: _, travel: _ }) => {
      if has_cycles(rings) or has_cycles(arms) or (has_cycles(across) and has_cycles(down)) {
        return :pixel
      }

      if has_cycles(across) { :column } else if has_cycles(down) { :line } else { :frame }
    }
    else => :frame
  }
}

spec fn has_cycles(dial: Dial) -> Bool { dial.low != 0 or dial.high != 0 }

pub fn Node.needs_radius(self) -> Bool {
  self is :ramp(:radius) or (self is :phase(phase) and not phase.rings.is_off())
}

pub fn Node.needs_angle(self) -> Bool {
  self is :ramp(:angle) or (self is :phase(phase) and not phase.arms.is_off())
}

// A gate is always either 0 or 255.
pub data Signal { node: Node, stage: Stage, is_gate: Bool }

// Whether a node can come after these signals, and be worked out in this stage.
pub spec fn can_add(signals: [Signal], node: Node, stage: Stage) -> Bool {
  can_follow(stage, node.own_stage()) and every input: Id {
    if node.reads(input) {
      input < signals.size and can_follow(stage, signals[input].stage)
    }
  }
}

// Equal signals are stored once, so a gray costs a third of what a color does.
pub type Graph { pub readonly signals: List<Signal> = [], ids: Map<Signal, Id> = Map() }
  claim every signal, id in @ids { id < @signals.size and @signals[id] == signal }
  claim every id, signal in @signals { @ids.get(signal) == id }
  claim every id, signal in @signals { can_add(@signals[..id], signal.node, signal.stage) }
  claim every dot: Dot {
    if dot.obeys(@signals) {
      every id, signal in @signals {
        if signal.is_gate { dot.at(id) is 0 | 255 }
      }
    }
  }

// Whether a graph has only been added to, and now has this signal.
pub spec fn Graph.grew_from(self, before: [Signal], id: Int) -> Bool {
  before.is_prefix_of(@signals) and id < @signals.size
}

pub spec fn Graph.is_per_frame(self, id: Id) -> Bool {
  id < @signals.size and @signals[id].stage is :frame
}

pub fn Graph.new() -> Graph { Graph {} }

pub fn Graph.stage(self, id: Id) -> Stage { @signals[id].stage }

pub fn Graph.fastest_rate(self, ids: [Id]) -> Rate {
  var stage = Stage.frame
  for id in ids { stage = join(stage, @stage(id)) }
  stage.rate
}

pub fn Graph.is_gate(self, id: Id) -> Bool { @signals[id].is_gate }

// Whether it's the same all the way across the screen.
pub fn Graph.is_steady(self, id: Id) -> Bool { @stage(id) is :frame | :line }

// Returns the per-pixel signal that has this node, if there is one.
pub fn Graph.find(self, node: Node) -> Id? {
  claim if result is some(id) { id < @signals.size and @signals[id].node == node }

  @ids.get(Signal { node, stage: :pixel, is_gate: @makes_gate(node) })
}

// Returns about how many vector instructions a per-pixel signal's own step takes for each tile.
pub fn Graph.cost(self, id: Id) -> Int {
  match @signals[id].node {
    :delayed(_) => 40
    :phase(_) => 16
    :key(_, _, _) => 12
    :mix(_, _, amount) => if @is_gate(amount) { 3 } else { 12 }
    :wave(:sine, _, _) | :combine(:add | :subtract | :multiply, _, _) => 8
    :level(_) | :knob(_) | :ramp(_) | :wave(_, _, _) | :combine(_, _, _) | :spread(_) => 3
  }
}

pub fn Graph.level(edit self, level: u8) -> Id {
  claim @grew_from(old @signals, result) and @signals[result].node == :level(level)
  claim @signals[result].stage == @signals[result].node.own_stage()

  @add(:level(level), :frame)
}

pub fn Graph.knob(edit self, number: Size) -> Id {
  claim @grew_from(old @signals, result) and @signals[result].node == :knob(number)
  claim @signals[result].stage == @signals[result].node.own_stage()

  @add(:knob(number), :frame)
}

pub fn Graph.ramp(edit self, axis: Axis) -> Id {
  claim @grew_from(old @signals, result) and @signals[result].node == :ramp(axis)
  claim @signals[result].stage == @signals[result].node.own_stage()

  @add(:ramp(axis), stage_along(axis))
}

pub fn Graph.delayed(edit self, delayed: Delayed) -> Id {
  proved require @is_per_frame(delayed.control)
  claim @grew_from(old @signals, result) and @signals[result].node == :delayed(delayed)
  claim @signals[result].stage.rate == delayed.rate

  @add(:delayed(delayed), stage_of_delay(delayed.rate))
}

pub fn Graph.phase(edit self, phase: Phase) -> Id {
  proved require every id: Id {
    if Node.phase(phase).reads(id) { @is_per_frame(id) }
  }

  claim @grew_from(old @signals, result) and @signals[result].node == :phase(phase)
  claim @signals[result].stage == @signals[result].node.own_stage()

  @add(:phase(phase), phase.stage())
}

pub fn Graph.wave(edit self, wave: Wave, phase: Id, shift: Id) -> Id {
  claim @grew_from(old @signals, result)
  claim @signals[result].stage == join(@signals[phase].stage, @signals[shift].stage)
  claim every dot: Dot {
    if dot.obeys(@signals) { dot.at(result) == waved(wave, dot.at(phase), dot.at(shift)) }
  }

  stage = join(@stage(phase), @stage(shift))
  node = Node.wave(wave, @row_for(stage, phase), @row_for(stage, shift))
  @add(node, stage)
}

pub fn Graph.combine(edit self, operation: Operation, a: Id, b: Id) -> Id {
  require a < @signals.size, b < @signals.size
  claim @grew_from(old @signals, result)
  claim can_follow(join(@signals[a].stage, @signals[b].stage), @signals[result].stage)
  claim every dot: Dot {
    if dot.obeys(@signals) { dot.at(result) == combined(operation, dot.at(a), dot.at(b)) }
  }

  // This makes it free to find the brightest channel of a gray.
  if operation is :lighten and a == b { return a }
  if @changes_nothing(operation, b) { return a }
  if @changes_nothing(operation, a) and operation is not :subtract { return b }

  stage = join(@stage(a), @stage(b))
  node = Node.combine(@cheapest(operation, a, b), @row_for(stage, a), @row_for(stage, b))
  @add(node, stage)
}

// A tint or an offset often leaves one of its channels alone.
fn Graph.changes_nothing(self, operation: Operation, operand: Id) -> Bool {
  match operation {
    :multiply | :darken => @signals[operand].node == :level(255)
    :add | :subtract | :lighten | :difference => @signals[operand].node == :level(0)
    :compare => false
  }
}

// Returns the quickest operation that gives the same levels for these two signals.
fn Graph.cheapest(self, operation: Operation, a: Id, b: Id) -> Operation {
  claim every dot: Dot {
    if dot.obeys(@signals) {
      combined(result, dot.at(a), dot.at(b)) == combined(operation, dot.at(a), dot.at(b))
    }
  }

  has_gate = @is_gate(a) or @is_gate(b)
  match operation {
    :multiply if has_gate => :darken
    :add if has_gate => :lighten
    :subtract if @signals[a].node == :level(255) => :difference
    else => operation
  }
}

pub fn Graph.key(edit self, picture: Channels, color: Channels, within: Channels) -> Id {
  require every c in 0..3 { max(picture[c], max(color[c], within[c])) < @signals.size }
  claim @grew_from(old @signals, result)
  claim every dot: Dot {
    if dot.obeys(@signals) { dot.at(result) == dot.keyed(picture, color, within) }
  }

  @add(:key(picture, color, within), :pixel)
}

pub fn Graph.mix(edit self, a: Id, b: Id, amount: Id) -> Id {
  claim @grew_from(old @signals, result)
  claim @signals[result].stage
    == join(join(@signals[a].stage, @signals[b].stage), @signals[amount].stage)
  claim every dot: Dot {
    if dot.obeys(@signals) {
      dot.at(result) == mixed(dot.at(a), dot.at(b), dot.at(amount))
    }
  }

  stage = join(join(@stage(a), @stage(b)), @stage(amount))
  node = Node.mix(@row_for(stage, a), @row_for(stage, b), @row_for(stage, amount))
  @add(node, stage)
}

// Returns a signal in the shape of row that a slow stage works on, which is a byte for each line or
// for each column. The pixel stage reads a signal of any stage.
fn Graph.row_for(edit self, reader: Stage, id: Id) -> Id {
  claim @grew_from(old @signals, result)
  claim @signals[result].stage == reader or result == id
  claim every dot: Dot {
    if dot.obeys(@signals) { dot.at(result) == dot.at(id) }
  }

  if @stage(id) is :frame and reader is :line | :column { @add(:spread(id), reader) } else { id }
}

fn Graph.add(edit self, node: Node, stage: Stage) -> Id {
  proved require can_add(@signals, node, stage)
  claim @grew_from(old @signals, result)
  claim @signals[result].node == node and @signals[result].stage == stage

  signal = Signal { node, stage, is_gate: @makes_gate(node) }
  if @ids.get(signal) is some(id) { return id }

  id = @signals.size
  @ids[signal] = id
  @signals.push(signal)
  id
}

fn Graph.makes_gate(self, node: Node) -> Bool {
  claim every dot: Dot, level: u8 {
    if result and dot.obeys(@signals) and dot.makes(node, level) { level is 0 | 255 }
  }

  match node {
    :level(level) => level is 0 | 255
    :wave(shape, _, _) => shape is :square
    :combine(:compare, _, _) | :key(_, _, _) => true
    :combine(_, _, _) | :mix(_, _, _) | :spread(_) => node.inputs().all(id => @is_gate(id))
    :knob(_) | :ramp(_) | :delayed(_) | :phase(_) => false
  }
}

// One that's the same on every line is still recorded as a whole picture.
table stage_of_delay(rate: Rate) -> Stage {
  :frame => :frame
  :line  => :line
  :pixel => :pixel
}

table stage_along(axis: Axis) -> Stage {
  :across           => :column
  :down             => :line
  :radius or :angle => :pixel
}
