// A patch's knobs by their names, and its moves as cues for them.

import ../patch { Move, Problem }
import ./knobs { Cue }

pub type Panel {
  pub readonly numbers: Map<Text, Size> = Map(),
  pub readonly starts: List<u8> = [],
  pub readonly cues: List<Cue> = [],
}

pub fn Panel.new() -> Panel { Panel {} }

// Returns the new knob's number.
pub fn Panel.add_knob(edit self, name: Str, start: u8) -> Size {
  number = @starts.size
  @starts.push(start)
  @numbers[name] = number
  number
}

pub fn Panel.number(self, name: Str) -> Size fails Problem {
  @numbers.get(name) else fail :unknown_knob(name)
}

// Whether it has a cue for each of these moves, in their order.
pub spec fn Panel.has_cues_for(self, moves: [Move]) -> Bool {
  @cues.size == moves.size and every n, move in moves {
    cue = @cues[n]
    @numbers.get(move.knob) == cue.knob
      and cue.at == move.at
      and cue.to == move.to
      and cue.over == move.over
  }
}

pub fn Panel.set_moves(edit self, moves: [Move]) fails Problem {
  claim if succeeds { @has_cues_for(moves) }
  claim succeeds or fails :unknown_knob(_)

  @cues =
    moves.map(move => Cue { knob: @number(move.knob), at: move.at, to: move.to, over: move.over })
}

// Returns the number that each of another panel's knobs has on this one.
pub fn Panel.numbers_of(self, other: Panel) -> List<Size?> {
  var found = List<Size?>.filled(other.starts.size, none)
  for name, number in other.numbers { found[number] = @numbers.get(name) }
  found
}
