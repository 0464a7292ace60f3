// Where each knob is in the frame that's drawn next.

// A knob's place is in 65,536ths of a level.
const one_level = 65_536

type Place = Int where 0 <= it <= 255 * one_level

// A knob's steady trip from a place to a level. A knob at rest has finished one. `first_level` is
// the level that it had as it set off.
type Glide { from: Place, first_level: u8, to: u8, frames: u32 = 0, elapsed: u32 = 0 }
  where elapsed <= frames and (from - one_level * first_level).abs() < one_level

fn Glide.at_rest(level: u8) -> Glide {
  Glide { from: one_level * Int(level), first_level: level, to: level }
}

fn Glide.place(self) -> Place {
  spec goal = one_level * @to
  claim min(@from, goal) <= result <= max(@from, goal)
  claim if @elapsed == @frames {
    result == goal
  } else {
    (result - @from).abs() == (goal - @from).abs() * @elapsed / @frames
  }

  end = one_level * Int(@to)
  if @elapsed == @frames { return end }
  @from + (end - @from) * Int(@elapsed) / Int(@frames)
}

// The last whole level that its place has reached.
fn Glide.level(self) -> u8 {
  claim min(@first_level, @to) <= result <= max(@first_level, @to)
  claim if @elapsed == @frames { result == @to } else if @elapsed == 0 { result == @first_level }
  claim (@place() - one_level * result).abs() < one_level
  claim if @elapsed < @frames and @from == one_level * @first_level {
    (Int(result) - @first_level).abs() == (Int(@to) - @first_level).abs() * @elapsed / @frames
  }

  place = @place()
  u8(Int(@first_level).clamp(place / one_level, place.ceil_div(one_level)))
}

fn Glide.advance(edit self) {
  claim self == Glide { ..old self, elapsed: @elapsed }
  claim @elapsed == min(old @elapsed + 1, @frames)

  // It never turns back.
  claim (Int(@to) - @level()).abs() <= (Int(@to) - (old self).level()).abs()

  // Its level only changes when its place reaches another.
  claim if (@place() - one_level * (old self).level()).abs() < one_level {
    @level() == (old self).level()
  }

  if @elapsed < @frames { @elapsed += 1 }
}

fn Glide.set_off(edit self, to: u8, over: u32) {
  self = Glide { from: @place(), first_level: @level(), to, frames: over }
}

// A slider sends the same turn again and again, so one that's already under way is left to finish.
fn Glide.turn(edit self, turn: Turn) {
  is_under_way = @elapsed < @frames and @to == turn.to and @frames == turn.over
  if not is_under_way { @set_off(turn.to, turn.over) }
}

fn Glide.turned(self, turns: [Turn]) -> Glide {
  claim result == after_turns(self, turns)

  var glide = self
  for turn in turns { glide.turn(turn) }

  glide
}

// A move that's made by hand.
type Turn { to: u8, over: u32 }

// All that decides a knob's glide in the next frame, apart from the patch's moves. A new patch has
// other moves, so the glide is worked out again from this.
type Basis {
  start: u8,

  // Its glide as the last frame left it, and the turns that have been made since.
  glide: Glide,
  turns: List<Turn> = [],
}

fn Basis.new(start: u8) -> Basis { Basis { start, glide: Glide.at_rest(start) } }

// A timed move of the knob that has this number.
pub data Cue { knob: Size, at: Size, to: u8, over: u32 }

// Returns a knob's glide once these cues have set off, one after another.
spec fn after_cues(glide: Glide, knob: Int, cues: [Cue]) -> Glide {
  cue = cues.last() else return glide
  before = after_cues(glide, knob, cues[..cues.size - 1])
  if cue.knob == knob {
    Glide { from: before.place(), first_level: before.level(), to: cue.to, frames: cue.over }
  } else {
    before
  }
}

// And once these turns have been made by hand.
spec fn after_turns(glide: Glide, turns: [Turn]) -> Glide {
  turn = turns.last() else return glide
  before = after_turns(glide, turns[..turns.size - 1])
  if before.to == turn.to and before.frames == turn.over and before.elapsed < turn.over {
    before
  } else {
    Glide { from: before.place(), first_level: before.level(), to: turn.to, frames: turn.over }
  }
}

spec fn a_frame_later(glide: Glide) -> Glide {
  Glide {
    ..glide,
    elapsed: if glide.elapsed < glide.frames { glide.elapsed + 1 } else { glide.frames },
  }
}

// `script` has the cues as they were listed, and `cues` has them by their frames.
pub type Knobs {
  glides: List<Glide>,
  bases: List<Basis>,
  pub readonly script: ProofOnly<List<Cue>>,
  cues: Map<Size, List<Cue>>,
  pub readonly frame: Size = 0,
}
  claim every frame: Size {
    (@cues.get(frame) else []) == @script.filter(cue => cue.at == frame)
  }

  // So working the glides out again with the same moves changes none of them.
  claim @glides.size == @bases.size and every knob, basis in @bases {
    @glides[knob] == after_turns(
      after_cues(basis.glide, knob, @script.filter(cue => cue.at == @frame)),
      basis.turns,
    )
  }

pub fn Knobs.new(levels: [u8], cues: [Cue]) -> Knobs {
  claim result.frame == 0 and result.script == cues and result.glides.size == levels.size
  claim every knob, level in levels {
    result.glides[knob] == after_cues(Glide.at_rest(level), knob, cues.filter(cue => cue.at == 0))
  }

  Knobs.from_bases(levels.map(Basis.new), cues, 0)
}

// Returns a new patch's knobs, given the number that each has here if it's kept.
pub fn Knobs.changed(self, kept: [Size?], levels: [u8], cues: [Cue]) -> Knobs {
  require kept.size == levels.size
  claim result.frame == @frame and result.script == cues and result.glides.size == levels.size
  claim every knob, level in levels {
    if kept[knob] is some(number) {
      @bases.get(number) is some(before)
        and result.bases[knob] == Basis {
          start: level,
          glide: if level == before.start { before.glide } else { Glide.at_rest(level) },
          turns: before.turns,
        }
    } else {
      result.bases[knob] == Basis { start: level, glide: Glide.at_rest(level) }
    }
  }

  bases = List.filled_by(levels.size, knob => @basis_for(kept[knob], levels[knob]))
  Knobs.from_bases(bases, cues, @frame)
}

fn Knobs.basis_for(self, kept: Size?, start: u8) -> Basis {
  knob = kept else return Basis.new(start)
  basis = @bases[knob]
  if start == basis.start { basis } else { Basis { ..Basis.new(start), turns: basis.turns } }
}

fn Knobs.from_bases(take bases: List<Basis>, script: [Cue], frame: Size) -> Knobs {
  claim result.bases == old bases and result.script == script and result.frame == frame

  cues = script.group_by(cue => cue.at)
  glides = glides_for(bases, cues.get(frame) else [])
  Knobs { glides, bases, script: proof_only(script), cues, frame }
}

// Starts the moves that are due, and then makes the turns by hand.
fn glides_for(bases: [Basis], due: [Cue]) -> List<Glide> {
  claim result.size == bases.size and every knob, basis in bases {
    result[knob] == after_turns(after_cues(basis.glide, knob, due), basis.turns)
  }

  var glides = bases.map(basis => basis.glide)
  for n, cue in due {
    invariant every knob, basis in bases { glides[knob] == after_cues(basis.glide, knob, due[..n]) }

    glides[cue.knob].set_off(cue.to, cue.over)
  }

  List.filled_by(bases.size, knob => glides[knob].turned(bases[knob].turns))
}

pub fn Knobs.level(self, knob: Size) -> u8 {
  claim result == @glides[knob].level()

  @glides[knob].level()
}

// Starts from wherever the knob is, even if that's partway through another move.
pub fn Knobs.turn(edit self, knob: Size, to: u8, over: u32) {
  spec before = (old @glides)[knob]
  spec is_repeat = before.to == to and before.frames == over and before.elapsed < over
  claim @glides[knob].level() == if over == 0 { to } else { before.level() }
  claim over == 0 or @glides[knob].place() == before.place()
  claim @glides[knob].to == to and @glides[knob].frames == over
  claim if is_repeat { @glides[knob] == before } else { @glides[knob].elapsed == 0 }
  claim every other in 0..@glides.size { other == knob or @glides[other] == (old @glides)[other] }
  claim @frame == old @frame and @script == old @script

  @glides[knob].turn(Turn { to, over })
  @bases[knob].turns.push(Turn { to, over })
}

// Every glide takes one step, and then the new frame's moves start, and no others.
pub fn Knobs.advance(edit self) {
  claim @frame == old @frame + 1 and @script == old @script and @glides.size == old @glides.size
  claim every knob, glide in old @glides {
    @glides[knob] == after_cues(a_frame_later(glide), knob, @script.filter(cue => cue.at == @frame))
  }

  claim every knob, basis in old @bases {
    @bases[knob] == Basis { start: basis.start, glide: a_frame_later((old @glides)[knob]) }
  }

  @frame += 1
  for knob, edit basis in @bases {
    basis = Basis { start: basis.start, glide: @glides[knob] }
    basis.glide.advance()
  }

  @glides = glides_for(@bases, @cues.get(@frame) else [])
}
