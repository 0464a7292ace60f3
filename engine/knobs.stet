// Where each knob is in the frame that's drawn next.

// A knob's steady trip from one level to another. A knob at rest has finished one.
type Glide { from: u8, to: u8, frames: u32 = 0, elapsed: u32 = 0 } where elapsed <= frames

fn Glide.level(self) -> u8 {
  claim min(@from, @to) <= result <= max(@from, @to)
  claim if @elapsed == @frames { result == @to } else if @elapsed == 0 { result == @from }
  claim if @elapsed < @frames {
    (Int(result) - @from).abs() == (Int(@to) - @from).abs() * @elapsed / @frames
  }

  if @elapsed == @frames { return @to }
  u8(Int(@from) + (Int(@to) - Int(@from)) * Int(@elapsed) / Int(@frames))
}

fn Glide.advance(edit self) {
  claim @from == old @from and @to == old @to and @frames == old @frames
  claim @elapsed == min(old @elapsed + 1, @frames)

  // It never turns back.
  claim (Int(@to) - @level()).abs() <= (Int(@to) - (old self).level()).abs()

  if @elapsed < @frames { @elapsed += 1 }
}

fn Glide.set_off(edit self, to: u8, over: u32) { self = Glide { from: @level(), to, frames: over } }

// A timed move of the knob that has this number.
pub data Cue { knob: Size, at: Size, to: u8, over: u32 }

// Returns a knob's glide once these cues have set off, one after another.
spec fn after_cues(glide: Glide, knob: Int, cues: [Cue]) -> Glide {
  cue = cues.last() else return glide
  before = after_cues(glide, knob, cues[..cues.size - 1])
  if cue.knob == knob {
    Glide { from: before.level(), to: cue.to, frames: cue.over }
  } else {
    before
  }
}

spec fn a_frame_later(glide: Glide) -> Glide {
  Glide {
    ..glide,
    elapsed: if glide.elapsed < glide.frames { glide.elapsed + 1 } else { glide.frames },
  }
}

// `script` has the cues as they were listed, and `cues` has them by their frames.
pub type Knobs {
  glides: List<Glide>,
  pub readonly script: ProofOnly<List<Cue>>,
  cues: Map<Size, List<Cue>>,
  pub readonly frame: Size = 0,
}
  claim every frame: Size {
    (@cues.get(frame) else []) == @script.filter(cue => cue.at == frame)
  }

pub fn Knobs.new(levels: [u8], cues: [Cue]) -> Knobs {
  claim result.frame == 0 and result.script == cues and result.glides.size == levels.size
  claim every knob, level in levels {
    result.glides[knob]
      == after_cues(Glide { from: level, to: level }, knob, cues.filter(cue => cue.at == 0))
  }

  var knobs = Knobs {
    glides: levels.map(level => Glide { from: level, to: level }),
    script: proof_only(cues),
    cues: cues.group_by(cue => cue.at),
  }

  knobs.start_due_cues()
  knobs
}

pub fn Knobs.level(self, knob: Size) -> u8 {
  claim result == @glides[knob].level()

  @glides[knob].level()
}

// Starts from wherever the knob is, even if that's partway through another move.
pub fn Knobs.turn(edit self, knob: Size, to: u8, over: u32) {
  claim @glides[knob].level() == if over == 0 { to } else { (old @glides)[knob].level() }
  claim @glides[knob].to == to and @glides[knob].frames == over and @glides[knob].elapsed == 0
  claim every other in 0..@glides.size { other == knob or @glides[other] == (old @glides)[other] }
  claim @frame == old @frame and @script == old @script

  @glides[knob].set_off(to, over)
}

// Every glide takes one step, and then the new frame's moves start, and no others.
pub fn Knobs.advance(edit self) {
  claim @frame == old @frame + 1 and @script == old @script and @glides.size == old @glides.size
  claim every knob, glide in old @glides {
    @glides[knob] == after_cues(a_frame_later(glide), knob, @script.filter(cue => cue.at == @frame))
  }

  @frame += 1
  for edit glide in @glides { glide.advance() }
  @start_due_cues()
}

fn Knobs.start_due_cues(edit self) {
  claim @frame == old @frame and @script == old @script and @glides.size == old @glides.size
  claim every knob, glide in old @glides {
    @glides[knob] == after_cues(glide, knob, @script.filter(cue => cue.at == @frame))
  }

  due = @cues.get(@frame) else return
  for n, cue in due {
    invariant every knob, glide in old @glides {
      @glides[knob] == after_cues(glide, knob, due[..n])
    }

    @glides[cue.knob].set_off(cue.to, cue.over)
  }
}
