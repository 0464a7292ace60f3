// Where each knob is in the frame that's drawn next.

// A knob's steady trip from one level to another. A knob at rest has finished one.
type Glide { from: u8, to: u8, frames: u32 = 0, elapsed: u32 = 0 } where elapsed <= frames

fn Glide.level(self) -> u8 {
  claim min(@from, @to) <= result <= max(@from, @to)
  claim if @elapsed == @frames { result == @to } else if @elapsed == 0 { result == @from }

  if @elapsed == @frames { return @to }
  u8(Int(@from) + (Int(@to) - Int(@from)) * Int(@elapsed) / Int(@frames))
}

fn Glide.advance(edit self) {
  claim @from == old @from and @to == old @to and @frames == old @frames
  claim @elapsed == min(old @elapsed + 1, @frames)

  // It never turns back.
  claim (Int(@to) - @level()).abs() <= (Int(@to) - (old self).level()).abs()

  if @elapsed < @frames { @elapsed += 1 }
}

// A timed move of the knob that has this number.
pub data Cue { knob: Size, at: Size, to: u8, over: u32 }

// The cues that are still to come have the earliest last.
pub type Knobs { glides: List<Glide>, cues: List<Cue>, frame: Size = 0 }

pub fn Knobs.new(levels: [u8], cues: [Cue]) -> Knobs {
  var knobs = Knobs {
    glides: levels.map(level => Glide { from: level, to: level }),
    cues: cues.sorted_by(cue => cue.at).reversed(),
  }

  knobs.start_due_cues()
  knobs
}

pub fn Knobs.level(self, knob: Size) -> u8 { @glides[knob].level() }

// Starts from wherever the knob is, even if that's partway through another move.
pub fn Knobs.turn(edit self, knob: Size, to: u8, over: u32) {
  claim @level(knob) == if over == 0 { to } else { (old self).level(knob) }
  claim @glides[knob].to == to and @glides[knob].frames == over and @glides[knob].elapsed == 0
  claim every other in 0..@glides.size { other == knob or @glides[other] == (old @glides)[other] }

  @glides[knob] = Glide { from: @level(knob), to, frames: over }
}

pub fn Knobs.advance(edit self) {
  @frame += 1
  for edit glide in @glides { glide.advance() }
  @start_due_cues()
}

fn Knobs.start_due_cues(edit self) {
  while @cues.last() is some(cue) and cue.at <= @frame {
    decreases @cues.size

    @turn(cue.knob, cue.to, cue.over)
    _ = @cues.pop()
  }
}
