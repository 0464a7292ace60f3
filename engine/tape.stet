// The finished frames of one signal, which its delays read. A frame only gets here once it's whole,
// so there's no way to read the one that's being drawn.

import ./strips { Strip }

// A recorded frame, with a strip for each band.
pub type Picture = List<Strip>

pub type Tape {
  bands: Size,

  // How many frames are kept. Their memory is only taken as they're recorded.
  pub readonly length: Int,

  // Whether a frame is recorded over the oldest one, instead of beside it.
  pub readonly is_looped: Bool,

  // The newest is first.
  frames: Deque<Picture> = Deque(),
  spare: Picture? = none,
}

pub fn Tape.new(bands: Size, length: Int, is_looped: Bool) -> Tape {
  claim every age: Int { result.frame(age) is none }

  Tape { bands, length, is_looped }
}

// Returns the frame from `age` frames before the one that's being drawn, if there was one.
pub fn Tape.frame(self, age: Int) -> [Strip]? {
  if age < 1 { return none }
  try @frames.get(age - 1)
}

// Returns a frame to record over, which for a full loop is its oldest. A new one's strips are
// empty, so that the cores can share the work of making them.
pub fn Tape.take_blank(edit self) -> Picture {
  claim @length == old @length
  claim if not @is_looped { identical(@frames, old @frames) }
  claim every age in 1..@length { @frame(age) == (old self).frame(age) }
  claim if @is_looped and old @frames.size == @length and @length >= 1 {
    (old self).frame(@length) == result[..]
  }

  if @is_looped and @frames.size == @length and @frames.pop_back() is some(oldest) { return oldest }
  @spare.take() else List<Strip>.filled(@bands, [])
}

pub fn Tape.add(edit self, take finished: Picture) {
  claim @length == old @length
  claim if @length >= 1 { @frame(1) == (old finished)[..] }
  claim every age in 2..@length + 1 { @frame(age) == (old self).frame(age - 1) }

  @frames.push_front(finished)
  if @frames.size > @length { @spare = @frames.pop_back() }
}
