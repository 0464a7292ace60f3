// The finished frames that delays read. A frame only gets here once it's whole, so there's no way
// to read the one that's being drawn.

import ./grid { Side }

// How a recorded frame is laid out. It has a track for each signal that's delayed, and the tracks
// are side by side, so that a run of lines is one run of memory. Each has a border of black pixels,
// which is what a delay sees beyond the picture's edge.
pub data Layout { width: Side, height: Side, tracks: Size }

// The number of pixels from one line to the next. With no tracks, a line still has one, so that a
// frame can be cut into bands like any other.
pub fn Layout.stride(self) -> Int { max(@tracks * (@width + 2), 1) }

// Where a track's left border is in a line.
pub fn Layout.track_start(self, track: Size) -> Int { track * (@width + 2) }

// A pixel is read along with those to its right and below it, even if it's in the border.
pub fn Layout.frame_size(self) -> Int { (@height + 3) * @stride() + 1 }

pub type Tape {
  pub readonly layout: Layout,

  // How many frames are kept. Their memory is only taken as they're recorded.
  length: Int,

  // The newest is first.
  frames: Deque<List<u32>> = Deque(),
  spare: List<u32>? = none,
}

pub fn Tape.new(layout: Layout, length: Int) -> Tape {
  claim every age: Int { result.frame(age) is none }

  Tape { layout, length }
}

// Returns the frame from `age` frames before the one that's being drawn, if there was one.
pub fn Tape.frame(self, age: Int) -> [u32]? {
  if age < 1 { return none }
  try @frames.get(age - 1)
}

// Returns memory to record a frame in. Its borders are black, and the rest has to be written.
pub fn Tape.take_blank(edit self) -> List<u32> {
  claim @length == old @length and identical(@frames, old @frames)

  @spare.take() else List.filled(@layout.frame_size(), u32(0))
}

pub fn Tape.add(edit self, take finished: List<u32>) {
  claim @length == old @length
  claim if @length >= 1 { @frame(1) == (old finished)[..] }
  claim every age in 2..@length + 1 { @frame(age) == (old self).frame(age - 1) }

  @frames.push_front(finished)
  if @frames.size > @length { @spare = @frames.pop_back() }
}
