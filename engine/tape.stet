// The finished frames of one signal, which its delays read. A frame only gets here once it's whole,
// so there's no way to read the one that's being drawn.

import ../patch { Age }
import ./strips { Strip }

// A recorded frame, with a strip for each band.
pub type Picture = List<Strip>

pub type Tape {
  pub readonly bands: Size,

  // How many frames are kept. Their memory is only taken as they're recorded.
  pub readonly length: Age,

  // Whether a frame is recorded over the oldest one, instead of beside it.
  pub readonly overwrites_oldest: Bool,

  // The newest is first.
  frames: Deque<Picture> = Deque(),
  spare: Picture? = none,

  // Every frame that has ever been added, with the newest first, and whether a blank is out.
  pub readonly past: ProofOnly<List<Picture>> = proof_only([]),
  pub readonly is_recording: ProofOnly<Bool> = proof_only(false),
}
  claim @frames.size == min(@past.size, @reach())
  claim every n in 0..@frames.size { @frames[n] == @past[n] }
  claim not @overwrites_oldest or @spare is none
  claim every picture in @past { picture.size == @bands }
  claim if @spare is some(picture) { picture.size == @bands }

// The age of the oldest frame that can be read.
pub spec fn Tape.reach(self) -> Int {
  if @overwrites_oldest and @is_recording { @length - 1 } else { @length }
}

pub fn Tape.new(bands: Size, length: Age, overwrites_oldest: Bool) -> Tape {
  claim every age: Int { result.frame(age) is none }
  claim result.past.size == 0 and not result.is_recording
  claim result.length == length
    and result.overwrites_oldest == overwrites_oldest
    and result.bands == bands

  Tape { bands, length, overwrites_oldest }
}

// Returns the frame from `age` frames before the one that's being drawn, if there was one.
pub fn Tape.frame(self, age: Int) -> [Strip]? {
  claim (result is not none) == (1 <= age <= min(@past.size, @reach()))
  claim if result is some(picture) { picture == @past[age - 1] }

  if age < 1 { return none }
  try @frames.get(age - 1)
}

// Whether the next frame will take more memory, since there's no old one to record over.
pub fn Tape.is_growing(self) -> Bool {
  if @overwrites_oldest { @frames.size < @length } else { @spare is none }
}

// Returns a frame to record over, which is its oldest if it's full and overwrites that. A new one's
// strips are empty, so that the cores can share the work of making them.
pub fn Tape.take_blank(edit self) -> Picture {
  proved require not @is_recording
  claim @length == old @length
    and @overwrites_oldest == old @overwrites_oldest
    and @bands == old @bands
  claim @is_recording and @past == old @past
  claim if not @overwrites_oldest { identical(@frames, old @frames) }
  claim every age in 1..@length { @frame(age) == (old self).frame(age) }
  claim if @overwrites_oldest and old @frames.size == @length {
    (old self).frame(@length) == result[..]
  }

  claim result.size == @bands
  claim if @overwrites_oldest {
    every band, strip in result { strip == @oldest_strip(band) }
  }

  @is_recording = proof_only(true)
  if @overwrites_oldest and @frames.size == @length and @frames.pop_back() is some(oldest) {
    return oldest
  }

  @spare.take() else List<Strip>.filled(@bands, [])
}

// A band of the frame that's as old as the tape is long. It's empty if there isn't one yet.
pub spec fn Tape.oldest_strip(self, band: Int) -> [u8] {
  picture = @past.get(@length - 1) else return []
  picture.get(band) else []
}

pub fn Tape.add(edit self, take finished: Picture) {
  proved require @is_recording and finished.size == @bands
  claim @length == old @length
    and @overwrites_oldest == old @overwrites_oldest
    and @bands == old @bands
  claim not @is_recording and @past == [old finished] + old @past
  claim @frame(1) == (old finished)[..]
  claim every age in 2..@length + 1 { @frame(age) == (old self).frame(age - 1) }

  (@past, @is_recording) = (proof_only([finished] + @past), proof_only(false))
  @frames.push_front(finished)
  if @frames.size > @length { @spare = @frames.pop_back() }
}

// Returns all the frames that it has, from the oldest to the newest. The spare is the one that's
// just too old to be read.
pub fn Tape.into_pictures(take self) -> List<Picture> {
  Tape { frames, spare, .. } = take self
  var pictures = frames.into_list()
  if take spare is some(oldest) { pictures.push(oldest) }
  pictures.reverse()
  pictures
}
