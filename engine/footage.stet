// The picture that a per-pixel delay shows in one frame, wherever that's kept.

import ./strips { Strip }
import ./tape { Picture }

pub type Footage =
  | recorded([Strip])         // one of this patch's finished frames
  | overwritten(track: Size)  // the same, but this frame is being recorded over it
  | held(Frozen<Picture>)     // a frame from an earlier patch
  | black

// Returns the band that a still delay plays. `recording` is that band's strip of each track. The
// tiles that are about to be recorded over are intact, since a plane's still delays come first.
pub inline fn Footage.strip(self, band: Size, recording: [Strip], black: [u8]) -> [u8] {
  claim match self {
    :recorded(picture) => result == picture[band][..]
    :overwritten(track) => result == recording[track][..]
    :held(picture) => result == picture.value[band][..]
    :black => result == black
  }

  match self {
    :recorded(picture) => picture[band][..]
    :overwritten(track) => recording[track][..]
    :held(picture) => picture[band][..]
    :black => black
  }
}

// Returns the whole picture, which a moving delay needs, or none if it's black.
pub fn Footage.picture(self) -> [Strip]? {
  proved require self is not :overwritten(_)

  match self {
    :recorded(picture) => picture
    :held(picture) => picture.value[..]
    :overwritten(_) | :black => none
  }
}
