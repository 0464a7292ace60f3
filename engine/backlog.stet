// What one channel of a kept delay shows after a change of patch, until the new patch's own
// recording is old enough. Delays that shared a recording share its memory, which is given back
// once the last of them has shown it.

import parallel
import ../patch { Age, Channel }
import ./grid { Grid }
import ./reel { Rows }
import ./strips { Strip }
import ./tape { Picture }

// One or more frames, as they were recorded. A color has three planes, and a gray has one.
pub type Clip = rows(Rows) | gray(Frozen<Picture>) | color(Frozen<Picture>)

fn Clip.frames(self) -> Age {
  if self is :rows(rows) { rows.count } else { 1 }
}

// Rows that have no more levels than this are joined, or else a change on every frame would leave a
// clip for each.
const few_levels = 256

// The frames that are to come: `blanks` black ones, and then the `held` that are in the clips.
pub type Backlog { blanks: Size = 0, pub readonly held: Size = 0, clips: Deque<Clip> = Deque() }

pub fn Backlog.new() -> Backlog { Backlog {} }

// Returns the clip that starts with the frame to show now, or none if that's black.
pub fn Backlog.due(self) -> read Clip? {
  if @blanks > 0 { return none }
  try @clips.first()
}

// Moves on by a frame.
pub fn Backlog.advance(edit self) {
  claim @blanks + @held == old @blanks + old @held - 1

  if @blanks > 0 { @blanks -= 1 } else { _ = @keep_newest(@held - 1) }
}

// Adds what was recorded since the last change, from the oldest to the newest, and gives the delay
// its new length. Returns the clips that it has no more use for.
pub fn Backlog.carry_on(edit self, recorded: [Clip], old_age: Age, new_age: Age) -> List<Clip> {
  // It runs out just as the new recording is old enough, and has nothing that the delay didn't
  // hold.
  claim @blanks + @held == new_age and @held <= old_age

  // The recording may be longer than this delay was, for the sake of another.
  kept = min(old_age, new_age)
  for clip in recorded.last_items(kept) { @push(clip) }
  forgotten = @keep_newest(kept)
  @blanks = new_age - @held
  forgotten
}

pub fn Backlog.into_clips(take self) -> List<Clip> { (take @clips).into_list() }

fn Backlog.push(edit self, take clip: Clip) {
  @held += clip.frames()
  if @clips.last() is some(:rows(earlier))
      and clip is :rows(later)
      and join(earlier, later) is some(rows) {
    @clips[@clips.size - 1] = :rows(rows)
  } else {
    @clips.push_back(clip)
  }
}

fn join(earlier: Rows, later: Rows) -> Rows? {
  (row_size, count) = (later.row_size, earlier.count + later.count)
  if earlier.row_size != row_size or count * row_size > few_levels { return none }

  Rows { block: Frozen.of(concat([earlier.levels(), later.levels()])), row_size, first: 0, count }
}

fn Backlog.keep_newest(edit self, frames: Size) -> List<Clip> {
  claim @held == min(old @held, frames) and @blanks == old @blanks

  var forgotten = List<Clip>()
  while @held > frames {
    decreases @held

    extra = @held - frames
    if edit @clips[0] is :rows(rows) and rows.count > extra {
      (rows.first, rows.count, @held) = (rows.first + extra, rows.count - extra, frames)
    } else {
      @held -= @clips[0].frames()
      forgotten.push(@clips.remove(0))
    }
  }

  forgotten
}

// Returns the picture that has these channels of these clips' first frames as its planes. It only
// has to be made if the delay was recorded in another way then, as when it was slow or gray.
pub fn picture_of(planes: [(Clip, Channel)], grid: Grid) -> Frozen<Picture> {
  // A delay only has one color recorded in each frame.
  match planes {
    [(:gray(picture), _)] | [(:color(picture), _), (:color(_), _), (:color(_), _)] => return picture
    else => {}
  }

  var picture = List<Strip>.filled(grid.bands(), [])
  parallel.each_index(grid.bands(), band => { picture[band] = strip_of(planes, grid, band) })
  Frozen.of(picture)
}

fn strip_of(planes: [(Clip, Channel)], grid: Grid, band: Size) -> Strip {
  var strip = strips.black(grid, planes.size)
  for plane, (clip, channel) in planes {
    match clip {
      :gray(picture) => strips.copy_plane(edit strip, plane, grid, picture[band], 0)
      :color(picture) => strips.copy_plane(edit strip, plane, grid, picture[band], Int(channel))
      :rows(rows) => strips.fill_plane(edit strip, plane, grid, band, line => {
        rows.levels()[if rows.row_size == 1 { 0 } else { line }]
      })
    }
  }

  strip
}
