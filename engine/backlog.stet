// What one channel of a kept delay shows after a change of patch, until the new patch's own
// recording is old enough. Delays that shared a recording share its memory, which is given back
// once the last of them has shown it.

import parallel
import ../patch { Age, Channel }
import ./grid { Grid }
import ./reel { Rows }
import ./strips { Strip }
import ./tape { Picture }

// One or more frames, as they were recorded. A color has three planes, and a gray has one.
pub type Clip = rows(Rows) | gray(Frozen<Picture>) | color(Frozen<Picture>)

fn Clip.frames(self) -> Age {
  if self is :rows(rows) { rows.count } else { 1 }
}

// Rows that have no more levels than this are joined, or else a change on every frame would leave a
// clip for each.
const few_levels = 256

// The delay's length reaches back past the `held` frames that are in the clips, to `blanks` older
// ones that it never had.
pub type Backlog {
  blanks: Int = 0,
  pub readonly held: Size = 0,

  // The oldest is first.
  clips: Deque<Clip> = Deque(),

  // For each clip, how many frames had been added once it was, including any that have since been
  // forgotten. That lets a frame be found without counting through them all.
  ends: Deque<Int> = Deque(),
}

pub fn Backlog.new() -> Backlog { Backlog {} }

// Returns a clip that starts with the frame from `age` frames before the change, if it holds that.
pub fn Backlog.frame(self, age: Int) -> Clip? {
  claim (result is not none) == (1 <= age <= @held)

  if not 1 <= age <= @held { return none }

  number = @frames_added() - age
  at = @find(number)
  :rows(rows) = @clips[at] else return @clips[at]
  count = @ends[at] - number
  :rows(Rows { ..rows, first: rows.first + rows.count - count, count })
}

fn Backlog.frames_added(self) -> Int { @ends.last() else 0 }

// Returns the place of the first clip that ends after this frame.
fn Backlog.find(self, number: Int) -> Size {
  var low = 0, high = @ends.size
  while low < high {
    middle = (low + high) / 2
    if @ends[middle] > number { high = middle } else { low = middle + 1 }
  }

  low
}

// Moves on by a frame.
pub fn Backlog.advance(edit self) {
  claim @blanks + @held == old @blanks + old @held - 1

  if @blanks > 0 { @blanks -= 1 } else { _ = @keep_newest(@held - 1) }
}

// Adds what was recorded since the last change, from the oldest to the newest, and gives the delay
// its new length. Returns the clips that it has no more use for.
pub fn Backlog.carry_on(
  edit self,
  recorded: [Clip],
  old_length: Age,
  new_length: Age,
) -> List<Clip> {
  // It runs out just as the new recording is old enough, and has nothing that the delay didn't
  // hold.
  claim @blanks + @held == new_length and @held <= old_length

  // The recording may be longer than this delay was, for the sake of another.
  kept = min(old_length, new_length)
  for clip in recorded.last_items(kept) { @push(clip) }
  forgotten = @keep_newest(min(kept, @held))
  @blanks = new_length - @held
  forgotten
}

pub fn Backlog.into_clips(take self) -> List<Clip> { (take @clips).into_list() }

fn Backlog.push(edit self, take clip: Clip) {
  end = @frames_added() + clip.frames()
  @held += clip.frames()
  if @clips.last() is some(:rows(earlier))
      and clip is :rows(later)
      and join(earlier, later) is some(rows) {
    @clips[@clips.size - 1] = :rows(rows)
    @ends[@ends.size - 1] = end
  } else {
    @clips.push_back(clip)
    @ends.push_back(end)
  }
}

fn join(earlier: Rows, later: Rows) -> Rows? {
  (row_size, count) = (later.row_size, earlier.count + later.count)
  if earlier.row_size != row_size or count * row_size > few_levels { return none }

  Rows { block: Frozen.of(concat([earlier.levels(), later.levels()])), row_size, first: 0, count }
}

fn Backlog.keep_newest(edit self, frames: Size) -> List<Clip> {
  claim @held == min(old @held, frames) and @blanks == old @blanks

  var forgotten = List<Clip>()
  while @held > frames {
    decreases @held

    extra = @held - frames
    if edit @clips[0] is :rows(rows) and rows.count > extra {
      (rows.first, rows.count, @held) = (rows.first + extra, rows.count - extra, frames)
    } else {
      @held -= @clips[0].frames()
      forgotten.push(@clips.remove(0))
      @ends.pop_front()
    }
  }

  forgotten
}

// Returns the picture that has these channels of these clips' first frames as its planes. It only
// has to be made if the delay was recorded in another way then, as when it was slow or gray.
pub fn picture_of(planes: [(Clip, Channel)], grid: Grid) -> Frozen<Picture> {
  // A delay only has one color recorded in each frame.
  match planes {
    [(:gray(picture), _)] | [(:color(picture), _), (:color(_), _), (:color(_), _)] => return picture
    else => {}
  }

  var picture = List<Strip>.filled(grid.bands(), [])
  parallel.each_index(grid.bands(), band => { picture[band] = strip_of(planes, grid, band) })
  Frozen.of(picture)
}

fn strip_of(planes: [(Clip, Channel)], grid: Grid, band: Size) -> Strip {
  var strip = strips.black(grid, planes.size)
  for plane, (clip, channel) in planes {
    match clip {
      :gray(picture) => strips.copy_plane(edit strip, plane, grid, picture[band], 0)
      :color(picture) => strips.copy_plane(edit strip, plane, grid, picture[band], Int(channel))
      :rows(rows) => strips.fill_plane(edit strip, plane, grid, band, line => {
        rows.levels()[if rows.row_size == 1 { 0 } else { line }]
      })
    }
  }

  strip
}
