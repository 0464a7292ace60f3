// A run writes to more places than the processor can follow by itself. So a little of that memory
// is fetched into the cache between steps, where the wait for it overlaps their arithmetic.

import ./bank { Run, run_length }
import ./grid { Grid }
import ./plan { Track }
import ./strips { Strip }

// Each is a kilobyte, which is about as much as a core can have on its way at once.
pub type Target = lines(first: Int) | plane(track: Size, plane: Size)

pub fn targets(tracks: [Track]) -> List<Target> {
  var all = List<Target>()
  for number, track in tracks {
    for plane in 0..track.planes { all.push(:plane(number, plane)) }
  }

  for first in 0..8 by 2 { all.push(:lines(first)) }
  all
}

// The screen's lines are written by a run's last step. A plane may be needed by its first, so
// that's fetched for the next run.
pub inline fn warm(target: Target, rgba: [u8], recording: [Strip], grid: Grid, run: Run) {
  match target {
    :lines(first) => for line in 0..2 {
      start = 4 * grid.width * (first + line) + 32 * run.first
      for n in 0..run_length / 2 { rgba.prefetch(start + 64 * n) }
    }
    :plane(track, plane) => {
      (strip, start) =
        (recording[track][..], strips.tile_start(grid, plane, run.first + run_length))
      for n in 0..run_length { strip.prefetch(start + 64 * n) }
    }
  }
}
