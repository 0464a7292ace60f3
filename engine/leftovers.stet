// Clips that a change of patch has finished with. Giving back gigabytes at once would hold up the
// show, so each frame gives back a few, however many delays they came from.

import ./backlog { Clip }

const clips_at_once = 32

// Each pile has its oldest clip first, and none is empty.
pub type Piles = Deque<Deque<Clip>>

// Each kind is given back at its own pace, so that many cheap clips never hurry the costly ones.
pub type Leftovers {
  // Pictures from tapes, where each is only once, and from backlogs, which often share them.
  pub readonly recorded: Piles = Deque(),
  pub readonly held: Piles = Deque(),

  pub readonly rows: Piles = Deque(),
}

pub fn Leftovers.new() -> Leftovers { Leftovers {} }

pub fn Leftovers.is_empty(self) -> Bool {
  @recorded.is_empty() and @held.is_empty() and @rows.is_empty()
}

pub fn Leftovers.add_recorded(edit self, take clips: List<Clip>) {
  pile_up(clips, edit @recorded, edit @rows)
}

pub fn Leftovers.add_held(edit self, take clips: List<Clip>) {
  pile_up(clips, edit @held, edit @rows)
}

fn pile_up(take clips: List<Clip>, edit pictures: Piles, edit rows: Piles) {
  var of_pictures = Deque<Clip>(), of_rows = Deque<Clip>()
  for clip in take clips {
    if clip is :rows(_) { of_rows.push_back(clip) } else { of_pictures.push_back(clip) }
  }

  if not of_pictures.is_empty() { pictures.push_back(of_pictures) }
  if not of_rows.is_empty() { rows.push_back(of_rows) }
}

// How many recordings, and how many delays of them, will hold one more frame after the next.
pub data Growth { tapes: Int, taps: Int, reels: Int, slow_taps: Int }

// Comes before a frame. Besides the usual few, it gives back as many clips as that frame could
// leave after a later change, so they can't build up. That's one for each recording that's still
// growing, and one for each channel of such a delay.
pub fn Leftovers.give_some_back(edit self, growth: Growth) {
  // Even a gray delay is held as three channels, if the next patch gives it color.
  give_back(edit @recorded, clips_at_once + growth.tapes)
  give_back(edit @held, clips_at_once + 3 * growth.taps)
  give_back(edit @rows, clips_at_once + growth.reels + 3 * growth.slow_taps)
}

// The piles take turns, and their oldest go first, since a backlog may share the others for a while
// yet.
fn give_back(edit piles: Piles, count: Int) {
  for _ in 0..count {
    var pile = piles.pop_front() else return
    pile.pop_front()
    if not pile.is_empty() { piles.push_back(pile) }
  }
}
