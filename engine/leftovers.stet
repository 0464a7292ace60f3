// Clips that a change of patch has finished with. Giving back gigabytes at once would hold up the
// next frame, so a long delay's are given back over several frames.

import ./backlog { Clip }

// Each pile goes this many times as fast as it was recorded, so they can't build up.
const clips_at_once = 32

pub type Leftovers { pub readonly piles: List<Deque<Clip>> = [] }

pub fn Leftovers.new() -> Leftovers { Leftovers {} }

pub fn Leftovers.add(edit self, take clips: List<Clip>) {
  if clips.size > clips_at_once { @piles.push(Deque.of(clips)) }
}

// The oldest go first, since a backlog may share the others for a while yet.
pub fn Leftovers.give_some_back(edit self) {
  @piles.retain(pile => pile.size > clips_at_once)
  for edit pile in @piles {
    for _ in 0..clips_at_once { pile.pop_front() }
  }
}
