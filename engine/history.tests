// How a history's memory is given back, as a player plays and changes its patch.

import ../patch { Patch }
import ../tests/chain { chain, colored_rings }
import ../tests/playing { patch_of }
import ./player { Player }

// Delays of this many frames: a gray and a color picture, and a signal that's per line.
fn delays_of(frames: Int) -> Patch {
  patch_of("""
    x = saw across=1 speed=0.1
    y = saw down=1 speed=0.1
    c = saw across=1 phase=#0055aa
    gray = delay x frames={frames}
    lines = delay y frames={frames}
    color = delay c frames={frames} zoom=0.9
    screen = mix gray lines color
    """)
}

fn Player.play(edit self, frames: Int) {
  var rgba = List.filled(4 * @grid.width * @grid.height, u8(0))
  for _ in 0..frames { @draw(edit rgba) }
}

// The frames that are kept from earlier patches, in all five channels.
fn Player.frames_held(self) -> Int { @history.backlogs.values().sum(each => each.held) }

fn clips_in(piles: leftovers.Piles) -> Int { piles.map(pile => pile.size).sum() }

fn Player.pictures_left_over(self) -> Int {
  clips_in(@history.leftovers.recorded) + clips_in(@history.leftovers.held)
}

fn Player.clips_left_over(self) -> Int { @pictures_left_over() + clips_in(@history.leftovers.rows) }

fn player_after(frames: Int, design: Patch) -> Player {
  var player = Player.new(Circuit.new(design), 2, 2, 1 << 20)
  player.play(frames)
  player
}

test "each frame from an earlier patch is given back once it has been shown" {
  var player = player_after(20, delays_of(10))
  player.change(delays_of(8), 1 << 20)
  for left in reverse 0..8 {
    player.play(1)
    expect player.frames_held() == 5 * left
  }

  expect player.history.backlogs.is_empty() and player.clips_left_over() == 0
}

test "what a long delay forgets is given back over a few frames, whatever changes follow" {
  var player = player_after(200, delays_of(200))
  player.change(delays_of(199), 1 << 20)
  player.change(each(delays_of(1), patch_of("screen = 9")), 1 << 20)
  expect player.frames_held() <= 5 and player.clips_left_over() >= 400

  // Four channels each forgot up to 199 pictures.
  for frame in 0..(4 * 199).ceil_div(32) {
    player.change(delays_of(1 + frame % 2), 1 << 20)
    player.play(1)
  }

  expect player.clips_left_over() == 0
}

test "what's kept doesn't grow with the number of changes" {
  var player = player_after(0, delays_of(40))
  for change in 0..300 {
    player.change(delays_of(40 + change % 2), 1 << 20)
    player.play(change % 3)
    expect player.frames_held() <= 5 * 40

    // Five clips from the last two frames, and one that each channel forgot, wait for a frame.
    expect player.clips_left_over() <= if change % 3 == 0 { 5 + 5 } else { 0 }
  }
}

test "many delays that are dropped are given back no faster than one long one" {
  (count, frames) = each((1, 960), (16, 60), (32, 30))
  var player = player_after(max(frames, 70), chain(count, frames))
  player.change(patch_of("screen = 0"), 1 << 20)
  for left in reverse 0..=30 {
    expect player.clips_left_over() == 32 * left
    player.play(1)
  }
}

// Some delays that are alike. They're in a chain, or else they all share one recording.
type Bunch { of: Ink, count: Many, frames: Many, is_moving: Bool, is_chain: Bool }
type Many = Int where 1 <= it <= 40
type Bunches = List<Bunch> where it.size <= 3

table Ink | wave: Str {
  color   | colored_rings
  gray    | "sine rings=3 speed=0.01"
  lines   | "sine down=3 speed=0.01 phase=#0055aa"
  pulse   | "sine speed=0.01"
}

fn bunched(bunches: [Bunch], more: Str = "") -> Patch {
  var lines: List<Text> = [more, "sum0 = 0"], sums = 0
  for b, bunch in bunches {
    lines.push("d{b}_0 = {bunch.of.wave}")
    for n in 1..=bunch.count {
      (source, zoom) = (if bunch.is_chain { n - 1 } else { 0 }, if bunch.is_moving { 2 } else { 1 })
      lines.push("d{b}_{n} = delay d{b}_{source} frames={bunch.frames} zoom={zoom}")
      lines.push("sum{sums + 1} = add sum{sums} d{b}_{n}")
      sums += 1
    }
  }

  patch_of("{lines.join("\n")}\nscreen = sum{sums}")
}

// A tape that doesn't overwrite its oldest frame has one more to record into.
fn Player.pictures_recorded(self) -> Int {
  @history.tapes.sum(tape => min(@history.played, tape.length + Int(not tape.overwrites_oldest)))
}

test "whatever delays are dropped or shortened, few pictures are given back at a time" (
  first: Bunches,
  second: Bunches,
  was_edited: Bool,
) {
  var player = player_after(42, bunched(first))
  if was_edited { player.change(bunched(first, "idle = 1"), 1 << 20) }

  // The change itself gives back none.
  pictures = player.pictures_recorded() + player.pictures_left_over()
  player.change(bunched(second), 1 << 20)
  expect player.pictures_left_over() >= pictures

  // A frame gives back more only while it takes memory for pictures of its own.
  for _ in 0..45 {
    (left, recorded) = (player.pictures_left_over(), player.pictures_recorded())
    player.play(1)
    more = if player.pictures_recorded() > recorded { 4 * player.circuit.plan.taps.size } else { 0 }
    expect min(left, 32) <= left - player.pictures_left_over() <= 64 + more
  }
}

// Plays a patch, edits it in some ways, and drops it for a frame, over and over. Returns how many
// clips each round leaves.
fn rounds(design: Patch, frames: Int, edits: [Patch]) -> List<Int> {
  var player = player_after(0, design)
  List.filled_by(5, _ => {
    player.change(design, 1 << 20)
    player.play(frames)
    for edited in edits { player.change(edited, 1 << 20) }
    player.change(bunched([]), 1 << 20)
    player.play(1)
    player.clips_left_over()
  })
}

test "what's left over doesn't build up, however many delays are dropped each time" (
  bunches: Bunches,
  frames: Many,
  was_edited: Bool,
) {
  // A gray that turns to color is held three times over.
  tinted = bunches.map(bunch => Bunch { ..bunch, of: :color })
  edits: List<Patch> = if was_edited { [bunched(tinted)] } else { [] }
  left = rounds(bunched(bunches), frames, edits)
  expect left[4] <= left[0]
}

expect rounds(chain(100, 10), 10, []).all(left => left <= 1_000)
