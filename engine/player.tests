import ../notation

// Delays of this many frames: a gray and a color picture, and a signal that's per line.
fn delays_of(frames: Int) -> Patch {
  notation.parse("""
    x = saw across=1 speed=0.1
    y = saw down=1 speed=0.1
    c = saw across=1 phase=#0055aa
    gray = delay x frames={frames}
    lines = delay y frames={frames}
    color = delay c frames={frames} zoom=0.9
    screen = mix gray lines color
    """)
}

fn Player.play(edit self, frames: Int) {
  var rgba = List.filled(4 * @grid.width * @grid.height, u8(0))
  for _ in 0..frames { @draw(edit rgba) }
}

// The frames that are kept from earlier patches, in all five channels.
fn Player.frames_held(self) -> Int { @backlogs.values().sum(each => each.held) }

fn Player.clips_left_over(self) -> Int { @leftovers.piles.sum(pile => pile.size) }

fn after(frames: Int, design: Patch) -> Player {
  var player = Player.new(Circuit.new(design), 2, 2, 1 << 20)
  player.play(frames)
  player
}

test "each frame from an earlier patch is given back once it has been shown" {
  var player = after(20, delays_of(10))
  player.change(delays_of(8), 1 << 20)
  for left in reverse 0..8 {
    player.play(1)
    expect player.frames_held() == 5 * left
  }

  expect player.backlogs.is_empty() and player.clips_left_over() == 0
}

test "what a long delay forgets is given back over a few frames, whatever changes follow" {
  var player = after(200, delays_of(200))
  player.change(delays_of(199), 1 << 20)
  player.change(each(delays_of(1), notation.parse("screen = 9")), 1 << 20)
  expect player.frames_held() <= 5 and player.clips_left_over() >= 400

  for frame in 0..7 {
    player.change(delays_of(1 + frame % 2), 1 << 20)
    player.play(1)
  }

  expect player.clips_left_over() == 0
}

test "what's kept doesn't grow with the number of changes" {
  var player = after(0, delays_of(40))
  for change in 0..300 {
    player.change(delays_of(40 + change % 2), 1 << 20)
    player.play(change % 3)
    expect player.frames_held() <= 5 * 40 and player.clips_left_over() == 0
  }
}

const colored_rings = "sine rings=3 speed=0.01 phase=#0055aa"

fn chain(count: Size, frames: Age) -> Patch {
  var text = "d0 = {colored_rings}\nscreen = d{count}"
  for n in 0..count { text.add("\nd{n + 1} = delay d{n} frames={frames}") }
  notation.parse(text)
}

test "many delays that are dropped are given back no faster than one long one" {
  (count, frames) = each((1, 960), (16, 60), (32, 30))
  var player = after(max(frames, 70), chain(count, frames))
  player.change(notation.parse("screen = 0"), 1 << 20)
  for left in reverse 0..=30 {
    expect player.clips_left_over() == 32 * left
    player.play(1)
  }
}
