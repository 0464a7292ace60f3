// Ordinary tests run vector code a lane at a time, on one core. test/built.sh builds this program,
// so that the code that ships is compared with the plain version too, and at real sizes.

import vidsynth { Color, Frame, Move, Side, Synth }
import ./compare { first_difference, first_difference_in_set, first_wrong_rate, is_playable }
import ./gated_patch { gated_patch }
import ./random_patch { random_lens, random_patch, random_turns }
import ./random_set { random_edits, random_songs }
import ./slow_patch { slow_patch }

const feedback = """
  seed = sine rings=9 arms=3 phase=#0055aa
  echo = delay screen zoom=1.1 turn=7
  screen = add seed echo
  """

const demo_patches = embed "../demo/patches/"

fn main() {
  for seed in 0..120 { check(random_patch(u64(seed)), 30 + seed, 130 - seed, 5) }
  for seed in 0..6 {
    check(random_patch(u64(seed)), 16_384, 2, 4)
    check(random_patch(u64(seed)), 2, 16_384, 4)
  }

  for seed in 120..160 {
    check(random_patch(u64(seed)), 230 + seed, 8 * (seed % 7 + 6), 5)
  }

  for seed in u64(160)..220 {
    check(random_patch(seed, 18), 19, 18, 40, random_turns(seed, 40))
  }

  for seed in u64(0)..150 {
    check(gated_patch(seed), if seed < 20 { 136 } else { 8 }, 24, 4)
  }

  for seed in u64(0)..400 {
    text = slow_patch(seed, 9)
    if is_playable(text) { check(text, 9, 18, 24, random_turns(seed, 24)) }
  }

  for seed in u64(0)..150 { check(random_lens(seed), 141, 43, 2) }
  for seed in u64(150)..170 {
    check(random_lens(seed), 16_383, 3, 2)
    check(random_lens(seed), 3, 16_383, 2)
  }

  for (_, patch) in demo_patches { check(patch.utf8_lossy(), 272, 72, 18) }

  for seed in u64(0)..1_500 { check_set(random_edits(seed, 40, 66, 6), 2, 2, seed) }
  for seed in u64(0)..100 {
    check_set(random_edits(seed, 24, 40, 3), 11, 19, seed)
    check_set(random_songs(seed, 10, 4), 11, 19, seed)
  }

  for seed in u64(100)..106 { check_set(random_edits(seed, 16, 26, 3), 139, 35, seed) }

  check(feedback, 1920, 1080, 2)
  check_largest_screen()
  check_longest_slow_delay()
  check_long_sweep("down=37", 1, 16_384, 1_024)
  check_long_sweep("rings=9", 1920, 1080, 30)
  check_idle_edits()
  check_audits()
}

// A schedule that fails its audit is a panic. Nothing is drawn here, so many more can be tried.
fn check_audits() {
  for seed in u64(0)..5_000 {
    _ = Synth.new(vidsynth.parse(random_patch(seed)), 1, 1)
    _ = Synth.new(vidsynth.parse(gated_patch(seed)), 1, 1)
    if first_wrong_rate(slow_patch(seed)) is some(description) { panic("{description}") }
  }
}

fn check(text: Str, width: Side, height: Side, frames: Int, turns: [Move] = []) {
  if first_difference(text, width, height, frames, turns) is some(description) {
    panic("{description}")
  }
}

fn check_set(texts: [Text], width: Side, height: Side, seed: u64) {
  if first_difference_in_set(texts, width, height, seed) is some(description) {
    panic("{description}")
  }
}

// This is too large for the plain version, so it uses a picture that's easy to work out.
fn check_largest_screen() {
  side = 16_384
  text = "x = ramp across\ny = ramp down\nramps = rgb x y 7\nscreen = delay ramps turn=180"
  var synth = Synth.new(vidsynth.parse(text), side, side)
  _ = synth.next_frame()
  check_turned_ramps(synth.next_frame())

  synth.change(vidsynth.parse("screen = delay 9 turn=180"))
  check_turned_ramps(synth.next_frame())
}

fn check_turned_ramps(frame: Frame) {
  for y in 0..frame.height {
    for x in 0..frame.width {
      if frame.pixel(x, y) != Color { red: u8(255 - x / 64), green: u8(255 - y / 64), blue: 7 } {
        panic("the largest screen is wrong at ({x}, {y})")
      }
    }
  }
}

// On the tallest screen, this is all that a limit of 64 MiB allows. Once it's full, the patch is
// changed now and then, in a way that shouldn't show.
fn check_longest_slow_delay() {
  (height, frames) = (16_384, 1_024)
  bars = "bars = sine down=37 speed=0.0123 phase=#0055aa\n"
  design = vidsynth.parse("{bars}screen = delay bars frames={frames}")
  var late = Synth.new(design, 1, height, 64 << 20)
  var now = Synth.new(vidsynth.parse("{bars}screen = bars"), 1, height)
  for frame in 0..3 * frames {
    if frame > frames and frame % 300 < 2 {
      late.change(vidsynth.parse("{bars}screen = delay bars frames={frames}\nidle = {frame % 2}"))
    }

    rgba = late.next_frame().rgba
    is_right = if frame < frames {
      rgba.chunks(4).all(pixel => pixel == [0, 0, 0, 255])
    } else {
      rgba == now.next_frame().rgba
    }

    if not is_right { panic("the longest slow delay is wrong on frame {frame}") }
  }
}

// The length jumps about on every frame, and the patch is changed now and then in a way that
// shouldn't show. Each frame has to be one that the delay's input had.
fn check_long_sweep(cycles: Str, width: Side, height: Side, length: Int) {
  ink = "ink = sine {cycles} speed=0.0123 phase=#0055aa\n"
  text = "{ink}lag = knob 0\nscreen = delay ink frames=lag:1..{length}"
  var late = Synth.new(vidsynth.parse(text), width, height)
  var now = Synth.new(vidsynth.parse("{ink}screen = ink"), width, height)
  black = checksum(late.next_frame())
  var inputs: List<u64> = [checksum(now.next_frame())]
  for frame in 1..3 * length {
    if frame % (length * 2 / 3) < 2 { late.change(vidsynth.parse("{text}\nidle = {frame % 2}")) }

    level = if frame % 3 == 0 { 255 } else { frame * 101 % 256 }
    late.turn("lag", u8(level))
    age = 1 + (length - 1) * level / 255
    if checksum(late.next_frame()) != (inputs.get(frame - age) else black) {
      panic("a sweep of {length} frames is wrong on frame {frame}")
    }

    inputs.push(checksum(now.next_frame()))
  }
}

fn checksum(frame: Frame) -> u64 {
  var sum: u64 = 0
  for pixel in frame.rgba.chunks(4) { sum = (sum ^ u64(pixel.load_le32(0))) *% 0x100_0000_01b3 }
  sum
}

// An edit to a module that isn't shown still has everything handed over.
fn check_idle_edits() {
  for (name, bytes) in demo_patches {
    text = bytes.utf8_lossy()
    var alone = Synth.new(vidsynth.parse(text), 1920, 1080), edited = copy alone
    for frame in 0..70 {
      if frame % 25 > 18 { edited.change(vidsynth.parse("{text}\nidle = {frame}")) }
      if edited.next_frame() != alone.next_frame() {
        panic("an edit altered frame {frame} of {name}")
      }
    }
  }
}
