// The size limit: what a patch's delays count for, at the start and in a change.

import vidsynth { Patch, Rate, Side, Synth }
import ./chain { chain }
import ./playing { after, colors, patch_of, synth_of }

// Starts a patch in which that many different per-pixel signals are delayed by a frame.
fn start_chain(count: Size, width: Side, height: Side) -> Synth {
  Synth.new(chain(count, 1, "ramp across"), width, height)
}

// A frame of these is 7.97 GiB.
expect start_chain(1_032, 1_920, 1_080) succeeds

// And these are exactly 8 GiB, and 9.
expect start_chain(8, 16_384, 16_384) succeeds
expect start_chain(9, 16_384, 16_384) fails :too_large(_)

type ManyDelays = Int where 17 <= it <= 60
type WideSide = Int where 8_192 <= it <= 16_384

test "a patch is too large only once a frame of its delayed signals passes 8 GiB" (
  count: ManyDelays,
  width: WideSide,
) {
  tallest = (8 << 30) / (4 * count * width)
  expect start_chain(count, width, tallest) succeeds
  expect start_chain(count, width, tallest + 1) fails :too_large(_)
}

test "every frame of a delay counts toward the size limit" {
  rings = "x = sine rings=3 speed=0.01 / screen = delay x"
  expect synth_of("{rings} frames=1035", 1_920, 1_080) succeeds
  expect synth_of("{rings} frames={each(1_036, 100_000)}", 1_920, 1_080) fails :too_large(_)
  expect synth_of("x = sine speed=0.01 / screen = delay x frames=100000", 1_920, 1_080) succeeds
}

// The signals that a drawn patch delays, and how often each changes.
table Delayed | rate: Rate {
  pulse       | :frame
  tint        | :frame
  bars        | :line
  shades      | :line
  columns     | :pixel
  mixed       | :pixel
}

type DrawnDelay { of: Delayed, frames: FewFrames, is_moving: Bool, is_shown: Bool }
type FewFrames = Int where 1 <= it <= 1_000
type SmallSide = Int where 1 <= it <= 200

// Its screen also shows a constant that is delayed by `spare_frames`, at 4 bytes each.
fn delaying(delays: [DrawnDelay], spare_frames: Int) -> Text {
  var text = """
    pulse = sine speed=0.1
    tint = rgb pulse 9 9
    bars = sine down=2
    shades = rgb pulse bars 9
    columns = sine across=2
    mixed = rgb pulse bars columns
    sum0 = delay 77 frames={spare_frames}
    screen = sum{delays.size}

    """

  for n, delay in delays {
    text.add("d{n} = delay {delay.of.name} frames={delay.frames}")
    text.add(if delay.is_moving { " turn=5\n" } else { "\n" })
    text.add("sum{n + 1} = add sum{n} {if delay.is_shown { "d{n}" } else { "1" }}\n")
  }

  text
}

fn bytes_for(delays: [DrawnDelay], width: Int, height: Int) -> Int {
  Delayed.all.sum(signal => {
    var per_pixel = 0, slow = 0
    for delay in delays {
      if delay.of != signal or not delay.is_shown { continue }

      if delay.is_moving or signal.rate is :pixel {
        per_pixel = max(per_pixel, delay.frames)
      } else {
        slow = max(slow, delay.frames)
      }
    }

    4 * width * height * per_pixel + 4 * slow * (if signal.rate is :line { height } else { 1 })
  })
}

test "a patch is too large exactly when its signals' longest delays pass the limit" (
  delays: List<DrawnDelay>,
  width: SmallSide,
  height: SmallSide,
) {
  spare_frames = ((8 << 30) - bytes_for(delays, width, height)) / 4
  expect synth_of(delaying(delays, spare_frames), width, height) succeeds
  expect synth_of(delaying(delays, spare_frames + 1), width, height) fails :too_large(_)

  (design, total) = (patch_of(delaying(delays, 1)), bytes_for(delays, width, height) + 4)
  expect Synth.new(design, width, height, total) succeeds
  expect Synth.new(design, width, height, total - 1) fails :too_large(_)
}

test "no delay is so long that its size overflows" {
  (picture, frames) = (each("9", "y", "x", "9 zoom=2"), each(1 << 34, 1 << 62, Int.max_value()))
  side = each(1, 16_384)
  text = "x = ramp across / y = ramp down / screen = delay {picture} frames={frames}"
  expect synth_of(text, side, side) fails :too_large(_)
  expect Synth.new(patch_of(text), side, side, 1 << 35) fails :too_large(_)
}

test "the caller can give another limit, lower or higher" {
  (axis, total) = each(("rings", 400_000), ("down", 4_000))
  design = patch_of("""
    x = sine {axis}=3 speed=0.01
    a = delay x frames=10
    b = delay x frames=4
    screen = add a b
    """)

  expect Synth.new(design, 100, 100, total) succeeds
  expect Synth.new(design, 100, 100, limit: total - 1) fails :too_large(_)
  expect Synth.new(patch_of("screen = 9"), 100, 100, 0) succeeds

  longest = Int.max_value() / 4
  expect Synth.new(patch_of("screen = delay 9 frames={longest}"), 1, 1, Int.max_value()) succeeds
  expect Synth.new(
    patch_of("screen = delay 9 frames={longest + 1}"),
    1,
    1,
    Int.max_value(),
  ) fails :too_large(_)
}

test "a limit below 0 refuses even a patch with no delay" {
  expect Synth.new(patch_of("screen = 9"), 1, 1, 0) succeeds
  expect Synth.new(patch_of("screen = 9"), 1, 1, -1) fails :too_large(-1)
}

test "a delay that only sweeps another's setting counts too" {
  design = patch_of("late = delay 9 frames=30 / screen = delay 9 zoom=late:1..2")
  expect Synth.new(design, 2, 2, 136) succeeds
  expect Synth.new(design, 2, 2, 135) fails :too_large(135)
}

test "a delay counts even if none of its channels is shown" {
  design = patch_of("late = delay 9 frames=30 / c = rgb 0 late 0 / screen = red c")
  expect Synth.new(design, 2, 2, 120) succeeds
  expect Synth.new(design, 2, 2, 119) fails :too_large(119)
}

test "a refusal gives the limit, and says what to do" {
  _ = synth_of("screen = delay 9 frames={1 << 32}") catch problem {
    expect "{problem}" == "the delays pass the limit of 8589934592 bytes, so shorten or drop delays"
    return
  }

  panic("it was accepted")
}

test "the greater end counts toward the size limit, and so does a delay that only controls it" {
  ends = each("1..30", "30..1")
  design =
    patch_of("x = saw speed=0.0625 / late = delay 9 frames=5 / screen = delay x frames=late:{ends}")
  expect Synth.new(design, 2, 2, 140) succeeds
  expect Synth.new(design, 2, 2, 139) fails :too_large(139)
}

fn two_waves(speed: F64, frames: Int) -> Patch {
  patch_of(
    "a = sine rings=3 speed=0.125 / b = sine rings=3 speed={speed} / screen = difference c d / "
      + "c = delay a frames={frames} / d = delay b frames={frames}"
  )
}

fn two_waves_after(frames: Size, limit: Int) -> Synth {
  after(frames, Synth.new(two_waves(0.25, 2), 100, 100, limit))
}

test "waves that are written alike but are out of step each count toward the limit" {
  var roomy = two_waves_after(3, 800_000)
  expect roomy.change(two_waves(0.125, 10)) succeeds

  var tight = two_waves_after(3, 799_999), alone = two_waves_after(3, 799_999)
  expect tight.change(two_waves(0.125, 10)) fails :too_large(799_999)
  for _ in 0..12 { expect tight.next_frame() == alone.next_frame() }
}

test "waves that are at the same place in the cycle count as one, as in a fresh start" {
  var synth = two_waves_after(8, 400_000)
  expect synth.change(two_waves(0.125, 10)) succeeds
  expect Synth.new(two_waves(0.125, 10), 100, 100, 400_000) succeeds
}

// A wave with its own delay. It runs at some eighths of a cycle a frame, and then is given one
// eighth.
type Voice { eighths: Eighths, is_new: Bool, frames: Few }
type Eighths = Int where -9 <= it <= 9
type Few = Int where 1 <= it <= 9

// What each voice's delay is given, and the bytes that a frame of it counts for at 3x2.
table Part | wave: Str               | picture: Str            | bytes: Int {
  pulse    | ""                      | "_"                     | 4
  bars     | "down=1"                | "_"                     | 8
  rings    | "rings=3 phase=#0055aa" | "_"                     | 24
  tinted   | "down=1"                | "rgb _ 9 9"             | 8
  bent     | ""                      | "sine across=1 phase=_" | 24
}

fn choir(voices: [Voice], part: Part, is_changed: Bool) -> Patch {
  var text = "sum0 = 0 / screen = sum{voices.size}"
  for n, voice in voices {
    name = if is_changed and voice.is_new { "new{n}" } else { "w{n}" }
    (eighths, frames) = if is_changed { (1, voice.frames) } else { (voice.eighths, 1) }
    text.add(" / {name} = saw {part.wave} speed={F64(eighths) / 8.0}")
    text.add(" / p{n} = {part.picture.replace("_", name)} / d{n} = delay p{n} frames={frames}")
    text.add(" / sum{n + 1} = difference sum{n} d{n}")
  }

  patch_of(text)
}

test "a change counts the longest delay for each place in the cycle that its waves are at" (
  voices: List<Voice>,
  part: Part,
  drawn: Few,
) {
  var longest = [0; 8]
  for voice in voices {
    place = (drawn * (if voice.is_new { 1 } else { voice.eighths })).floor_mod(8)
    longest[place] = max(longest[place], voice.frames)
  }

  (total, spare) = (part.bytes * longest.sum(), each(0, -1))

  // The first patch may itself be too large.
  first = Synth.new(choir(voices, part, false), 3, 2, total + spare) catch _ { return }
  var synth = after(drawn, first)

  (next, before) = (choir(voices, part, true), copy synth)
  if spare == 0 {
    expect synth.change(next) succeeds
    expect synth.change(next) succeeds
  } else {
    expect synth.change(next) fails :too_large(_)
    expect colors(synth, 3) == colors(before, 3)
  }
}

test "the limit doesn't count the colors that a kept delay holds" {
  colored = patch_of("x = sine rings=3 phase=#0055aa / d = delay x / screen = d")
  gray = patch_of("""
    x = sine rings=3
    d = delay x
    r = red d
    g = green d
    a = delay r frames=10
    b = delay g frames=10
    screen = add a b
    """)

  var roomy = after(3, Synth.new(colored, 100, 100, 440_000))
  expect roomy.change(gray) succeeds
  expect Synth.new(gray, 100, 100, 440_000) succeeds

  var tight = after(3, Synth.new(colored, 100, 100, 439_999))
  expect tight.change(gray) fails :too_large(439_999)
  expect Synth.new(gray, 100, 100, 439_999) fails :too_large(439_999)
}
