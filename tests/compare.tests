import ./gated_patch { gated_patch }
import ./random_patch { random_lens, random_patch, random_slides, random_turns }
import ./random_set { random_edits, random_songs }
import ./slow_patch { slow_patch }

type Width = Int where 1 <= it <= 36
type Height = Int where 1 <= it <= 20

test "a random patch gives the plain version's pixels" (seed: u64, width: Width, height: Height) {
  expect first_difference(random_patch(seed), width, height, 5, random_turns(seed, 5)) == none
}

test "a random patch with long delays and moves gives the plain version's pixels" (seed: u64) {
  // It's played for long enough that each of its frames' memory is used again.
  expect first_difference(random_patch(seed, 18), 3, 2, 40, random_turns(seed, 40)) == none
}

test "each of several knobs follows its own moves and turns" (seed: u64) {
  var text = "dial = knob 9\nfader = knob 9\nslider = knob 200\nscreen = rgb slider dial fader\n"
  for move in random_turns(~seed, 9) {
    text.add("at {move.at} turn {move.knob} to {move.to} over {move.over}\n")
  }

  expect first_difference(text, 1, 1, 18, random_turns(seed, 9)) == none
}

test "a knob whose moves and turns keep taking over has the plain version's levels" (seed: u64) {
  var text = "slider = knob 100\nscreen = slider\n"
  for move in random_slides(~seed, each(0, 30)) {
    text.add("at {move.at} turn slider to {move.to} over {move.over}\n")
  }

  expect first_difference(text, 1, 1, 40, random_slides(seed, 30)) == none
}

test "gates that hide each other give the plain version's pixels" (seed: u64) {
  expect first_difference(gated_patch(seed), 2, 24, 4) == none
}

test "any zoom gives the plain version's pixels" (seed: u64, width: Width, height: Height) {
  expect first_difference(random_lens(seed), width, height, 2) == none
}

test "each wave has the plain version's level at every phase" {
  wave = each("sine", "triangle", "saw", "square")
  expect first_difference("screen = {wave} across=1", 256, 1, 1) == none
}

test "settings at the ends of their ranges give the plain version's pixels" {
  (zoom, turn) = (each("0.00390625", "256"), each("0", "45", "-32767"))
  slide = each("right=0", "right=32767 down=-32767", "right=-0.99")
  text = """
    seed = saw across=32767 down=-32767 rings=32767 arms=-32767 speed=32766.9
    screen = delay seed zoom={zoom} turn={turn} {slide}
    """

  expect first_difference(text, 33, 3, 3) == none
}

const demo_patches = embed "../demo/patches/"

test "the demo's patches give the plain version's pixels" {
  for (_, bytes) in demo_patches {
    expect first_difference(bytes.utf8_lossy(), 24, 14, 8) == none
  }
}

test "a screen of several bands gives the plain version's pixels" (seed: u64) {
  expect first_difference(random_patch(seed), 3, each(48, 49, 100), 4) == none
}

// A patch with no delay has nothing to record in its bands.
expect first_difference("screen = ramp down", 1, 200, 1) == none

test "a shrinking delay gives the plain version's pixels, on each side of where it reads less at once" {
  lens = each(
    "zoom=0.5",
    "zoom=0.49999",
    "zoom=0.7072 turn=45",
    "zoom=0.707 turn=-135",
    "zoom=0.16667 turn=90",
    "zoom=0.16666 turn=180",
  )

  text = """
    seed = saw across=37.3 down=91.7 rings=5 phase=#0055aa
    screen = delay seed {lens} right=0.013 down=-0.021
    """

  expect first_difference(text, 43, 21, 2) == none
}

test "a screen of more than one run of tiles gives the plain version's pixels" (seed: u64) {
  expect first_difference(random_patch(seed), each(128, 131), 2, 3) == none
}

test "still and moving delays of one signal give the plain version's pixels" {
  (first, second) =
    (each("frames=1", "frames=3", "frames=2 zoom=0.9"), each("frames=2", "frames=2 turn=9"))
  text = """
    ink = saw across=1 down=2 speed=0.2 phase=#0055aa
    a = delay screen {first}
    b = delay screen {second}
    both = difference a b
    screen = mix both ink 99
    """

  expect first_difference(text, 11, 10, 7) == none
}

test "swept delays of one signal give the plain version's pixels, whichever is the longest" {
  (first, second) = (each("1..3", "3..1"), each("2", "3", "4", "k:2..3 zoom=0.9", "k:1..2 turn=9"))
  text = """
    hop = saw speed=0.38
    k = add hop hop
    ink = saw across=1 down=2 speed=0.2 phase=#0055aa
    a = delay screen frames=k:{first}
    b = delay screen frames={second}
    both = difference a b
    screen = mix both ink 99
    """

  expect first_difference(text, 11, 10, 9) == none
}

test "a gate gives the plain version's pixels, whatever it goes into" {
  gate = each("compare ink 99", "square across=2 down=1", "key ink #406080 #503070", "key 99 ink y")
  screen = each(
    "add gate ink",
    "multiply ink gate",
    "subtract 255 ink",
    "mix ink y gate",
    "mix y ink both",
  )
  text = """
    ink = saw across=1 down=2 phase=#002050
    y = ramp down
    gate = {gate}
    other = compare y ink
    both = difference gate other
    screen = {screen}
    """

  expect first_difference(text, 13, 9, 1) == none
}

test "what a gate hides in one band doesn't leak into the next" {
  gate = each("compare y 128", "square speed=0.3", "compare r 200", "key r 0 150")
  screen = each(
    "mix echo ink gate",
    "multiply gate echo",
    "add ink gate",
    "mix inner ink gate",
    "mix echo inner top",
  )
  text = """
    y = ramp down
    r = ramp radius
    gate = {gate}
    top = compare 60 y
    ink = sine rings=3 arms=2 speed=0.1 phase=#0055aa
    lit = difference screen ink
    echo = delay lit zoom=0.9 turn=20
    inner = mix ink echo gate
    screen = {screen}
    """

  expect first_difference(text, 3, 48, 3) == none
}

test "each dot has the plain version's radius and angle, down to their lowest bits" {
  text = """
    a = saw arms=256
    r = saw rings=256
    both = saw arms=1.5 rings=-2.25 across=0.7 down=3.1
    screen = rgb a r both
    """

  expect first_difference(text, each(1, 8, 15, 17, 24, 34), each(1, 8, 9, 16, 24), 1) == none
}

test "a zoom can follow a knob late" {
  text = """
    k = knob 0
    late = delay k frames=30
    ink = saw across=3 down=2
    screen = delay ink zoom=late:0.9..1.1
    at 0 turn k to 255 over 4
    """

  expect first_difference(text, 9, 5, 36) == none
}

test "every channel has the plain version's rate, and only a faster control is refused" (
  seed: u64,
) {
  expect first_wrong_rate(slow_patch(seed)) == none
  expect first_wrong_rate(random_patch(seed)) == none
}

test "delays of slow signals give the plain version's pixels" (seed: u64) {
  text = slow_patch(seed)
  if is_playable(text) {
    expect first_difference(text, 3, 10, 9, random_turns(seed, 9)) == none
  }
}

// So the test above isn't empty.
expect List.filled_by(100, seed => slow_patch(u64(seed))).count(text => is_playable(text)) >= 50

test "a color of mixed rates gives the plain version's pixels, whatever else delays it" {
  color = each("rgb pulse ink bars", "rgb ink screen pulse", "rgb screen bars screen")
  other = each("c frames=1", "c frames=2 zoom=0.9", "c frames=3 turn=9", "ink frames=2")
  text = """
    pulse = saw speed=0.3
    bars = saw down=2 speed=0.2
    ink = saw across=1 down=2 speed=0.1
    c = {color}
    a = delay c frames={each(1, 2, 4)}
    b = delay {other}
    both = difference a b
    screen = mix both ink 99
    """

  expect first_difference(text, 3, 9, 7) == none
}

test "a patch that's edited as it plays gives the plain version's pixels" (seed: u64) {
  (width, height, longest) = each((1, 1, 7), (3, 9, 3))
  expect first_difference_in_set(random_edits(seed, 16, 26, longest), width, height, seed) == none
}

test "one song after another gives the plain version's pixels" (seed: u64) {
  expect first_difference_in_set(random_songs(seed, 8, 4), 3, 2, seed) == none
}

test "most of the edits that are compared are accepted, and some are refused" {
  texts = List.filled_by(20, seed => random_edits(u64(seed), 10, 26, 3)).flat_map(set => set)
  accepted = texts.count(text => try_start(vidsynth.parse(text), 3, 9, 36 * 3 * 9) is none)
  expect 140 <= accepted < 200
}
