import ../notation

fn schedule_of(text: Str) -> Schedule { Schedule.new(Circuit.new(notation.parse(text))) }

// Counts the steps that work out a signal.
fn Schedule.work(self) -> Int {
  @each_run.count(step => step is not :record(_, _, _) | :show(_) | :warm(_))
}

test "slow signals add nothing to the inner loop" {
  schedule = schedule_of("""
    x = ramp across
    y = ramp down
    gain = add 100 20
    columns = multiply x gain
    lines = mix y 255 gain
    screen = difference columns lines
    """)

  // One step repeats each column's level down a tile, and one takes the difference.
  expect schedule.work() == 2
}

test "nor do knobs, or oscillators that follow one axis or none" {
  schedule = schedule_of("""
    depth = knob 9
    pulse = sine speed=depth:0..0.1
    columns = sine across=pulse:1..9 phase=depth
    lines = triangle down=3 phase=pulse
    screen = add columns lines
    """)

  expect schedule.work() == 2
}

test "nor do still delays of slow signals, even in a loop" {
  schedule = schedule_of("""
    y = ramp down
    pulse = sine speed=0.1 phase=#0055aa
    late = delay pulse frames=120
    echo = delay screen
    screen = mix echo y late
    """)

  expect schedule.each_run.all(step => step is :show(_) | :warm(:lines(_)))
}

test "unused and repeated modules cost nothing" {
  schedule = schedule_of("""
    r = ramp radius
    unused = ramp angle
    a = add r 9
    b = add r 9
    screen = rgb a b a
    """)

  expect schedule.work() == 2
}

test "a long chain takes turns in one row" {
  var text = "y = ramp down\nm0 = ramp radius\nscreen = m100\n"
  for n in 0..100 { text.add("m{n + 1} = add m{n} y\n") }

  // The other row is y's.
  expect schedule_of(text).work() == 101 and schedule_of(text).bank_size == 2
}

test "a key of one color is one step, and a mix by it only selects" {
  schedule = schedule_of("""
    echo = delay screen zoom=0.9
    near = key echo #102030 9
    screen = mix echo #ff0000 near
    """)

  expect schedule.each_run.count(step => step is :key(_, _, _, _)) == 1
  expect schedule.each_run.count(step => step is :select(_, _, _, _)) == 3
  expect schedule.work() == 5
}

test "a chain from one signal is looked up, however long it is" {
  var text = "gain = knob 9\nm0 = ramp radius\nscreen = m100\n"
  for n in 0..100 { text.add("m{n + 1} = mix m{n} m0 gain\n") }

  expect schedule_of(text).work() == 2
}

test "work is skipped behind a gate, unless something else needs it too" {
  (screen, skips) = each(
    ("mix echo rings gate", 2),
    ("add cut rings", 1),
    ("mix rings cut 9", 1),
    ("add cut echo", 1),
  )
  schedule = schedule_of("""
    y = ramp down
    gate = compare y 99
    rings = sine rings=9 arms=2
    echo = delay screen zoom=0.9
    cut = mix echo rings gate
    screen = {screen}
    """)

  expect schedule.each_run.count(step => step is :skip(_, _, _)) == skips
}
