import ../notation
import ../tests/gated_patch { gated_patch }

// It has a still delay that's recorded over, a zoom behind a gate, and a steady signal.
const text = """
  y = ramp down
  gate = compare y 99
  r = ramp radius
  rings = sine rings=9 arms=2
  still = delay screen frames=2
  zoomed = delay screen zoom=0.9
  cut = mix zoomed rings gate
  screen = subtract cut still
  """

fn passes_after(change: fn(edit List<Step>)) -> Bool {
  circuit = Circuit.new(notation.parse(text))
  var schedule = Schedule.new(circuit)
  schedule.each_run.retain(step => step is not :warm(_))
  change(edit schedule.each_run)
  passes(circuit, schedule)
}

fn place_of(steps: [Step], is_it: fn(Step) -> Bool) -> Size {
  steps.find_where(is_it) else panic("the patch has such a step")
}

expect passes_after((edit steps) => steps.push(:warm(:lines(0))))

test "a schedule that leaves out any of its work is refused" {
  all = Schedule.new(Circuit.new(notation.parse(text))).each_run
    .filter(step => step is not :warm(_))
  n = each(0..all.size)
  if all[n] is :skip(_, _, _) { return }
  expect not passes_after((edit steps) => steps[n] = :warm(:lines(0)))
}

test "a still delay of a plane that has been recorded over is refused" {
  is_before = each(true, false)
  passed = passes_after((edit steps) => {
    :still_delay(_, tap, plane) =
      steps[place_of(steps, step => step is :still_delay(_, _, _))] else panic("it's a still delay")
    record = place_of(steps, step => step is :record(_, _, _))
    steps.insert(if is_before { record } else { record + 1 }, :still_delay(99, tap, plane))
  })

  expect passed == is_before
}

test "a row that's written over before it's read is refused" {
  expect not passes_after((edit steps) => {
    :show(color) = steps[steps.size - 1] else panic("that's the last step")
    steps.insert(steps.size - 1, :ramp(color[0].row, :radius))
  })
}

test "a skip that's too long, or that's at the wrong level, is refused" {
  (extra, flip) = each((1, u8(0)), (0, u8(255)))
  expect not passes_after((edit steps) => {
    at = place_of(steps, step => step is :skip(_, _, _))
    :skip(count, gate, level) = steps[at] else panic("it's a skip")
    steps[at] = :skip(count + extra, gate, level ^ flip)
  })
}

test "inputs that are swapped are refused" {
  expect not passes_after((edit steps) => {
    at = place_of(steps, step => step is :combine(_, :subtract, _, _))
    :combine(out, operation, a, b) = steps[at] else panic("it's a subtraction")
    steps[at] = :combine(out, operation, b, a)
  })
}

test "a schedule that doesn't work out a slow delay's source is refused" {
  circuit = Circuit.new(notation.parse("k = knob 9\nscreen = delay k"))
  var schedule = Schedule.new(circuit)
  expect passes(circuit, schedule)

  schedule.each_frame.retain(id => not circuit.plan.slow_tracks.has(id))
  expect not passes(circuit, schedule)
}

test "the gated patches that are compared with the plain version often hide one gate behind another" {
  nested = List.filled_by(40, seed => {
    schedule = Schedule.new(Circuit.new(notation.parse(gated_patch(u64(seed)))))
    schedule.covers.by_signal.values().any(cover => cover.depth > 0)
  })

  expect nested.count(is_nested => is_nested) >= 10
}
