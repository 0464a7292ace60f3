// Checks a schedule before it's played. It goes through the steps, noting which signal each row
// has, and so doesn't rely on how the planner chose the rows, the order or the skips.

import ./bank { Rgb, Source }
import ./circuit { Circuit }
import ./covers { Cover }
import ./dots { Dot }
import ./graph { Channels, Id, Stage }
import ./jobs { Cutoff }
import ./schedule { Schedule, Step }
import ./slow_work { Backdrop, SlowWork }
import ./traces { Trace, gives, is_recorded, is_steady_row, reads_properly, starts_band, writes }

// What's known before one of the steps.
type Audit {
  circuit: read Circuit,
  schedule: read Schedule,
  work: SlowWork,
  steady_rows: Set<Size>,

  // The signal in each row.
  held: Map<Size, Id>,

  // The latest skip, and the first step that it doesn't reach.
  cover: Cover? = none,
  cover_end: Int = 0,
  recorded: Set<(Size, Size)> = Set(),
}

// Whether a schedule gives the pixels of working out every signal at every dot.
pub fn passes(circuit: Circuit, schedule: Schedule) -> Bool {
  claim every trace: Trace {
    if result and trace.is_from(circuit, schedule) { trace.is_right(circuit, schedule) }
  }

  work = SlowWork.check(circuit.graph, schedule) else return false
  held = steady_signals(circuit, schedule, work) else return false
  var audit = Audit {
    circuit,
    schedule,
    work,
    steady_rows: Set.of(schedule.each_band.map(steady => steady.row)),
    held,
  }

  for n, step in schedule.each_run {
    invariant identical(audit.circuit, circuit)
      and identical(audit.schedule, schedule)
      and audit.is_at(n)
    invariant every trace: Trace {
      if trace.is_from(circuit, schedule) { audit.describes(trace, n) }
    }

    if not audit.take_step(n, step) { return false }
  }

  schedule.each_run.any(step => step is :show(_))
    and audit.has_every_plane()
    and circuit.plan.slow_tracks.all((id, _) => audit.work.slow.has(id))
}

fn steady_signals(circuit: Circuit, schedule: Schedule, work: SlowWork) -> Map<Size, Id>? {
  claim every backdrop: Backdrop, bank: Dot {
    if result is some(held) and starts_band(circuit, schedule, backdrop, bank) {
      every row, id in held { work.slow.has(id) and bank.at(row) == backdrop.slow.at(id) }
    }
  }

  var held = Map<Size, Id>()
  for n, steady in schedule.each_band {
    invariant every row, id in held {
      work.slow.has(id) and any done in 0..n {
        schedule.each_band[done].row == row
          and schedule.each_band[done].signal == id
          and circuit.graph.signals.get(id)?.stage
            == (if schedule.each_band[done].is_per_line { Stage.line } else { Stage.frame })
          and every later in done + 1..n { schedule.each_band[later].row != row }
      }
    }

    stage = if steady.is_per_line { Stage.line } else { Stage.frame }
    if not work.slow.has(steady.signal) or circuit.graph.stage(steady.signal) != stage {
      return none
    }

    held[steady.row] = steady.signal
  }

  held
}

// What's known whatever the dot.
spec fn Audit.is_at(self, n: Int) -> Bool {
  (every row: Size { @steady_rows.has(row) == is_steady_row(@schedule, row) })
    and (every track: Size, plane: Size {
      @recorded.has((track, plane)) == is_recorded(@schedule, n, track, plane)
    })
    and (every backdrop: Backdrop {
      if backdrop.is_from(@circuit.graph.signals, @schedule) {
        @work.is_right(@circuit.graph.signals, backdrop)
      }
    })
}

spec fn Audit.describes(self, trace: Trace, n: Int) -> Bool {
  @knows(trace.backdrop.dot, trace.bank(n))
    and (every done in 0..n { trace.writes_out_right(@circuit, @schedule, done) })
    and every skip in 0..n {
      every later in n..@schedule.each_run.size {
        if trace.can_skip(@schedule, skip, later) {
          later < @cover_end
            and @cover is some(cover)
            and @schedule.covers.hides(cover, trace.backdrop.dot)
        }
      }
    }
}

// Whether this is what's known once step n has been taken.
spec fn Audit.follows(self, before: Audit, n: Int) -> Bool {
  identical(@circuit, before.circuit)
    and identical(@schedule, before.schedule)
    and @is_at(n + 1)
    and every trace: Trace {
      if trace.is_from(@circuit, @schedule) and before.describes(trace, n) {
        @describes(trace, n + 1)
      }
    }
}

spec fn Audit.knows(self, dot: Dot, bank: Dot) -> Bool {
  every row, id in @held { @schedule.covers.allows(id, dot, bank.at(row)) }
}

fn Audit.has_every_plane(self) -> Bool {
  claim if result {
    every number, track in @circuit.plan.tracks {
      every plane in 0..track.planes { @recorded.has((number, plane)) }
    }
  }

  for number, track in @circuit.plan.tracks {
    for plane in 0..track.planes {
      if not @recorded.has((number, plane)) { return false }
    }
  }

  true
}

fn Audit.take_step(edit self, n: Size, step: Step) -> Bool {
  proved require @is_at(n) and @schedule.each_run.get(n) == step
  claim if result { @follows(old self, n) }

  match step {
    :skip(steps, gate, level) => @skip(n, steps, gate, level)
    :record(track, plane, source) => @record(n, track, plane, source)
    :show(color) => n >= @cover_end
      and @has(color[0], @circuit.screen[0])
      and @has(color[1], @circuit.screen[1])
      and @has(color[2], @circuit.screen[2])
    :warm(_) => true
    :moving_delay(out, tap) => @fill_moving_delay(n, out, tap)
    else => @fill(n, step)
  }
}

fn Audit.skip(edit self, n: Size, steps: Size, gate: Source, level: u8) -> Bool {
  proved require @is_at(n) and @schedule.each_run.get(n) == :skip(steps, gate, level)
  claim if result { @follows(old self, n) }

  id = @read(gate) else return false
  if n < @cover_end { return false }

  @cover = @schedule.covers.behind(Cutoff { gate: id, level })
  @cover_end = n + 1 + steps
  true
}

fn Audit.record(edit self, n: Size, track: Size, plane: Size, source: Source) -> Bool {
  proved require @is_at(n) and @schedule.each_run.get(n) == :record(track, plane, source)
  claim if result { @follows(old self, n) }

  id = @circuit.plan.tracks[track].signals().get(plane) else return false
  @recorded.add((track, plane))
  n >= @cover_end and @has(source, id)
}

// Whether a row is sure to have this signal's levels.
fn Audit.has(self, source: Source, id: Id) -> Bool {
  @read(source) == id and not @schedule.covers.by_signal.has(id)
}

fn Audit.fill_moving_delay(edit self, n: Size, out: List<Size>, number: Size) -> Bool {
  proved require @is_at(n) and @schedule.each_run.get(n) == :moving_delay(out, number)
  claim if result { @follows(old self, n) }

  tap = @circuit.plan.taps[number]
  if tap.is_still() or tap.output.size != out.size or out.any(row => @steady_rows.has(row)) {
    return false
  }

  for plane, row in out {
    invariant every each, id in @held {
      if out[..plane].has(each) {
        @can_write(n, id) and any done in 0..plane {
          out[done] == each and tap.output[done] == id and not out[done + 1..plane].has(each)
        }
      } else {
        (old @held).get(each) == id
      }
    }

    // A plane that nothing reads has no cover, though it's skipped along with the others.
    if @can_write(n, tap.output[plane]) {
      @held[row] = tap.output[plane]
    } else {
      _ = @held.swap_remove(row)
    }
  }

  true
}

fn Audit.fill(edit self, n: Size, step: Step) -> Bool {
  proved require @is_at(n) and @schedule.each_run.get(n) == step
  claim if result { @follows(old self, n) }

  (out, id) = @work_out(n, step) else return false
  if @steady_rows.has(out) or not @can_write(n, id) { return false }

  @held[out] = id
  true
}

// A step that may be skipped has to be for a signal that's hidden whenever it is.
fn Audit.can_write(self, n: Size, id: Id) -> Bool {
  n >= @cover_end or @schedule.covers.by_signal.get(id) == @cover
}

// Returns the row that a step fills, and the signal that it works out.
fn Audit.work_out(self, n: Size, step: Step) -> (Size, Id)? {
  proved require @is_at(n)
  claim if result is some((out, _)) {
    step is not :moving_delay(_, _)
      and reads_properly(@schedule, step)
      and every row: Size { writes(step, row) == (row == out) }
  }

  claim every backdrop: Backdrop, bank: Dot, level: u8 {
    if result is some((_, id))
        and backdrop.is_from(@circuit.graph.signals, @schedule)
        and @knows(backdrop.dot, bank)
        and gives(@circuit, @schedule, backdrop, n, step, bank, level) {
      @schedule.covers.allows(id, backdrop.dot, level)
    }
  }

  (graph, hidden) = (@circuit.graph, @schedule.covers)
  match step {
    :spread_columns(out, id) => if @work.slow.has(id) and graph.stage(id) is :column {
      (out, id)
    } else {
      none
    }
    :still_delay(out, tap, plane) => (out, try @still_delay_signal(tap, plane))
    :ramp(out, axis) => if axis is :radius | :angle {
      (out, try graph.find(:ramp(axis)))
    } else {
      none
    }
    :phase(out, id) => if graph.signals[id].node is :phase(_) { (out, id) } else { none }
    :wave(out, shape, first, second) => {
      (phase, shift) = try @read_two(first, second)
      id = try graph.find(:wave(shape, phase, shift))
      if hidden.is_seen(phase, id) and hidden.is_seen(shift, id) { (out, id) } else { none }
    }
    :combine(out, operation, first, second) => {
      (a, b) = try @read_two(first, second)
      id = try graph.find(:combine(operation, a, b))
      if hidden.can_combine(id, operation, a, b) { (out, id) } else { none }
    }
    :mix(out, first, second, third) | :select(out, first, second, third) => {
      [a, b, amount] = try @read_three([first, second, third])
      id = try graph.find(:mix(a, b, amount))
      if hidden.can_mix(id, a, b, amount) and (step is :mix(_, _, _, _) or graph.is_gate(amount)) {
        (out, id)
      } else {
        none
      }
    }
    :key(out, first, second, third) => {
      (picture, color, within) =
        (try @read_three(first), try @read_three(second), try @read_three(third))
      id = try graph.find(:key(picture, color, within))
      is_sound = [0, 1, 2].all(c => {
        second[c].is_steady
          and third[c].is_steady
          and hidden.is_seen(picture[c], id)
          and hidden.is_seen(color[c], id)
          and hidden.is_seen(within[c], id)
      })

      if is_sound { (out, id) } else { none }
    }
    :look_up(out, source, curve) => {
      id = try @read(source)
      is_sound =
        not source.is_steady and @work.sources.get(curve) == id and hidden.is_seen(id, curve)
      if is_sound { (out, curve) } else { none }
    }
    :moving_delay(_, _) | :skip(_, _, _) | :record(_, _, _) | :show(_) | :warm(_) => none
  }
}

fn Audit.still_delay_signal(self, number: Size, plane: Size) -> Id? {
  tap = @circuit.plan.taps[number]
  track = @circuit.plan.tracks[tap.track]
  is_gone = track.overwrites_oldest
    and tap.lag.length() == track.length
    and @recorded.has((tap.track, plane))
  if tap.is_still() and not is_gone { tap.output.get(plane) } else { none }
}

fn Audit.read(self, source: Source) -> Id? {
  if source.is_steady == @steady_rows.has(source.row) { @held.get(source.row) } else { none }
}

fn Audit.read_two(self, a: Source, b: Source) -> (Id, Id)? {
  if a.is_steady and b.is_steady { none } else { (try @read(a), try @read(b)) }
}

fn Audit.read_three(self, sources: Rgb) -> Channels? {
  [try @read(sources[0]), try @read(sources[1]), try @read(sources[2])]
}
