// What the painter does at one dot, as it takes a schedule's steps. This is only for claims, and
// none of it is built. Each step's rule is what's proved of its loop in bank.stet.

import ./bank { Rgb, Source }
import ./circuit { Circuit }
import ./dots { Dot }
import ./rows { combined, mixed, waved }
import ./schedule { Schedule, Step }
import ./slow_work { Backdrop }

// `banks` has this dot's level in each row, before each step and after the last.
pub spec data Trace { backdrop: Backdrop, banks: List<Dot>, skipped: List<Bool> }

// Whether the painter could have done this. The rows can start with anything that an earlier run
// left, and any skip may or may not be taken, since that depends on the run's other dots too.
pub spec fn Trace.is_from(self, circuit: Circuit, schedule: Schedule) -> Bool {
  steps = schedule.each_run
  @backdrop.is_from(circuit.graph.signals, schedule)
    and @banks.size == steps.size + 1
    and @skipped.size == steps.size
    and starts_band(circuit, schedule, @backdrop, @banks[0])
    and every n in 0..steps.size {
      if @skipped[n] {
        @banks[n + 1] == @banks[n] and any earlier in 0..n { @can_skip(schedule, earlier, n) }
      } else {
        takes_step(circuit, schedule, @backdrop, n, @banks[n], @banks[n + 1])
      }
    }
}

// What has to come of it: every plane and slow track is recorded and the screen is shown, with the
// levels of working out every signal at this dot.
pub spec fn Trace.is_right(self, circuit: Circuit, schedule: Schedule) -> Bool {
  (every n in 0..schedule.each_run.size { @writes_out_right(circuit, schedule, n) })
    and schedule.each_run.any(step => step is :show(_))
    and (every id, _ in circuit.plan.slow_tracks { @backdrop.slow.at(id) == @backdrop.dot.at(id) })
    and every number, track in circuit.plan.tracks {
      every plane in 0..track.planes {
        is_recorded(schedule, schedule.each_run.size, number, plane)
      }
    }
}

pub spec fn Trace.writes_out_right(self, circuit: Circuit, schedule: Schedule, n: Int) -> Bool {
  (bank, dot) = (@bank(n), @backdrop.dot)
  match schedule.each_run.get(n) {
    some(:record(track, plane, source)) => {
      @skipped.get(n) == false
        and circuit.plan.tracks.get(track) is some(recorded)
        and plane < recorded.planes
        and bank.at(source.row) == dot.at(recorded.color[plane])
    }
    some(:show(color)) => @skipped.get(n) == false
      and every c in 0..3 { bank.at(color[c].row) == dot.at(circuit.screen[c]) }
    else => true
  }
}

pub spec fn Trace.bank(self, n: Int) -> Dot { @banks.get(n) else Dot { levels: [] } }

// Whether one step is a skip that reaches another, and finds its gate at its level.
pub spec fn Trace.can_skip(self, schedule: Schedule, skip: Int, n: Int) -> Bool {
  schedule.each_run.get(skip) is some(:skip(steps, gate, level))
    and skip < n <= skip + steps
    and @bank(skip).at(gate.row) == level
}

// Whether any of the steps before this one records that plane.
pub spec fn is_recorded(schedule: Schedule, before: Int, track: Int, plane: Int) -> Bool {
  any n in 0..before {
    schedule.each_run.get(n) is some(:record(t, p, _)) and t == track and p == plane
  }
}

pub spec fn is_steady_row(schedule: Schedule, row: Size) -> Bool {
  any steady in schedule.each_band { steady.row == row }
}

// A steady row is filled once for a band, from one line's byte or from the first.
pub spec fn starts_band(
  circuit: Circuit,
  schedule: Schedule,
  backdrop: Backdrop,
  bank: Dot,
) -> Bool {
  every n, steady in schedule.each_band {
    is_kept = every later in n + 1..schedule.each_band.size {
      schedule.each_band[later].row != steady.row
    }

    stage = circuit.graph.signals.get(steady.signal)?.stage
    if is_kept and (if steady.is_per_line { stage is some(:line) } else { stage is some(:frame) }) {
      bank.at(steady.row) == backdrop.slow.at(steady.signal)
    }
  }
}

// A step that's misused may do anything at all.
pub spec fn takes_step(
  circuit: Circuit,
  schedule: Schedule,
  backdrop: Backdrop,
  n: Int,
  before: Dot,
  after: Dot,
) -> Bool {
  step = schedule.each_run.get(n) else return true
  if is_misused(schedule, step) { return true }

  (every row: Size { writes(step, row) or after.at(row) == before.at(row) }) and match step {
    :moving_delay(out, number) => if circuit.plan.taps.get(number) is some(tap)
        and not tap.is_still()
        and tap.output.size == out.size {
      every plane, row in out {
        out[plane + 1..].has(row) or after.at(row) == backdrop.dot.at(tap.output[plane])
      }
    }
    else => every out: Size {
      if writes(step, out) {
        gives(circuit, schedule, backdrop, n, step, before, after.at(out))
      }
    }
  }
}

pub spec fn writes(step: Step, row: Size) -> Bool {
  match step {
    :moving_delay(out, _) => out.has(row)
    :spread_columns(out, _)
      | :still_delay(out, _, _)
      | :ramp(out, _)
      | :phase(out, _)
      | :wave(out, _, _, _)
      | :combine(out, _, _, _)
      | :mix(out, _, _, _)
      | :select(out, _, _, _)
      | :key(out, _, _, _)
      | :look_up(out, _, _) => out == row
    :skip(_, _, _) | :record(_, _, _) | :show(_) | :warm(_) => false
  }
}

// Whether a step that fills one row could leave this level there.
pub spec fn gives(
  circuit: Circuit,
  schedule: Schedule,
  backdrop: Backdrop,
  n: Int,
  step: Step,
  bank: Dot,
  level: u8,
) -> Bool {
  (signals, dot) = (circuit.graph.signals[..], backdrop.dot)
  match step {
    :spread_columns(_, id) => if signals.get(id)?.stage is some(:column) {
      level == backdrop.slow.at(id)
    }

    // If a track overwrites its oldest frame, each plane of that is gone once it's been recorded.
    :still_delay(_, number, plane) => if circuit.plan.taps.get(number) is some(tap)
        and tap.is_still()
        and plane < tap.output.size {
      is_gone = circuit.plan.tracks.get(tap.track) is some(track)
        and track.overwrites_oldest
        and tap.lag.length() == track.length
        and is_recorded(schedule, n, tap.track, plane)
      is_gone or level == dot.at(tap.output[plane])
    }
    :ramp(_, axis) => if axis is :radius | :angle {
      every id, signal in signals {
        if signal.node == :ramp(axis) { level == dot.at(id) }
      }
    }
    :phase(_, id) => if signals.get(id)?.node is some(:phase(_)) { level == dot.at(id) }
    :wave(_, shape, phase, shift) => level == waved(shape, bank.at(phase.row), bank.at(shift.row))
    :combine(_, operation, a, b) => level == combined(operation, bank.at(a.row), bank.at(b.row))
    :mix(_, a, b, amount) => level == mixed(bank.at(a.row), bank.at(b.row), bank.at(amount.row))
    :select(_, a, b, gate) => if bank.at(gate.row) is 0 | 255 {
      level == mixed(bank.at(a.row), bank.at(b.row), bank.at(gate.row))
    }
    :key(_, picture, color, within) =>
      level == bank.keyed(rows_of(picture), rows_of(color), rows_of(within))
    :look_up(_, source, curve) => level == backdrop.look_up(curve, bank.at(source.row))
    :moving_delay(_, _) | :skip(_, _, _) | :record(_, _, _) | :show(_) | :warm(_) => true
  }
}

spec fn rows_of(color: Rgb) -> [Size; 3] { [color[0].row, color[1].row, color[2].row] }

// A steady row has one tile, which has to last for the whole band.
pub spec fn is_misused(schedule: Schedule, step: Step) -> Bool {
  (any row: Size { writes(step, row) and is_steady_row(schedule, row) })
    or not reads_properly(schedule, step)
}

pub spec fn reads_properly(schedule: Schedule, step: Step) -> Bool {
  match step {
    :wave(_, _, a, b) | :combine(_, _, a, b) =>
      is_labeled(schedule, a) and is_labeled(schedule, b) and not (a.is_steady and b.is_steady)
    :mix(_, a, b, c) | :select(_, a, b, c) =>
      is_labeled(schedule, a) and is_labeled(schedule, b) and is_labeled(schedule, c)
    :key(_, picture, color, within) => every c in 0..3 {
      is_labeled(schedule, picture[c])
        and is_labeled(schedule, color[c])
        and is_labeled(schedule, within[c])
        and color[c].is_steady
        and within[c].is_steady
    }
    :look_up(_, source, _) => is_labeled(schedule, source) and not source.is_steady
    :skip(_, source, _) | :record(_, _, source) => is_labeled(schedule, source)
    :show(color) => every c in 0..3 { is_labeled(schedule, color[c]) }
    :spread_columns(_, _)
      | :moving_delay(_, _)
      | :still_delay(_, _, _)
      | :ramp(_, _)
      | :phase(_, _)
      | :warm(_) => true
  }
}

pub spec fn is_labeled(schedule: Schedule, source: Source) -> Bool {
  source.is_steady == is_steady_row(schedule, source.row)
}
