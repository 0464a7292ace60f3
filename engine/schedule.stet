// Decides when each signal is worked out, and which row of memory holds it.

import ./graph { Id, Signal, Stage }

pub data Schedule {
  // The slow work, which is done once before a frame's first line.
  each_frame: List<Id> = [],

  // The signals that differ at every dot, which are worked out again for each line.
  each_line: List<Id> = [],

  // The row that holds each signal, or none if nothing needs it.
  row_of: List<Size?>,

  // The stage that each row belongs to, which decides its size.
  row_stages: List<Stage> = [],
}

// `wanted` are the signals that are read when the work is done. Those that they don't depend on are
// left out. A line's signals take turns in a few rows, so that a large patch stays in the cache.
pub fn Schedule.new(signals: [Signal], wanted: [Id]) -> Schedule {
  last_readers = find_last_readers(signals, wanted)
  var schedule = Schedule { row_of: List<Size?>.filled(signals.size, none) }, free = List<Size>()
  for id, signal in signals {
    if last_readers[id] is none { continue }
    if signal.stage is not :pixel {
      schedule.each_frame.push(id)
      schedule.row_of[id] = schedule.add_row(signal.stage)
      continue
    }

    // The delays fill their rows before a line's first step, so those can't be shared.
    if signal.node is :delayed(_, _) {
      schedule.row_of[id] = schedule.add_row(:pixel)
      continue
    }

    schedule.each_line.push(id)
    schedule.row_of[id] = free.pop() else schedule.add_row(:pixel)

    // These are freed afterward, so that a step never writes a row that it's reading.
    for input in signal.node.inputs() {
      if signals[input].stage is :pixel and last_readers[input] == id {
        free.push_unique(schedule.row(input))
      }
    }
  }

  schedule
}

pub fn Schedule.row(self, id: Id) -> Size {
  @row_of[id] else panic("a signal that's read is scheduled")
}

fn Schedule.add_row(edit self, stage: Stage) -> Size {
  @row_stages.push(stage)
  @row_stages.size - 1
}

// Returns the last signal that reads each one. For those that are wanted, it's past the end.
fn find_last_readers(signals: [Signal], wanted: [Id]) -> List<Id?> {
  var last_readers = List<Id?>.filled(signals.size, none)
  for id in wanted { last_readers[id] = signals.size }
  for id in reverse 0..signals.size {
    if last_readers[id] is none { continue }
    for input in signals[id].node.inputs() {
      if last_readers[input] is none { last_readers[input] = id }
    }
  }

  last_readers
}
