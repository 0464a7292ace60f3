// Checks the work that a schedule does before a frame's first line: its slow signals, and the
// tables that stand in for chains of per-pixel ones.

import ./dots { Dot, is_source }
import ./graph { Graph, Id, Node, Signal }
import ./schedule { Schedule }

// What that work leaves for one dot, which should have the levels in `dot`. `slow` has this dot's
// byte of each slow signal's row, and `tables[n]` has byte n of each row that's 256 long.
pub spec data Backdrop { dot: Dot, slow: Dot, tables: List<Dot> }

// Whether the player could have left this. Nothing is known of a row that isn't listed, or that's
// worked out before its inputs are.
pub spec fn Backdrop.is_from(self, signals: [Signal], schedule: Schedule) -> Bool {
  @dot.obeys(signals)
    and @tables.size == 256
    and (every source in schedule.curve_sources {
      schedule.each_frame.has(source)
        or every level in 0..256 { @tables[level].at(source) == level }
    })
    and every at, id in schedule.each_frame {
      if id < signals.size and is_ready(schedule, at, signals[id].node) {
        @has_worked_out(id, signals[id])
      }
    }
}

spec fn is_ready(schedule: Schedule, at: Int, node: Node) -> Bool {
  require 0 <= at <= schedule.each_frame.size

  every input: Id {
    if node.reads(input) {
      schedule.each_frame[..at].has(input) or schedule.curve_sources.has(input)
    }
  }
}

spec fn Backdrop.has_worked_out(self, id: Id, signal: Signal) -> Bool {
  if signal.stage is :pixel {
    return every table in @tables { table.makes(signal.node, table.at(id)) }
  }

  level = @slow.at(id)
  (if is_source(signal.node) { level == @dot.at(id) } else { @slow.makes(signal.node, level) })
    and if signal.stage is :frame {
      every table in @tables { table.at(id) == level }
    }
}

pub spec fn Backdrop.look_up(self, curve: Id, level: u8) -> u8 {
  if @tables.get(level) is some(table) { table.at(curve) } else { 0 }
}

// The slow signals that are ready, and the signal that each table is looked up by.
pub data SlowWork { slow: Set<Id> = Set(), sources: Map<Id, Id> = Map() }

// Whether all of those give the levels of working out every signal at this dot.
pub spec fn SlowWork.is_right(self, signals: [Signal], backdrop: Backdrop) -> Bool {
  dot = backdrop.dot
  (every id in @slow { backdrop.slow.at(id) == dot.at(id) })
    and (every id in @slow {
      if id < signals.size and signals[id].stage is :frame {
        every table in backdrop.tables { table.at(id) == dot.at(id) }
      }
    })
    and every id, source in @sources { backdrop.look_up(id, dot.at(source)) == dot.at(id) }
}

// Returns none if anything is out of order, or a table depends on more than its source.
pub fn SlowWork.check(graph: Graph, schedule: Schedule) -> SlowWork? {
  claim if result is some(work) {
    every backdrop: Backdrop {
      if backdrop.is_from(graph.signals, schedule) { work.is_right(graph.signals, backdrop) }
    }
  }

  var work = SlowWork {}
  listed = Set.of(schedule.each_frame)
  for source in schedule.curve_sources {
    invariant work.slow.size == 0
    invariant every id, other in work.sources {
      id == other and schedule.curve_sources.has(id) and not schedule.each_frame.has(id)
    }

    if listed.has(source) { return none }
    work.sources[source] = source
  }

  for at, id in schedule.each_frame {
    invariant every done in work.slow { schedule.each_frame[..at].has(done) }
    invariant every done, _ in work.sources {
      schedule.each_frame[..at].has(done) or schedule.curve_sources.has(done)
    }

    invariant every backdrop: Backdrop {
      if backdrop.is_from(graph.signals, schedule) { work.is_right(graph.signals, backdrop) }
    }

    signal = graph.signals[id]
    if signal.stage is :pixel {
      source = try work.only_source(graph, signal.node)
      prove is_ready(schedule, at, signal.node)
      prove every backdrop: Backdrop {
        if backdrop.is_from(graph.signals, schedule) {
          backdrop.look_up(id, backdrop.dot.at(source)) == backdrop.dot.at(id)
        }
      } by {
        table = backdrop.tables[backdrop.dot.at(source)]
        dots.same_inputs_make_the_same(
          signal.node,
          table,
          backdrop.dot,
          table.at(id),
          backdrop.dot.at(id),
        )
      }

      work.sources[id] = source
    } else {
      if not signal.node.inputs().all(input => work.slow.has(input)) { return none }
      prove is_ready(schedule, at, signal.node)
      prove every backdrop: Backdrop {
        if backdrop.is_from(graph.signals, schedule) { backdrop.slow.at(id) == backdrop.dot.at(id) }
      } by {
        if not is_source(signal.node) {
          dots.same_inputs_make_the_same(
            signal.node,
            backdrop.slow,
            backdrop.dot,
            backdrop.slow.at(id),
            backdrop.dot.at(id),
          )
        }
      }

      work.slow.add(id)
    }
  }

  work
}

fn SlowWork.only_source(self, graph: Graph, node: Node) -> Id? {
  claim if result is some(source) {
    not is_source(node) and every input: Id {
      if node.reads(input) {
        @sources.get(input) == source or (@slow.has(input) and graph.is_per_frame(input))
      }
    }
  }

  if node is not :wave(_, _, _) | :combine(_, _, _) | :mix(_, _, _) { return none }

  inputs = node.inputs()
  source = try inputs.filter_map(input => @sources.get(input)).first()
  is_alone = inputs.all(
    input => @sources.get(input) == source or (@slow.has(input) and graph.stage(input) is :frame)
  )
  if is_alone { source } else { none }
}
