// Says which signals may be skipped at a dot, and why that can't be seen in those that read them.

import ../patch { Operation }
import ./dots { Dot }
import ./graph { Id }
import ./jobs { Cutoff, Job }
import ./rows { combined, mixed }

// A signal's cutoff. Its gate may have a cover too, and `depth` counts those.
pub data Cover { cutoff: Cutoff, depth: Size }

pub data Covers { by_signal: Map<Id, Cover> = Map() }

// `cutoffs` has one for each job.
pub fn Covers.new(jobs: [Job], cutoffs: [Cutoff?]) -> Covers {
  var covers = Covers {}
  for place, job in jobs {
    if job is :signal(id) and cutoffs[place] is some(cutoff) {
      covers.by_signal[id] = covers.behind(cutoff)
    }
  }

  covers
}

// A gate that's hidden itself may have any level in its row, so what it covers may be skipped too.
pub spec fn Covers.hides(self, cover: Cover, dot: Dot) -> Bool {
  decreases cover.depth

  dot.at(cover.cutoff.gate) == cover.cutoff.level
    or (@by_signal.get(cover.cutoff.gate) is some(outer)
      and outer.depth < cover.depth
      and @hides(outer, dot))
}

pub spec fn Covers.is_hidden(self, id: Id, dot: Dot) -> Bool {
  @by_signal.get(id) is some(cover) and @hides(cover, dot)
}

// Whether a row that's meant to have this signal may have this level. It's right unless it's
// hidden.
pub spec fn Covers.allows(self, id: Id, dot: Dot, level: Int) -> Bool {
  level == dot.at(id) or @is_hidden(id, dot)
}

pub fn Covers.behind(self, cutoff: Cutoff) -> Cover {
  claim every dot: Dot {
    if @allows(cutoff.gate, dot, cutoff.level) { @hides(result, dot) }
  }

  Cover {
    cutoff,
    depth: if @by_signal.get(cutoff.gate) is some(outer) { outer.depth + 1 } else { 0 },
  }
}

// Whether an input is only hidden where its reader is.
pub fn Covers.is_seen(self, input: Id, reader: Id) -> Bool {
  claim every dot: Dot {
    if result and @is_hidden(input, dot) { @is_hidden(reader, dot) }
  }

  not @by_signal.has(input) or @by_signal.get(input) == @by_signal.get(reader)
}

// Whether a mix comes out right wherever it isn't hidden, even if an input was skipped.
pub fn Covers.can_mix(self, reader: Id, a: Id, b: Id, amount: Id) -> Bool {
  claim every dot: Dot, x: u8, y: u8, z: u8 {
    if result and @allows(a, dot, x) and @allows(b, dot, y) and @allows(amount, dot, z) {
      @is_hidden(reader, dot)
        or (z == dot.at(amount) and mixed(x, y, z) == mixed(dot.at(a), dot.at(b), z))
    }
  }

  @is_seen(amount, reader)
    and @is_seen_or_cut(a, reader, Cutoff { gate: amount, level: 255 })
    and @is_seen_or_cut(b, reader, Cutoff { gate: amount, level: 0 })
}

pub fn Covers.can_combine(self, reader: Id, operation: Operation, a: Id, b: Id) -> Bool {
  claim every dot: Dot, x: u8, y: u8 {
    if result and @allows(a, dot, x) and @allows(b, dot, y) {
      @is_hidden(reader, dot)
        or combined(operation, x, y) == combined(operation, dot.at(a), dot.at(b))
    }
  }

  if operation is not :darken | :lighten { return @is_seen(a, reader) and @is_seen(b, reader) }

  level: u8 = if operation is :darken { 0 } else { 255 }
  (@is_seen(b, reader) and @is_seen_or_cut(a, reader, Cutoff { gate: b, level }))
    or (@is_seen(a, reader) and @is_seen_or_cut(b, reader, Cutoff { gate: a, level }))
}

fn Covers.is_seen_or_cut(self, input: Id, reader: Id, cutoff: Cutoff) -> Bool {
  claim every dot: Dot {
    if result and @is_hidden(input, dot) {
      @is_hidden(reader, dot) or @allows(cutoff.gate, dot, cutoff.level)
    }
  }

  @is_seen(input, reader) or @by_signal.get(input)?.cutoff == cutoff
}
