// Works out an oscillator's phase for a tile. A phase is in 2^32ths of a cycle, so it's meant to
// wrap. It's kept in two 16-bit halves, since a vector multiplies those four times as fast.

import ./lanes { Vector, high_product, of_u16, of_u64, u16_at }
import ./pitch { Pitch }
import ./polar { Positions }
import ./tiles { Tile }

// An oscillator's settings in one frame. `start`, `rings` and `arms` are in 65,536ths of a cycle.
pub data Tuning {
  start: u16 = 0,
  across: Pitch = Pitch {},
  down: Pitch = Pitch {},
  rings: u32 = 0,
  arms: u32 = 0,
}

// Returns where a wave that has run this far starts its frame: at the nearest 65,536th of a cycle,
// with a half going up.
pub fn start_at(travel: u32) -> u16 {
  claim result == (travel + 32_768) / 65_536 % 65_536

  u16((travel +% 0x8000) >> 16)
}

// The phases of half of a tile's dots.
pub type Phases { high: Vector, low: Vector }

// Returns where the even and the odd lines of a band start.
pub inline fn Tuning.line_starts(self, band: Size) -> [Phases; 2] {
  lines = eight_from(@down, 8 * band)
  [@from_start(picked(lines, k => k % 4 * 2)), @from_start(picked(lines, k => k % 4 * 2 + 1))]
}

// A start is a whole number of 65,536ths, so it only adds to the high half.
inline fn Tuning.from_start(self, phases: Phases) -> Phases {
  Phases { ..phases, high: of_u16(k => u16_at(phases.high, k) +% @start) }
}

// Returns the part of the phase that comes from a tile's columns, which is the same in both halves.
pub inline fn Tuning.column_phases(self, tile: Size) -> Phases {
  picked(eight_from(@across, 8 * tile), k => k / 4)
}

// Returns the fine phases of eight pixels in a row, in 64-bit lanes.
inline fn eight_from(pitch: Pitch, first: Int) -> Vector {
  of_u64(k => pitch.fine_phase(k) +% pitch.step *% u64.wrap(first))
}

// Gives each 16-bit lane the phase of one of those eight. A phase is the top 32 bits of a fine one,
// which is four 16-bit lanes with the lowest first. So its halves are lanes 3 and 2 of those.
inline fn picked(eight: Vector, pixel: fn(Int) -> Int) -> Phases {
  Phases {
    high: of_u16(k => u16_at(eight, 4 * pixel(k) + 3)),
    low: of_u16(k => u16_at(eight, 4 * pixel(k) + 2)),
  }
}

// Whether `simply_round` can be used. That's so for most rings and spirals, since arms that aren't
// whole leave a seam.
pub fn Tuning.is_simply_round(self) -> Bool {
  @across.step == 0 and @down.step == 0 and u16.wrap(@arms) == 0
}

pub inline fn straight(starts: [Phases; 2], columns: Phases) -> Tile {
  lanes.top_bytes(starts[0].plus(columns).high, starts[1].plus(columns).high)
}

pub inline fn Tuning.round(
  self,
  starts: [Phases; 2],
  columns: Phases,
  radius: Positions,
  angle: Positions,
) -> Tile {
  even = starts[0].plus(columns).plus(along(@rings, radius[0])).plus(along(@arms, angle[0]))
  odd = starts[1].plus(columns).plus(along(@rings, radius[1])).plus(along(@arms, angle[1]))
  lanes.top_bytes(even.high, odd.high)
}

// Only the rings have a low half here, so nothing can be carried into the high one.
pub inline fn Tuning.simply_round(self, radius: Positions, angle: Positions) -> Tile {
  lanes.top_bytes(@simple_half(radius[0], angle[0]), @simple_half(radius[1], angle[1]))
}

inline fn Tuning.simple_half(self, radius: Vector, angle: Vector) -> Vector {
  rings = along(@rings, radius).high
  of_u16(k => u16_at(rings, k) +% u16(@arms >> 16) *% u16_at(angle, k) +% @start)
}

inline fn along(cycles: u32, positions: Vector) -> Phases {
  (whole, part) = (u16(cycles >> 16), u16.wrap(cycles))
  Phases {
    high: of_u16(k => whole *% u16_at(positions, k) +% high_product(part, u16_at(positions, k))),
    low: of_u16(k => part *% u16_at(positions, k)),
  }
}

inline fn Phases.plus(self, other: Phases) -> Phases {
  low = of_u16(k => u16_at(@low, k) +% u16_at(other.low, k))
  sums = of_u16(k => u16_at(@high, k) +% u16_at(other.high, k))
  high = of_u16(k => {
    if u16_at(low, k) < u16_at(@low, k) { u16_at(sums, k) +% 1 } else { u16_at(sums, k) }
  })

  Phases { high, low }
}
