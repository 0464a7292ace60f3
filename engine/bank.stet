// The tiles that one core is working on, and the loops that fill a row of them from other rows.
// Arithmetic does a whole row even in a short run, since a loop of a fixed length starts quicker.

import ../patch { Operation, Wave }
import ./lanes
import ./rows { combined, is_near, mixed, waved }
import ./tiles { Tile }

// The number of tiles, side by side, that a step works on before the next step has its turn.
pub const run_length = 16

// A row of the bank, which holds a run of tiles. A steady signal is the same all the way across the
// screen, so only its first tile is filled.
pub data Source { row: Size, is_steady: Bool }

pub type Rgb = [Source; 3]

// A run's tiles, for one signal.
pub type Row = [Tile; run_length]

// How many tiles a run has. Only the last in a band is short.
pub type Count = Int where 1 <= it <= run_length

// `count` tiles of one band, starting with its tile `first`.
pub data Run { band: Size, first: Size, count: Count }

pub inline fn Source.tile(self, bank: [Row], n: Int) -> Tile {
  require 0 <= n < run_length
  claim result == @held(bank, n)

  bank[@row][n & (if @is_steady { 0 } else { run_length - 1 })]
}

// Whether a step can read this source. A steady row's one tile is read again and again, so the step
// mustn't be writing over it.
pub spec fn Source.can_feed(self, bank: [Row], out: Size) -> Bool {
  @row < bank.size and not (@is_steady and @row == out)
}

spec fn Source.held(self, bank: [Row], n: Int) -> Tile {
  require @row < bank.size, 0 <= n < run_length

  bank[@row][if @is_steady { 0 } else { n }]
}

// A source's level at dot k of a run's tile n.
pub spec fn Source.level(self, bank: [Row], n: Int, k: Int) -> u8 {
  require @row < bank.size, 0 <= n < run_length, 0 <= k < 64

  @held(bank, n)[k]
}

pub spec fn differs_only_at(bank: [Row], before: [Row], out: Size) -> Bool {
  bank.size == before.size and every row in 0..bank.size { row == out or bank[row] == before[row] }
}

pub inline fn fill(edit bank: [Row], out: Size, count: Count, tile: fn(Int) -> Tile) {
  edit row = bank[out]
  for n in 0..count { row[n] = tile(n) }
}

// Each arm has its own copy of the loop, with no choice left inside it.
pub inline fn combine(edit bank: [Row], out: Size, operation: Operation, a: Source, b: Source) {
  claim differs_only_at(bank, old bank, out)
  claim if not (a.is_steady and b.is_steady) {
    every n in 0..run_length {
      every k in 0..64 {
        bank[out][n][k] == combined(operation, a.level(old bank, n, k), b.level(old bank, n, k))
      }
    }
  }

  match operation {
    :add => of_two(edit bank, out, a, b, (x, y) => tiles.combine(:add, x, y))
    :subtract => of_two(edit bank, out, a, b, (x, y) => tiles.combine(:subtract, x, y))
    :multiply => of_two(edit bank, out, a, b, (x, y) => tiles.combine(:multiply, x, y))
    :lighten => of_two(edit bank, out, a, b, (x, y) => tiles.combine(:lighten, x, y))
    :darken => of_two(edit bank, out, a, b, (x, y) => tiles.combine(:darken, x, y))
    :difference => of_two(edit bank, out, a, b, (x, y) => tiles.combine(:difference, x, y))
    :compare => of_two(edit bank, out, a, b, (x, y) => tiles.combine(:compare, x, y))
  }
}

pub inline fn wave(edit bank: [Row], out: Size, shape: Wave, a: Source, b: Source) {
  claim differs_only_at(bank, old bank, out)
  claim if not (a.is_steady and b.is_steady) {
    every n in 0..run_length {
      every k in 0..64 {
        bank[out][n][k] == waved(shape, a.level(old bank, n, k), b.level(old bank, n, k))
      }
    }
  }

  match shape {
    :sine => of_two(edit bank, out, a, b, (x, y) => tiles.wave(:sine, x, y))
    :triangle => of_two(edit bank, out, a, b, (x, y) => tiles.wave(:triangle, x, y))
    :saw => of_two(edit bank, out, a, b, (x, y) => tiles.wave(:saw, x, y))
    :square => of_two(edit bank, out, a, b, (x, y) => tiles.wave(:square, x, y))
  }
}

// A steady tile is read before the loop, so that any work on it alone is done once.
inline fn of_two(
  edit bank: [Row],
  out: Size,
  a: Source,
  b: Source,
  operate: fn(Tile, Tile) -> Tile,
) {
  require out < bank.size, a.row < bank.size, b.row < bank.size
  claim differs_only_at(bank, old bank, out)
  claim if not (a.is_steady and b.is_steady) {
    every n in 0..run_length {
      bank[out][n] == operate(a.held(old bank, n), b.held(old bank, n))
    }
  }

  if b.is_steady {
    steady = copy bank[b.row][0]
    for n in 0..run_length { bank[out][n] = operate(bank[a.row][n], steady) }
  } else if a.is_steady {
    steady = copy bank[a.row][0]
    for n in 0..run_length { bank[out][n] = operate(steady, bank[b.row][n]) }
  } else {
    for n in 0..run_length { bank[out][n] = operate(bank[a.row][n], bank[b.row][n]) }
  }
}

inline fn of_three(
  edit bank: [Row],
  out: Size,
  a: Source,
  b: Source,
  c: Source,
  operate: fn(Tile, Tile, Tile) -> Tile,
) {
  require out < bank.size, a.row < bank.size, b.row < bank.size, c.row < bank.size
  claim differs_only_at(bank, old bank, out)
  claim if a.can_feed(bank, out) and b.can_feed(bank, out) {
    every n in 0..run_length {
      bank[out][n] == operate(a.held(old bank, n), b.held(old bank, n), c.held(old bank, n))
    }
  }

  if c.is_steady {
    steady = copy bank[c.row][0]
    for n in 0..run_length {
      bank[out][n] = operate(a.tile(bank, n), b.tile(bank, n), steady)
    }
  } else if a.is_steady and b.is_steady {
    (first, second) = (copy bank[a.row][0], copy bank[b.row][0])
    for n in 0..run_length { bank[out][n] = operate(first, second, bank[c.row][n]) }
  } else if a.is_steady or b.is_steady {
    for n in 0..run_length {
      bank[out][n] = operate(a.tile(bank, n), b.tile(bank, n), bank[c.row][n])
    }
  } else {
    for n in 0..run_length {
      bank[out][n] = operate(bank[a.row][n], bank[b.row][n], bank[c.row][n])
    }
  }
}

pub inline fn mix(edit bank: [Row], out: Size, a: Source, b: Source, amount: Source) {
  claim differs_only_at(bank, old bank, out)
  claim if a.can_feed(bank, out) and b.can_feed(bank, out) {
    every n in 0..run_length {
      every k in 0..64 {
        bank[out][n][k]
          == mixed(a.level(old bank, n, k), b.level(old bank, n, k), amount.level(old bank, n, k))
      }
    }
  }

  of_three(edit bank, out, a, b, amount, tiles.mix)
}

pub inline fn select(edit bank: [Row], out: Size, a: Source, b: Source, gate: Source) {
  claim differs_only_at(bank, old bank, out)
  claim if a.can_feed(bank, out) and b.can_feed(bank, out) {
    every n in 0..run_length {
      every k in 0..64 {
        amount = gate.level(old bank, n, k)
        if amount is 0 | 255 {
          bank[out][n][k] == mixed(a.level(old bank, n, k), b.level(old bank, n, k), amount)
        }
      }
    }
  }

  of_three(edit bank, out, a, b, gate, tiles.select)
}

// The color and its tolerances are steady.
pub inline fn key(edit bank: [Row], out: Size, picture: Rgb, sought: Rgb, tolerance: Rgb) {
  claim differs_only_at(bank, old bank, out)
  claim if every c in 0..3 {
    picture[c].can_feed(bank, out) and sought[c].is_steady and tolerance[c].is_steady
  } {
    every n in 0..run_length {
      every k in 0..64 {
        is_keyed = every c in 0..3 {
          is_near(
            picture[c].level(old bank, n, k),
            sought[c].level(old bank, n, k),
            tolerance[c].level(old bank, n, k),
          )
        }

        bank[out][n][k] == if is_keyed { 255 } else { 0 }
      }
    }
  }

  (color, within) = (first_tiles(bank, sought), first_tiles(bank, tolerance))
  of_three(edit bank, out, picture[0], picture[1], picture[2], (red, green, blue) => {
    tiles.key(red, green, blue, color, within)
  })
}

inline fn first_tiles(bank: [Row], color: Rgb) -> [Tile; 3] {
  [bank[color[0].row][0], bank[color[1].row][0], bank[color[2].row][0]]
}

pub inline fn look_up(edit bank: [Row], out: Size, source: Source, curve: [u8]) {
  require out < bank.size, source.row < bank.size, curve.size == 256
  claim differs_only_at(bank, old bank, out)
  claim if not source.is_steady {
    every n in 0..run_length {
      every k in 0..64 { bank[out][n][k] == curve[source.level(old bank, n, k)] }
    }
  }

  var quarters = [[u8(0); 64]; 4]
  for n in 0..4 { quarters[n] = lanes.of_u8(k => curve[64 * n + k]) }
  for n in 0..run_length { bank[out][n] = tiles.look_up(quarters, bank[source.row][n]) }
}

pub inline fn is_all(bank: [Row], count: Count, source: Source, level: u8) -> Bool {
  claim result == every n in 0..count {
    every k in 0..64 { source.level(bank, n, k) == level }
  }

  row = bank[source.row]
  if row[0] != [level; 64] { return false }

  var differences = [u8(0); 64]
  for n in 1..(if source.is_steady { 1 } else { count }) {
    differences = lanes.of_u8(k => differences[k] | (row[n][k] ^ level))
  }

  differences == [0; 64]
}
