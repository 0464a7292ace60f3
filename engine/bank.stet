// The tiles that one core is working on, and the loops that fill a row of them from other rows.
// Arithmetic does a whole row even in a short run, since a loop of a fixed length starts quicker.

import ../patch { Operation, Wave }
import ./lanes
import ./tiles { Tile }

// The number of tiles, side by side, that a step works on before the next step has its turn.
pub const run_length = 16

// A row of the bank, which holds a run of tiles. A steady signal is the same all the way across the
// screen, so only its first tile is filled.
pub data Source { row: Size, is_steady: Bool }

pub type Rgb = [Source; 3]

// A run's tiles, for one signal.
pub type Row = [Tile; run_length]

// How many tiles a run has. Only the last in a band is short.
pub type Count = Int where 1 <= it <= run_length

// `count` tiles of one band, starting with its tile `first`.
pub data Run { band: Size, first: Size, count: Count }

pub inline fn Source.tile(self, bank: [Row], n: Int) -> Tile {
  require 0 <= n < run_length

  bank[@row][n & (if @is_steady { 0 } else { run_length - 1 })]
}

pub inline fn fill(edit bank: [Row], out: Size, count: Count, tile: fn(Int) -> Tile) {
  edit row = bank[out]
  for n in 0..count { row[n] = tile(n) }
}

// Each arm has its own copy of the loop, with no choice left inside it.
pub inline fn combine(edit bank: [Row], out: Size, operation: Operation, a: Source, b: Source) {
  match operation {
    :add => of_two(edit bank, out, a, b, (x, y) => tiles.combine(:add, x, y))
    :subtract => of_two(edit bank, out, a, b, (x, y) => tiles.combine(:subtract, x, y))
    :multiply => of_two(edit bank, out, a, b, (x, y) => tiles.combine(:multiply, x, y))
    :lighten => of_two(edit bank, out, a, b, (x, y) => tiles.combine(:lighten, x, y))
    :darken => of_two(edit bank, out, a, b, (x, y) => tiles.combine(:darken, x, y))
    :difference => of_two(edit bank, out, a, b, (x, y) => tiles.combine(:difference, x, y))
    :compare => of_two(edit bank, out, a, b, (x, y) => tiles.combine(:compare, x, y))
  }
}

pub inline fn wave(edit bank: [Row], out: Size, shape: Wave, a: Source, b: Source) {
  match shape {
    :sine => of_two(edit bank, out, a, b, (x, y) => tiles.wave(:sine, x, y))
    :triangle => of_two(edit bank, out, a, b, (x, y) => tiles.wave(:triangle, x, y))
    :saw => of_two(edit bank, out, a, b, (x, y) => tiles.wave(:saw, x, y))
    :square => of_two(edit bank, out, a, b, (x, y) => tiles.wave(:square, x, y))
  }
}

// A steady tile is read before the loop, so that any work on it alone is done once.
inline fn of_two(
  edit bank: [Row],
  out: Size,
  a: Source,
  b: Source,
  operate: fn(Tile, Tile) -> Tile,
) {
  require out < bank.size, a.row < bank.size, b.row < bank.size

  if b.is_steady {
    steady = copy bank[b.row][0]
    for n in 0..run_length { bank[out][n] = operate(bank[a.row][n], steady) }
  } else if a.is_steady {
    steady = copy bank[a.row][0]
    for n in 0..run_length { bank[out][n] = operate(steady, bank[b.row][n]) }
  } else {
    for n in 0..run_length { bank[out][n] = operate(bank[a.row][n], bank[b.row][n]) }
  }
}

pub inline fn of_three(
  edit bank: [Row],
  out: Size,
  a: Source,
  b: Source,
  c: Source,
  operate: fn(Tile, Tile, Tile) -> Tile,
) {
  require out < bank.size, a.row < bank.size, b.row < bank.size, c.row < bank.size

  if c.is_steady {
    steady = copy bank[c.row][0]
    for n in 0..run_length {
      bank[out][n] = operate(a.tile(bank, n), b.tile(bank, n), steady)
    }
  } else if a.is_steady and b.is_steady {
    (first, second) = (copy bank[a.row][0], copy bank[b.row][0])
    for n in 0..run_length { bank[out][n] = operate(first, second, bank[c.row][n]) }
  } else if a.is_steady or b.is_steady {
    for n in 0..run_length {
      bank[out][n] = operate(a.tile(bank, n), b.tile(bank, n), bank[c.row][n])
    }
  } else {
    for n in 0..run_length {
      bank[out][n] = operate(bank[a.row][n], bank[b.row][n], bank[c.row][n])
    }
  }
}

// The color and its tolerances are steady.
pub inline fn key(edit bank: [Row], out: Size, picture: Rgb, sought: Rgb, tolerance: Rgb) {
  (color, within) = (first_tiles(bank, sought), first_tiles(bank, tolerance))
  of_three(edit bank, out, picture[0], picture[1], picture[2], (red, green, blue) => {
    r = tiles.excess(red, color[0], within[0])
    g = tiles.excess(green, color[1], within[1])
    b = tiles.excess(blue, color[2], within[2])
    lanes.of_u8(k => if (r[k] | g[k] | b[k]) == 0 { 255 } else { 0 })
  })
}

inline fn first_tiles(bank: [Row], color: Rgb) -> [Tile; 3] {
  [bank[color[0].row][0], bank[color[1].row][0], bank[color[2].row][0]]
}

pub inline fn look_up(edit bank: [Row], out: Size, source: Source, curve: [u8]) {
  require out < bank.size, source.row < bank.size, curve.size == 256

  var quarters = [[u8(0); 64]; 4]
  for n in 0..4 { quarters[n] = lanes.of_u8(k => curve[64 * n + k]) }
  for n in 0..run_length { bank[out][n] = tiles.look_up(quarters, bank[source.row][n]) }
}

pub inline fn is_all(bank: [Row], count: Count, source: Source, level: u8) -> Bool {
  row = bank[source.row]
  if row[0] != [level; 64] { return false }

  var differences = [u8(0); 64]
  for n in 1..(if source.is_steady { 1 } else { count }) {
    differences = lanes.of_u8(k => differences[k] | (row[n][k] ^ level))
  }

  differences == [0; 64]
}
