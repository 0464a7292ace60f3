// The loops for slow signals. Each fills a row, which has a byte for each line or for each column.

import math { tau }
import ../patch { Operation, Wave }
import ./pitch { Pitch }
import ./words

// The first quarter of a cycle. Vector code can read a table of this size by shuffles.
const quarter_sine: [u8; 64] = sine_table()

pub spec fn combined(operation: Operation, a: Int, b: Int) -> Int {
  match operation {
    :add => min(a + b, 255)
    :subtract => max(a - b, 0)
    :multiply => a * b / 255
    :lighten => max(a, b)
    :darken => min(a, b)
    :difference => max(a - b, b - a)
    :compare => if a > b { 255 } else { 0 }
  }
}

pub spec fn mixed(a: Int, b: Int, amount: Int) -> Int { (a * (255 - amount) + b * amount) / 255 }

pub spec fn waved(shape: Wave, phase: u8, shift: u8) -> Int {
  shifted = phase +% shift
  match shape {
    :sine => sine(shifted)
    :triangle => min(2 * shifted, 511 - 2 * shifted)
    :saw => shifted
    :square => if shifted < 128 { 255 } else { 0 }
  }
}

// Whether a key counts one channel as close enough.
pub spec fn is_near(a: Int, b: Int, within: Int) -> Bool { max(a - b, b - a) <= within }

pub simd fn combine(edit out: [u8], operation: Operation, a: [u8], b: [u8]) {
  require out.size % 8 == 0, a.size == out.size, b.size == out.size
  claim every x in 0..out.size { out[x] == combined(operation, a[x], b[x]) }

  match operation {
    :add => by_words(edit out, a, b, words.add)
    :subtract => by_words(edit out, a, b, words.subtract)
    :lighten => by_words(edit out, a, b, words.lighten)
    :darken => by_words(edit out, a, b, words.darken)
    :difference => by_words(edit out, a, b, words.difference)
    :compare => by_words(edit out, a, b, words.compare)

    // A word can't multiply its bytes by different numbers, so this is left to vector lanes.
    :multiply => for x in 0..out.size { out[x] = u8(u16(a[x]) * u16(b[x]) / 255) }
  }
}

// Fades from a, where the amount is 0, to b, where it's 255.
pub simd fn mix(edit out: [u8], a: [u8], b: [u8], amount: [u8]) {
  require a.size == out.size, b.size == out.size, amount.size == out.size
  claim every x in 0..out.size { out[x] == mixed(a[x], b[x], amount[x]) }
  claim every x in 0..out.size { min(a[x], b[x]) <= out[x] <= max(a[x], b[x]) }

  for x in 0..out.size {
    out[x] = u8((u16(a[x]) * u16(255 - amount[x]) + u16(b[x]) * u16(amount[x])) / 255)
  }
}

inline fn by_words(edit out: [u8], a: [u8], b: [u8], operate: pure fn(u64, u64) -> u64) {
  require a.size == out.size, b.size == out.size

  for word in 0..out.size / 8 {
    at = 8 * word
    out.store_le64(at, operate(a.load_le64(at), b.load_le64(at)))
  }
}

pub simd fn ramp(edit out: [u8], positions: [u16]) {
  require positions.size == out.size

  for x in 0..out.size { out[x] = u8(positions[x] >> 8) }
}

// `start` is in 65,536ths of a cycle. A phase is in 2^32nds, and is meant to wrap. Its top byte is
// kept.
pub simd fn straight_phase(edit out: [u8], start: u16, pitch: Pitch) {
  first = u32(start) << 16
  for x in 0..out.size { out[x] = u8((first +% pitch.phase(x)) >> 24) }
}

pub simd fn wave(edit out: [u8], shape: Wave, phase: [u8], shift: [u8]) {
  require phase.size == out.size, shift.size == out.size
  claim every x in 0..out.size { out[x] == waved(shape, phase[x], shift[x]) }

  match shape {
    :sine => for x in 0..out.size { out[x] = sine(phase[x] +% shift[x]) }
    :triangle => for x in 0..out.size { out[x] = triangle(phase[x] +% shift[x]) }
    :saw => for x in 0..out.size { out[x] = phase[x] +% shift[x] }
    :square => for x in 0..out.size {
      out[x] = if phase[x] +% shift[x] < 128 { 255 } else { 0 }
    }
  }
}

pub inline fn triangle(phase: u8) -> u8 {
  if phase < 128 { phase <<% 1 } else { ~(phase <<% 1) }
}

// The second half of a cycle mirrors the first, and the second quarter is the first turned over.
pub inline fn sine(phase: u8) -> u8 {
  rising = if phase < 128 { phase } else { ~phase }
  flip: u8 = if rising < 64 { 0 } else { 255 }
  quarter_sine[(rising ^ flip) & 63] ^ flip
}

fn sine_table() -> [u8; 64] {
  var levels = [u8(0); 64]
  for phase in 0..64 {
    level = 127.5 - 127.5 * ((F64(phase) + 0.5) / 256.0 * tau).cos()
    levels[phase] = u8(level.round().to_int() else panic("a cosine is finite"))
  }

  levels
}
