// The inner loops. Each works out one signal for a whole row of pixels, one byte for each.

import ../patch { Operation }
import ./words

pub spec fn combined(operation: Operation, a: Int, b: Int) -> Int {
  match operation {
    :add => min(a + b, 255)
    :subtract => max(a - b, 0)
    :multiply => a * b / 255
    :lighten => max(a, b)
    :darken => min(a, b)
    :difference => max(a - b, b - a)
    :compare => if a > b { 255 } else { 0 }
  }
}

pub simd fn combine(edit out: [u8], operation: Operation, a: [u8], b: [u8]) {
  require out.size % 8 == 0, a.size == out.size, b.size == out.size
  claim every x in 0..out.size { out[x] == combined(operation, a[x], b[x]) }

  match operation {
    :add => by_words(edit out, a, b, words.add)
    :subtract => by_words(edit out, a, b, words.subtract)
    :lighten => by_words(edit out, a, b, words.lighten)
    :darken => by_words(edit out, a, b, words.darken)
    :difference => by_words(edit out, a, b, words.difference)
    :compare => by_words(edit out, a, b, words.compare)

    // A word can't multiply its bytes by different numbers, so this is left to vector lanes.
    :multiply => for x in 0..out.size { out[x] = u8(u16(a[x]) * u16(b[x]) / 255) }
  }
}

// Fades from a, where the amount is 0, to b, where it's 255.
pub simd fn mix(edit out: [u8], a: [u8], b: [u8], amount: [u8]) {
  require a.size == out.size, b.size == out.size, amount.size == out.size
  claim every x in 0..out.size {
    out[x] == (a[x] * (255 - amount[x]) + b[x] * amount[x]) / 255
  }

  claim every x in 0..out.size { min(a[x], b[x]) <= out[x] <= max(a[x], b[x]) }

  for x in 0..out.size {
    out[x] = u8((u16(a[x]) * u16(255 - amount[x]) + u16(b[x]) * u16(amount[x])) / 255)
  }
}

inline fn by_words(edit out: [u8], a: [u8], b: [u8], operate: pure fn(u64, u64) -> u64) {
  require a.size == out.size, b.size == out.size

  for word in 0..out.size / 8 {
    at = 8 * word
    out.store_le64(at, operate(a.load_le64(at), b.load_le64(at)))
  }
}

pub simd fn ramp(edit out: [u8], positions: [u16]) {
  require positions.size == out.size

  for x in 0..out.size { out[x] = u8(positions[x] >> 8) }
}

// Writes four bytes for each pixel: red, green, blue and an alpha of 255.
pub simd fn interleave(edit rgba: [u8], red: [u8], green: [u8], blue: [u8]) {
  require green.size == red.size, blue.size == red.size, rgba.size == 4 * red.size

  for x in 0..red.size {
    rgba.store_le32(4 * x, pack(red[x], green[x], blue[x]) | 0xff00_0000)
  }
}

inline fn pack(red: u8, green: u8, blue: u8) -> u32 {
  u32(red) | (u32(green) << 8) | (u32(blue) << 16)
}
