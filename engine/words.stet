// Arithmetic on a word of eight pixels, one in each byte.
//
// Each function keeps a byte's top bit out of its sum or difference, so that no carry or borrow can
// leave the byte, and then works out that bit by logic.

const top_bits: u64 = 0x8080_8080_8080_8080

// Pixel 0 is the lowest byte.
pub spec fn pixel(word: u64, at: Int) -> Int {
  require 0 <= at < 8

  Int((word >> (8 * at)) & 255)
}

// Adds each pair of pixels, stopping at 255.
pub inline fn add(a: u64, b: u64) -> u64 {
  claim every at in 0..8 { pixel(result, at) == min(pixel(a, at) + pixel(b, at), 255) }

  low_sums = (a & ~top_bits) +% (b & ~top_bits)
  overflows = (a & b) | ((a | b) & low_sums)
  low_sums | ((a | b) & top_bits) | spread_top_bits(overflows)
}

// Subtracts each pair of pixels, stopping at 0.
pub inline fn subtract(a: u64, b: u64) -> u64 {
  claim every at in 0..8 { pixel(result, at) == max(pixel(a, at) - pixel(b, at), 0) }

  ~add(~a, b)
}

// Gives 255 where a's pixel is greater than b's, and 0 elsewhere.
pub inline fn compare(a: u64, b: u64) -> u64 {
  claim every at in 0..8 {
    pixel(result, at) == if pixel(a, at) > pixel(b, at) { 255 } else { 0 }
  }

  // a > b exactly when a + (255 - b) overflows.
  low_sums = (a & ~top_bits) +% (~b & ~top_bits)
  spread_top_bits((a & ~b) | ((a | ~b) & low_sums))
}

pub inline fn lighten(a: u64, b: u64) -> u64 {
  claim every at in 0..8 { pixel(result, at) == max(pixel(a, at), pixel(b, at)) }

  b ^ ((a ^ b) & compare(a, b))
}

pub inline fn darken(a: u64, b: u64) -> u64 {
  claim every at in 0..8 { pixel(result, at) == min(pixel(a, at), pixel(b, at)) }

  a ^ ((a ^ b) & compare(a, b))
}

pub inline fn difference(a: u64, b: u64) -> u64 {
  claim every at in 0..8 { pixel(result, at) == (pixel(a, at) - pixel(b, at)).abs() }

  lighten(a, b) -% darken(a, b)
}

// Gives 255 for each byte whose top bit is set, and 0 for the others.
inline fn spread_top_bits(word: u64) -> u64 {
  tops = word & top_bits
  tops | (tops -% (tops >> 7))
}
