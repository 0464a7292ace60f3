// A vector of 64 bytes, and the ways to fill and read its lanes. In a `simd fn`, each of these is
// one instruction or none, but only in this exact form, so check an edit with `stet asm`.

pub type Vector = [u8; 64]

pub inline fn of_u8(lane: fn(Int) -> u8) -> Vector {
  claim every k in 0..64 { result[k] == lane(k) }

  var vector = [u8(0); 64]
  for k in 0..64 { vector[k] = lane(k) }
  vector
}

pub inline fn of_u16(lane: fn(Int) -> u16) -> Vector {
  claim every k in 0..32 { u16_at(result, k) == lane(k) }

  var vector = [u8(0); 64], values = [u16(0); 32]
  for k in 0..32 { values[k] = lane(k) }
  for k in 0..32 { vector.store_le16(2 * k, values[k]) }
  vector
}

pub inline fn of_u32(lane: fn(Int) -> u32) -> Vector {
  var vector = [u8(0); 64], values = [u32(0); 16]
  for k in 0..16 { values[k] = lane(k) }
  for k in 0..16 { vector.store_le32(4 * k, values[k]) }
  vector
}

pub inline fn of_u64(lane: fn(Int) -> u64) -> Vector {
  var vector = [u8(0); 64], values = [u64(0); 8]
  for k in 0..8 { values[k] = lane(k) }
  for k in 0..8 { vector.store_le64(8 * k, values[k]) }
  vector
}

pub inline fn u16_at(vector: Vector, k: Int) -> u16 { vector.load_le16(2 * k) }

pub inline fn u32_at(vector: Vector, k: Int) -> u32 { vector.load_le32(4 * k) }

// Only the low 6 bits of a pick count.
pub inline fn shuffle(bytes: Vector, picks: Vector) -> Vector { of_u8(k => bytes[picks[k] & 63]) }

pub inline fn high_product(a: u16, b: u16) -> u16 { u16((u32(a) * u32(b)) >> 16) }

// Multiplies each weight by a signed byte, and adds up each pair in a 16-bit lane. The clamp is
// part of the instruction, and weights that add up to 256 or less never reach it.
pub inline fn weigh_pairs(weights: Vector, signed: Vector) -> Vector {
  claim every k in 0..32 {
    if weights[2 * k] + weights[2 * k + 1] <= 256 {
      i16.wrap(u16_at(result, k))
        == weights[2 * k] * i8.wrap(signed[2 * k]) + weights[2 * k + 1] * i8.wrap(signed[2 * k + 1])
    }
  }

  of_u16(k => {
    first = i32(weights[2 * k]) * i32(i8.wrap(signed[2 * k]))
    second = i32(weights[2 * k + 1]) * i32(i8.wrap(signed[2 * k + 1]))
    u16.wrap(i16((first + second).clamp(-32_768, 32_767)))
  })
}

// Pairs a's bytes with b's, from the first or second half of each group of 16.
pub inline fn zip(a: Vector, b: Vector, half: Int) -> Vector {
  proved require half is 0 | 1
  claim every k in 0..32 {
    result[2 * k] == a[zipped_from(k, half)] and result[2 * k + 1] == b[zipped_from(k, half)]
  }

  of_u8(k => {
    at = k / 16 * 16 + half * 8 + k % 16 / 2
    if k % 2 == 0 { a[at] } else { b[at] }
  })
}

// Returns the byte that a 16-bit lane has from each of `zip`'s inputs.
pub spec fn zipped_from(lane: Int, half: Int) -> Int { lane / 8 * 16 + half * 8 + lane % 8 }

// Turns each 16-bit lane into a byte, in the order that the bytes had before `zip`.
pub inline fn unzip(first: Vector, second: Vector) -> Vector {
  claim every k in 0..32 {
    result[zipped_from(k, 0)] == narrow(u16_at(first, k))
      and result[zipped_from(k, 1)] == narrow(u16_at(second, k))
  }

  of_u8(k => {
    at = k / 16 * 8 + k % 8
    if k % 16 < 8 { narrow(u16_at(first, at)) } else { narrow(u16_at(second, at)) }
  })
}

inline fn narrow(lane: u16) -> u8 { u8(i16.wrap(lane).clamp(0, 255)) }

// Takes its even bytes from the tops of one vector's 16-bit lanes, and its odd ones from another's.
pub inline fn top_bytes(even: Vector, odd: Vector) -> Vector {
  claim every k in 0..32 {
    result[2 * k] == u16_at(even, k) / 256 and result[2 * k + 1] == u16_at(odd, k) / 256
  }

  of_u8(k => if k % 2 == 0 { even[k | 1] } else { odd[k] })
}
