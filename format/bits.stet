// Streams of bits, as lists of zeros and ones.

import cursor/low_bits { bit_at }

part proofs/bits

// Whether `bits` are found in `bytes`, from the bit at `at` on.
pub spec fn has_bits(bytes: [u8], at: Int, bits: [Int]) -> Bool {
  opaque
  every k in 0..bits.size { bit_at(bytes, at + k) == bits[k] }
}

// The low `size` bits of a number, lowest first.
pub spec fn field(number: Int, size: Int) -> [Int] {
  decreases size
  claim result.size == max(size, 0) and every bit in result { -1 <= bit <= 1 }

  if size <= 0 { [] } else { [number % 2] + field(number / 2, size - 1) }
}

// A Rice code is some zeros, a one, and then the number's low bits.
pub spec fn rice(number: Int, width: Int) -> [Int] {
  opaque

  claim result.size == zero_count(number, width) + 1 + max(width, 0)

  field(0, zero_count(number, width)) + [1] + field(number, width)
}

pub spec fn zero_count(number: Int, width: Int) -> Int {
  claim result >= 0

  if number >= 0 and 0 <= width <= 19 { number >> width } else { 0 }
}
