// The corrections that any bytes stand for, from "Corrections" in FORMAT.md.

import cursor/low_bits { bit_at }
import ./bits { field, has_bits, rice }
import ./corrections {
  are_codes, are_corrections, codes_of, dense_bits, dense_width, gap_before, gaps_width, hit_width,
  hits_in, is_packing, layout, order_for, sparse_bits,
}
import ./varints { from_code }

part proofs/unpacking

// Whether the bytes hold exactly `count` corrections.
pub spec fn has_corrections(bytes: [u8], count: Int) -> Bool {
  opaque
  has_codes(bytes, count) and every i in 0..count { -65_535 <= correction_in(bytes, i) <= 65_535 }
}

pub spec fn correction_in(bytes: [u8], i: Int) -> Int {
  opaque

  decreases i + 1

  if i < 0 or bytes.size == 0 { return 0 }
  change = from_code(code_in(bytes, i))
  if order_in(bytes) == 0 { return change }
  if order_in(bytes) == 1 { return change + correction_in(bytes, i - 1) }
  change + 2 * correction_in(bytes, i - 1) - if i == 0 { 0 } else { correction_in(bytes, i - 2) }
}

pub spec fn has_codes(bytes: [u8], count: Int) -> Bool {
  if bytes.size == 0 { return true }
  end = if is_sparse(bytes) { gap_over(bytes, count).end } else { dense_position(bytes, count) }
  order_in(bytes) <= 2
    and width_in(bytes) <= 19
    and (end + 7) / 8 == bytes.size
    and (not is_sparse(bytes) or gap_over(bytes, count).next_hit == count)
}

pub spec fn code_in(bytes: [u8], i: Int) -> Int {
  if not is_sparse(bytes) {
    return rice_at(bytes, dense_position(bytes, i), width_in(bytes))
  }

  gap = gap_over(bytes, i)
  if gap.next_hit == i { rice_at(bytes, gap.end, width_in(bytes)) + 1 } else { 0 }
}

pub spec fn order_in(bytes: [u8]) -> Int { (bytes.get(0) else 0) % 4 }

pub spec fn width_in(bytes: [u8]) -> Int { (bytes.get(0) else 0) / 4 % 32 }

pub spec fn is_sparse(bytes: [u8]) -> Bool { (bytes.get(0) else 0) >= 128 }

pub spec fn gap_width_in(bytes: [u8]) -> Int { (bytes.get(1) else 0) % 16 }

// The bit at which a sample's code starts, in the dense layout.
pub spec fn dense_position(bytes: [u8], i: Int) -> Int {
  decreases i

  if i <= 0 {
    8
  } else {
    rice_end(bytes, dense_position(bytes, i - 1), width_in(bytes))
  }
}

// The sample that follows a gap, and the bit that follows the gap's Rice code.
pub spec data Gap { next_hit: Int, end: Int }

// The gap that a sample is in, or that ends at it.
pub spec fn gap_over(bytes: [u8], i: Int) -> Gap {
  decreases i

  if i <= 0 { return gap_at(bytes, 12, 0) }
  gap = gap_over(bytes, i - 1)
  if gap.next_hit >= i { gap } else { gap_at(bytes, rice_end(bytes, gap.end, width_in(bytes)), i) }
}

pub spec fn gap_at(bytes: [u8], at: Int, first_sample: Int) -> Gap {
  width = gap_width_in(bytes)
  Gap { next_hit: first_sample + rice_at(bytes, at, width), end: rice_end(bytes, at, width) }
}

pub spec fn rice_at(bytes: [u8], at: Int, width: Int) -> Int {
  opaque

  require 0 <= width < 32
  claim result >= zeros_at(bytes, at)

  (zeros_at(bytes, at) << width) + low_bits.number_at(bytes, at + zeros_at(bytes, at) + 1, width)
}

pub spec fn rice_end(bytes: [u8], at: Int, width: Int) -> Int {
  at + zeros_at(bytes, at) + 1 + width
}

pub spec fn zeros_at(bytes: [u8], at: Int) -> Int {
  opaque

  decreases 8 * bytes.size - at
  claim result >= 0

  if at >= 8 * bytes.size or bit_at(bytes, at) == 1 { 0 } else { 1 + zeros_at(bytes, at + 1) }
}
