// The bits that the encoder writes for some corrections, from "Corrections" in FORMAT.md.

import ./bits { field, has_bits, rice, zero_count }
import ./varints { to_code }

part proofs/corrections

// Whether `bytes` are just those bits, and what's left of their last byte.
pub spec fn is_packing(bytes: [u8], corrections: [Int]) -> Bool {
  bytes.size == packed_size(corrections) and has_bits(bytes, 0, packed_bits(corrections))
}

pub spec fn packed_size(corrections: [Int]) -> Int { (packed_bits(corrections).size + 7) / 8 }

pub spec fn packed_bits(corrections: [Int]) -> [Int] {
  order = order_for(corrections)
  layout(codes_of(corrections, order), order)
}

pub spec fn layout(codes: [Int], order: Int) -> [Int] {
  opaque
  count = codes.size
  if hits_in(codes, count) == 0 { return [] }
  if 3 * hits_in(codes, count) >= count {
    return field(order + 4 * dense_width(codes), 8) + dense_bits(codes, dense_width(codes), count)
  }

  field(order + 4 * hit_width(codes) + 128 + 256 * gaps_width(codes), 12)
    + sparse_bits(codes, hit_width(codes), gaps_width(codes), count)
    + rice(gap_before(codes, count), gaps_width(codes))
}

// The lowest order that has the smallest sum of absolute differences.
pub spec fn order_for(values: [Int]) -> Int {
  opaque

  claim 0 <= result <= 2

  plain = roughness(values, 0, values.size)
  first = roughness(values, 1, values.size)
  least = min(plain, min(first, roughness(values, 2, values.size)))
  if plain == least { 0 } else if first == least { 1 } else { 2 }
}

// Here and below, `end` says how many of the values or codes count.
pub spec fn roughness(values: [Int], order: Int, end: Int) -> Int {
  decreases end
  claim result >= 0

  if end <= 2 { return 0 }
  roughness(values, order, end - 1) + difference(values, order, end - 1).abs()
}

pub spec fn difference(values: [Int], order: Int, at: Int) -> Int {
  if order == 0 { return value_at(values, at) }
  if order == 1 { return value_at(values, at) - value_at(values, at - 1) }
  value_at(values, at) - 2 * value_at(values, at - 1) + value_at(values, at - 2)
}

pub spec fn value_at(values: [Int], at: Int) -> Int {
  if 0 <= at < values.size { values[at] } else { 0 }
}

pub spec fn codes_of(values: [Int], order: Int) -> [Int] {
  opaque

  claim result.size == values.size
  claim every i in 0..values.size { result[i] == to_code(difference(values, order, i)) }

  range_list(0, values.size).map(i => to_code(difference(values, order, i)))
}

// How many codes aren't 0.
pub spec fn hits_in(codes: [Int], end: Int) -> Int {
  decreases end
  claim 0 <= result <= max(end, 0)

  if end <= 0 { 0 } else { hits_in(codes, end - 1) + Int(value_at(codes, end - 1) != 0) }
}

// Where they are.
pub spec fn hit_places(codes: [Int], end: Int) -> [Int] {
  decreases end
  claim result.size == hits_in(codes, end)

  if end <= 0 { return [] }
  before = hit_places(codes, end - 1)
  if value_at(codes, end - 1) == 0 { before } else { before + [end - 1] }
}

pub spec fn total_of(codes: [Int], end: Int) -> Int {
  decreases end

  if end <= 0 { 0 } else { total_of(codes, end - 1) + value_at(codes, end - 1) }
}

pub spec fn gap_before(codes: [Int], end: Int) -> Int {
  decreases end
  claim 0 <= result <= max(end, 0)

  if end <= 0 or value_at(codes, end - 1) != 0 { 0 } else { gap_before(codes, end - 1) + 1 }
}

pub spec fn dense_width(codes: [Int]) -> Int {
  width_for(total_of(codes, codes.size), codes.size, 19)
}

pub spec fn hit_width(codes: [Int]) -> Int {
  hits = hits_in(codes, codes.size)
  width_for(total_of(codes, codes.size) - hits, hits, 19)
}

pub spec fn gaps_width(codes: [Int]) -> Int {
  hits = hits_in(codes, codes.size)
  width_for(codes.size - hits, hits + 1, 15)
}

// The largest width, up to the limit, whose power of 2 is at most the mean, or else 0.
pub spec fn width_for(total: Int, count: Int, limit: Int) -> Int {
  require 0 <= limit <= 19
  decreases limit
  claim 0 <= result <= limit

  if limit == 0 or count << limit <= total { limit } else { width_for(total, count, limit - 1) }
}

pub spec fn dense_bits(codes: [Int], width: Int, end: Int) -> [Int] {
  decreases end

  if end <= 0 { return [] }
  dense_bits(codes, width, end - 1) + rice(value_at(codes, end - 1), width)
}

pub spec fn sparse_bits(codes: [Int], width: Int, gap_width: Int, end: Int) -> [Int] {
  decreases end

  if end <= 0 { return [] }
  (before, code) = (sparse_bits(codes, width, gap_width, end - 1), value_at(codes, end - 1))
  if code == 0 { return before }
  before + rice(gap_before(codes, end - 1), gap_width) + rice(code - 1, width)
}

// Whether a span could have these corrections.
pub spec fn are_corrections(values: [Int]) -> Bool {
  values.size <= 65_536 and every value in values { -65_535 <= value <= 65_535 }
}

pub spec fn are_codes(codes: [Int]) -> Bool {
  codes.size <= 65_536 and every code in codes { 0 <= code < 1 << 19 }
}
