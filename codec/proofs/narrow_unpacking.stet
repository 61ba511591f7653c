part of narrow_unpacking

// Whether the first `end` codes are those in the body.
spec fn are_read(codes: [u16], body: [u8], end: Int) -> Bool {
  end <= codes.size and every i in 0..end { codes[i] == code_in(body, i) }
}

proof fn load_is_a_word(bytes: [u8], size: Int, position: Int) {
  require 0 <= position, position / 8 + padding <= bytes.size, 0 <= size <= bytes.size
  claim is_word_at(
    bytes.load_le64(position / 8) >> (position % 8),
    bytes[..size],
    position,
    word_size,
  )

  low_bits.shifted_load_matches(bytes, position)
}

proof fn shifts_add_up(word: u64, zeros: Int, width: Width) {
  require 0 <= zeros <= word_size - 1 - width
  claim word >> (width + 1) >> (zeros & 63) == word >> (zeros + 1 + width) by bits
  claim (word >> (zeros & 63) >> 1) & ((u64(1) << width) - 1)
    == (word >> (zeros + 1)) & low_bits.low_mask(width) by bits
}

proof fn plain_corrections_are_their_codes(body: [u8], count: Int) {
  require body.size > 0, order_in(body) == 0
  claim every i in 0..count { correction_in(body, i) == from_code(code_in(body, i)) }
}

// A body's bits, after its first byte.
spec fn unary_bits(body: [u8]) -> [Int] {
  opaque

  claim result.size == max(8 * body.size - 8, 0)
  claim every i in 0..result.size { result[i] == bit_at(body, 8 + i) }

  range_list(0, 8 * body.size - 8).map(i => bit_at(body, 8 + i))
}

proof fn load_has_the_unary_bits(bytes: [u8], size: Int, at: Int, k: Int) {
  spec ones = bytes.load_le32(at) & (u32.max_value() >> (8 * max(at + 4 - size, 0)))

  require 1 <= at < size, size + padding <= bytes.size, 0 <= k < row_size

  claim has_bit(ones, k) == (value_at(unary_bits(bytes[..size]), 8 * (at - 1) + k) != 0)

  mask_keeps_low_bytes(bytes.load_le32(at), max(at + 4 - size, 0), k)
  word_has_its_bytes_bits(bytes.load_le32(at), k)
}

proof fn mask_keeps_low_bytes(word: u32, dropped: Int, k: Int) {
  require 0 <= dropped < 4, 0 <= k < 32
  claim has_bit(word & (u32.max_value() >> (8 * dropped)), k)
    == (has_bit(word, k) and k < 32 - 8 * dropped) by bits
}

proof fn word_has_its_bytes_bits(word: u32, k: Int) {
  require 0 <= k < 32
  claim Int(has_bit(word, k)) == Int(u8.wrap(word >> (k / 8 * 8)) >> (k % 8)) % 2 by bits
}

proof fn unary_codes_end_at_the_ones(body: [u8], end: Int) {
  spec ones = hit_places(unary_bits(body), end)

  require not is_sparse(body), width_in(body) == 0, 0 <= end
  decreases end

  claim dense_position(body, ones.size) == 8 + gap_start(ones, ones.size) <= 8 + end
  claim every i in dense_position(body, ones.size)..8 + end { bit_at(body, i) == 0 }
  claim every i in 0..ones.size { code_in(body, i) == ones[i] - gap_start(ones, i) }

  if end == 0 { return }
  unary_codes_end_at_the_ones(body, end - 1)
  if bit_at(body, 7 + end) == 1 {
    position = dense_position(body, ones.size - 1)
    zeros_end_at_a_one(body, position, 7 + end - position)
  }
}

// A code's difference, after it's been summed `level` times in 16 bits.
spec fn wrapped(codes: [u16], level: Int, i: Int) -> i16 {
  opaque

  decreases (level, i + 1)

  if i < 0 { return 0 }
  if level <= 0 { return i16(from_code(codes.get(i) else 0)) }
  wrapped(codes, level, i - 1) +% wrapped(codes, level - 1, i)
}

// Whether a row has those from `at` on, as far as `count`.
spec fn is_wrapped_row(lanes: Row, codes: [u16], level: Int, at: Int, count: Int) -> Bool {
  every k in 0..row_size {
    if at + k < count { lanes[k] == wrapped(codes, level, at + k) }
  }
}

proof fn sums_are_the_next_level(
  before: Row,
  values: Row,
  codes: [u16],
  level: Int,
  at: Int,
  count: Int,
) {
  spec sums = running_sums(before, values)

  require 0 <= level, 0 <= at < count, is_wrapped_row(values, codes, level, at, count)
  require before[row_size - 1] == wrapped(codes, level + 1, at - 1)

  claim is_wrapped_row(sums, codes, level + 1, at, count)
}

spec fn is_small(codes: [u16], order: Int, i: Int, limit: Int) -> Bool {
  -limit <= wrapped(codes, 0, i) <= limit and -limit <= wrapped(codes, order, i) <= limit
}

proof fn small_sums_have_not_wrapped(codes: [u16], body: [u8], end: Int) {
  spec order = order_in(body)

  require body.size > 0, order <= 2, 0 <= end, are_read(codes, body, end)
  require every i in 0..end { is_small(codes, order, i, max_narrow) }
  decreases end

  claim every i in 0..end { wrapped(codes, order, i) == correction_in(body, i) }

  if end == 0 { return }
  small_sums_have_not_wrapped(codes, body, end - 1)
}

spec fn narrow_angle(predicted: i16, steps: i16, tolerance: u16) -> i16 {
  opaque
  predicted.saturating_add(steps *% i16.wrap(step_size(tolerance)))
}

proof fn small_steps_have_not_wrapped(predicted: i16, steps: i16, tolerance: u16) {
  require Int(steps).abs() <= i16.max_value() / step_size(tolerance)
  claim narrow_angle(predicted, steps, tolerance) == angle_after(predicted, steps, tolerance)
}
