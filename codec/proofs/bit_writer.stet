part of bit_writer

// Whether a number of this size is those bits. One that's too long to write only has their size.
spec fn is_piece(value: u64, size: Int, bits: [Int]) -> Bool {
  opaque
  size == bits.size and (size > max_put or (Int(value) < 1 << size and field(value, size) == bits))
}

proof fn piece_fits(value: u64, size: Int, bits: [Int]) {
  about is_piece(value, size, bits)

  require is_piece(value, size, bits)

  claim size == bits.size
  claim if size <= max_put {
    value >> size == 0 and value < 1 << max_put and field(value, size) == bits
  }
}

proof fn pieces_join(a: u64, a_bits: [Int], b: u64, b_bits: [Int]) {
  require is_piece(a, a_bits.size, a_bits), is_piece(b, b_bits.size, b_bits)
  claim is_piece(a | (b <<% (a_bits.size % 64)), a_bits.size + b_bits.size, a_bits + b_bits)

  if a_bits.size + b_bits.size <= max_put {
    or_is_a_sum(a, a_bits.size, b, b_bits.size)
    fields_join(a, a_bits.size, b, b_bits.size)
  }
}

proof fn or_is_a_sum(a: u64, m: Int, b: u64, n: Int) {
  require 0 <= m <= max_put, 0 <= n <= max_put - m, a >> m == 0, b >> n == 0
  claim Int(a | (b <<% m)) == Int(a) + (Int(b) << m) by bits
  claim Int(a | (b <<% m)) < 1 << (m + n) by bits
}

// The Rice codes of `size` lanes, of which those past the last code have none.
spec fn lane_bits(codes: [Int], width: Int, from: Int, size: Int) -> [Int] {
  decreases size

  if size <= 0 { return [] }
  before = lane_bits(codes, width, from, size - 1)
  if codes.get(from + size - 1) is some(code) { before + rice(code, width) } else { before }
}

proof fn lanes_join(codes: [Int], width: Int, from: Int, size: Int, more: Int) {
  require 0 <= size, 0 <= more
  decreases more
  claim lane_bits(codes, width, from, size + more)
    == lane_bits(codes, width, from, size) + lane_bits(codes, width, from + size, more)

  if more > 0 { lanes_join(codes, width, from, size, more - 1) }
}

proof fn lanes_are_the_dense_layout(codes: [Int], width: Int, end: Int) {
  require 0 <= end
  decreases end
  claim lane_bits(codes, width, 0, end) == dense_bits(codes, width, min(end, codes.size))

  if end > 0 { lanes_are_the_dense_layout(codes, width, end - 1) }
}

proof fn neighbors_join(
  codes: [Int],
  width: Int,
  from: Int,
  size: Int,
  a: u64,
  a_size: Int,
  b: u64,
  b_size: Int,
) {
  require 0 <= size, is_piece(a, a_size, lane_bits(codes, width, from, size))
  require is_piece(b, b_size, lane_bits(codes, width, from + size, size))
  claim a_size >= 0
    and is_piece(
      a | (b <<% (a_size % 64)),
      a_size + b_size,
      lane_bits(codes, width, from, 2 * size),
    )

  lanes_join(codes, width, from, size, size)
  pieces_join(a, lane_bits(codes, width, from, size), b, lane_bits(codes, width, from + size, size))
}

proof fn last_byte_is_kept(last: u64, used: Int, value: u64, size: Int) {
  spec word = last | (value <<% used)
  spec whole = (used + size) & 56

  require 0 <= used < 8, 0 <= size <= max_put, last >> used == 0, value >> size == 0

  claim (word >> whole) >> ((used + size) % 8) == 0 by bits
  claim every k in 0..8 { has_bit(word >> whole, k) == has_bit(word, whole + k) } by bits
}

proof fn rice_is_a_piece(number: u16, width: Width) {
  spec zeros = Int(number) >> width
  spec low = u64(number) & ((u64(1) << width) - 1)

  require zeros < max_quarter

  claim is_piece(u64((2 * low + 1) << zeros), zeros + 1 + width, rice(number, width))

  rice_is_a_field(number, width)
}

proof fn lane_is_a_piece(
  codes: [Int],
  width: Width,
  k: Size,
  code: u16,
  inside: i16,
  value: u16,
  size: u16,
) {
  spec zeros = code >> width
  spec low = code & u16((u16(1) << width) - 1)

  require zeros + width < max_quarter
  require if k < codes.size { code == codes[k] and inside == -1 } else { inside == 0 }
  require value == (u16(2 * low + 1) & u16.wrap(inside)) <<% Int(zeros & 15)
  require size == u16((zeros & 15) + width + 1) & u16.wrap(inside)

  claim is_piece(value, size, lane_bits(codes, width, k, 1)) and size <= max_quarter

  if k < codes.size {
    rice_is_a_piece(code, width)
    prove value == (2 * (u64(code) & ((u64(1) << width) - 1)) + 1) << (Int(code) >> width) by bits
    prove size == zeros + 1 + width
  }
}

proof fn pieces_make_sixteens(fours: Pieces, codes: [Int], width: Int) {
  spec eights = fours.joined(1)

  require every k in 0..8 {
    fours.has(k, lane_bits(codes, width, 4 * k, 4)) and fours.sizes[k] <= max_put
  }

  claim eights.joined(2).has(0, lane_bits(codes, width, 0, 16))
  claim eights.joined(2).has(4, lane_bits(codes, width, 16, 16))

  joined_has_both(fours, codes, width, 0, 1)
  joined_has_both(fours, codes, width, 2, 1)
  joined_has_both(fours, codes, width, 4, 1)
  joined_has_both(fours, codes, width, 6, 1)
  joined_has_both(eights, codes, width, 0, 2)
  joined_has_both(eights, codes, width, 4, 2)
}

proof fn joined_has_both(pieces: Pieces, codes: [Int], width: Int, k: Int, distance: Int) {
  require distance == 1 or distance == 2, 0 <= k < 8, k ^ distance == k + distance
  require every each in 0..8 { pieces.sizes[each] <= 2 * max_put }
  require pieces.has(k, lane_bits(codes, width, 4 * k, 4 * distance))
  require pieces.has(k + distance, lane_bits(codes, width, 4 * k + 4 * distance, 4 * distance))
  claim pieces.joined(distance).has(k, lane_bits(codes, width, 4 * k, 8 * distance))

  next = k + distance
  neighbors_join(
    codes,
    width,
    4 * k,
    4 * distance,
    pieces.values[k],
    pieces.sizes[k],
    pieces.values[next],
    pieces.sizes[next],
  )
}
