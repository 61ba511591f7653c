part of unpacking

pub proof fn packing_reads_back(bytes: [u8], values: [Int]) {
  require are_corrections(values), is_packing(bytes, values)
  claim has_corrections(bytes, values.size)
  claim every i in 0..values.size { correction_in(bytes, i) == values[i] }

  (order, count) = (order_for(values), values.size)
  codes = codes_of(values, order)
  if hits_in(codes, count) == 0 {
    no_hits_mean_no_corrections(values, order, count)
  } else {
    if 3 * hits_in(codes, count) >= count {
      dense_layout_reads_back(bytes, codes, order)
    } else {
      sparse_layout_reads_back(bytes, codes, order)
    }

    sums_undo_differences(bytes, values, count)
  }
}

pub proof fn no_bytes_mean_no_corrections(bytes: [u8], count: Int) {
  require bytes.size == 0
  claim every i in 0..count { correction_in(bytes, i) == 0 }
  claim has_corrections(bytes, count)
}

proof fn no_hits_mean_no_corrections(values: [Int], order: Int, end: Int) {
  require 0 <= end <= values.size, hits_in(codes_of(values, order), end) == 0
  decreases end
  claim every i in 0..end { values[i] == 0 }

  if end > 0 { no_hits_mean_no_corrections(values, order, end - 1) }
}

proof fn sums_undo_differences(bytes: [u8], values: [Int], end: Int) {
  require bytes.size > 0, 0 <= end <= values.size
  require every i in 0..values.size { code_in(bytes, i) == codes_of(values, order_in(bytes))[i] }
  decreases end
  claim every i in 0..end { correction_in(bytes, i) == values[i] }

  if end > 0 { sums_undo_differences(bytes, values, end - 1) }
}

proof fn dense_layout_reads_back(bytes: [u8], codes: [Int], order: Int) {
  require are_codes(codes), 0 <= order <= 2, 3 * hits_in(codes, codes.size) >= codes.size > 0
  require has_bits(bytes, 0, layout(codes, order)),
    bytes.size == (layout(codes, order).size + 7) / 8
  claim bytes.size > 0 and order_in(bytes) == order and has_codes(bytes, codes.size)
  claim every i in 0..codes.size { code_in(bytes, i) == codes[i] }

  header = order + 4 * dense_width(codes)
  field_reads_back(bytes, 0, header, 8)
  low_bits.byte_is_number(bytes, 0)
  dense_codes_read_back(bytes, codes, codes.size)
}

proof fn dense_codes_read_back(bytes: [u8], codes: [Int], end: Int) {
  spec width = width_in(bytes)

  require are_codes(codes), 0 <= end <= codes.size, not is_sparse(bytes), width <= 19
  require has_bits(bytes, 8, dense_bits(codes, width, end))
  decreases end

  claim dense_position(bytes, end) == 8 + dense_bits(codes, width, end).size
  claim every i in 0..end { code_in(bytes, i) == codes[i] }

  if end == 0 { return }
  dense_codes_read_back(bytes, codes, end - 1)
  rice_reads_back(bytes, dense_position(bytes, end - 1), codes[end - 1], width)
}

proof fn sparse_layout_reads_back(bytes: [u8], codes: [Int], order: Int) {
  require are_codes(codes), 0 <= order <= 2, 0 < 3 * hits_in(codes, codes.size) < codes.size
  require has_bits(bytes, 0, layout(codes, order)),
    bytes.size == (layout(codes, order).size + 7) / 8
  claim bytes.size > 0 and order_in(bytes) == order and has_codes(bytes, codes.size)
  claim every i in 0..codes.size { code_in(bytes, i) == codes[i] }

  (width, gap_width, count) = (hit_width(codes), gaps_width(codes), codes.size)
  header = order + 4 * width + 128 + 256 * gap_width
  sparse_header_reads_back(bytes, header)
  sparse_codes_read_back(bytes, codes, count, gap_before(codes, count))
}

proof fn sparse_header_reads_back(bytes: [u8], header: Int) {
  require 0 <= header < 4096, bytes.size >= 2, has_bits(bytes, 0, field(header, 12))
  claim bytes[0] == header % 256 and bytes[1] % 16 == header / 256

  low_bits.byte_is_number(bytes, 0)
}

// The last gap may go on past `end`.
proof fn sparse_codes_read_back(bytes: [u8], codes: [Int], end: Int, gap: Int) {
  spec width = width_in(bytes)
  spec gap_width = gap_width_in(bytes)
  spec all = sparse_bits(codes, width, gap_width, end) + rice(gap, gap_width)

  require are_codes(codes), 0 <= end <= codes.size, is_sparse(bytes), width <= 19
  require gap >= gap_before(codes, end), has_bits(bytes, 12, all)
  decreases end

  claim gap_over(bytes, end)
    == Gap { next_hit: end - gap_before(codes, end) + gap, end: 12 + all.size }
  claim every i in 0..end { code_in(bytes, i) == codes[i] }

  rice_reads_back(bytes, 12 + sparse_bits(codes, width, gap_width, end).size, gap, gap_width)
  if end == 0 { return }
  if codes[end - 1] == 0 {
    sparse_codes_read_back(bytes, codes, end - 1, gap)
  } else {
    before =
      sparse_bits(codes, width, gap_width, end - 1) + rice(gap_before(codes, end - 1), gap_width)
    sparse_codes_read_back(bytes, codes, end - 1, gap_before(codes, end - 1))
    rice_reads_back(bytes, 12 + before.size, codes[end - 1] - 1, width)
  }
}

proof fn rice_reads_back(bytes: [u8], at: Int, number: Int, width: Int) {
  require 0 <= number, 0 <= width <= 19, has_bits(bytes, at, rice(number, width))
  claim rice_at(bytes, at, width) == number
  claim rice_end(bytes, at, width) == at + rice(number, width).size

  zeros = number >> width
  zeros_read_back(bytes, at, zeros)
  field_reads_back(bytes, at + zeros + 1, number, width)
}

proof fn zeros_read_back(bytes: [u8], at: Int, zeros: Int) {
  require 0 <= zeros, has_bits(bytes, at, field(0, zeros)), bit_at(bytes, at + zeros) == 1
  decreases zeros
  claim zeros_at(bytes, at) == zeros

  if zeros == 0 { return }
  zeros_read_back(bytes, at + 1, zeros - 1)
}

proof fn field_reads_back(bytes: [u8], at: Int, number: Int, size: Int) {
  require 0 <= number, 0 <= size <= 19, has_bits(bytes, at, field(number, size))
  decreases size
  claim low_bits.number_at(bytes, at, size) == number % (1 << size)

  if size == 0 { return }
  field_reads_back(bytes, at + 1, number / 2, size - 1)
}

pub proof fn zeros_end_at_a_one(bytes: [u8], at: Int, zeros: Int) {
  require 0 <= zeros, every i in at..at + zeros { bit_at(bytes, i) == 0 }
  decreases zeros
  claim zeros_at(bytes, at) >= min(zeros, 8 * bytes.size - at)
  claim if bit_at(bytes, at + zeros) == 1 { zeros_at(bytes, at) == zeros }

  if zeros > 0 { zeros_end_at_a_one(bytes, at + 1, zeros - 1) }
}

pub proof fn reading_only_goes_forward(bytes: [u8], i: Int, end: Int) {
  require 0 <= i <= end
  decreases end - i
  claim dense_position(bytes, i) <= dense_position(bytes, end)
  claim gap_over(bytes, i).end <= gap_over(bytes, end).end
  claim gap_over(bytes, i).next_hit <= gap_over(bytes, end).next_hit

  if i < end { reading_only_goes_forward(bytes, i, end - 1) }
}

pub proof fn gap_has_no_codes(bytes: [u8], from: Int, end: Int) {
  require is_sparse(bytes), 0 <= from <= end <= gap_over(bytes, from).next_hit
  decreases end - from
  claim gap_over(bytes, end) == gap_over(bytes, from)
  claim every i in from..end { code_in(bytes, i) == 0 }

  if from < end { gap_has_no_codes(bytes, from, end - 1) }
}

// Whether a word's first `size` bits are those at `at`. Any that are past the end don't matter.
pub spec fn is_word_at(word: u64, bytes: [u8], at: Int, size: Int) -> Bool {
  opaque
  0 <= at
    and size <= 57
    and low_bits.word_matches(word, bytes, at, 0, min(size, 8 * bytes.size - at))
}

pub proof fn rice_is_in_word(word: u64, bytes: [u8], at: Int, size: Int, width: Int) {
  spec zeros = word.trailing_zeros()

  require is_word_at(word, bytes, at, size), 0 <= width <= 19
  require zeros + 1 + width <= min(min(size, 57), 8 * bytes.size - at)

  claim zeros_at(bytes, at) == zeros and bit_at(bytes, at + zeros) == 1
  claim every i in at..at + zeros { bit_at(bytes, i) == 0 }
  claim low_bits.number_at(bytes, at + zeros + 1, width)
    == (word >> (zeros + 1)) & low_bits.low_mask(width)

  zeros_end_at_a_one(bytes, at, zeros)
  low_bits.field_is_number(word, bytes, at, zeros + 1, width)
}
