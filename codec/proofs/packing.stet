part of packing

spec fn bits_in(writer: low_bits.Writer) -> [Int] {
  opaque

  claim result.size == writer.position()
  claim every i in 0..result.size {
    result[i] == low_bits.written_bit(writer.out, writer.out.size, writer.buffer, i)
  }

  range_list(0, writer.position())
    .map(i => low_bits.written_bit(writer.out, writer.out.size, writer.buffer, i))
}

proof fn written_number_is_a_field(writer: low_bits.Writer, at: Int, size: Int) {
  require 0 <= at, 0 <= size, at + size <= writer.position()
  decreases size
  claim writer.number_at(at, size) >= 0
  claim field(writer.number_at(at, size), size) == bits_in(writer)[at..at + size]

  if size > 0 { written_number_is_a_field(writer, at + 1, size - 1) }
}

// The sparse layout of the first `end` hits.
spec fn hit_bits(hits: [Hit], width: Int, gap_width: Int, end: Int) -> [Int] {
  decreases end

  if end <= 0 or end > hits.size { return [] }
  hit_bits(hits, width, gap_width, end - 1)
    + rice(hits[end - 1].gap, gap_width)
    + rice(hits[end - 1].code - 1, width)
}

// Whether these are the hits among the first `end` codes.
spec fn are_hits(hits: [Hit], codes: [Int], end: Int) -> Bool {
  hits.size == hits_in(codes, end)
    and (every hit in hits { hit.code > 0 and hit.gap < end })
    and every i in 0..min(end, codes.size) {
      if codes[i] != 0 {
        hits.get(hits_in(codes, i)) is some(hit)
          and hit.code == codes[i]
          and hit.gap == gap_before(codes, i)
      }
    }
}

proof fn hits_are_the_sparse_layout(
  hits: [Hit],
  codes: [Int],
  width: Int,
  gap_width: Int,
  end: Int,
) {
  require are_hits(hits, codes, codes.size), 0 <= end <= codes.size
  decreases end
  claim hit_bits(hits, width, gap_width, hits_in(codes, end))
    == sparse_bits(codes, width, gap_width, end)

  if end > 0 {
    hits_are_the_sparse_layout(hits, codes, width, gap_width, end - 1)
  }
}

proof fn mean_is_found_by_bit_widths(total: Size, count: Size, limit: Width) {
  spec most = (total.bit_width() - count.bit_width()).clamp(1, limit)

  require count > 0, limit > 0

  claim most - Int(total >> most < count) == width_for(total, count, limit)

  width = width_for(total, count, limit)
  shift_compares_by_bit_widths(total, count, width)
  shift_compares_by_bit_widths(total, count, width + 1)
}

proof fn shift_compares_by_bit_widths(total: Size, count: Size, shift: Int) {
  require count > 0, 0 <= shift <= 20
  claim (total >> shift < count) == (total < count << shift) by { cases shift }
  claim if total.bit_width() - count.bit_width() > shift { total >> shift >= count } by bits
  claim if total.bit_width() - count.bit_width() < shift { total >> shift < count } by bits
}

spec fn Sums.next(self, code: Int, order: Int) -> Int {
  from_code(code)
    + if order == 0 { 0 } else if order == 1 { Int(@last) } else { 2 * @last - @before_last }
}

spec fn Sums.are_before(self, bytes: [u8], i: Int) -> Bool {
  @last == correction_in(bytes, i - 1)
    and @before_last == if i == 0 { 0 } else { correction_in(bytes, i - 2) }
}

proof fn sums_start_at_zero(bytes: [u8]) { claim Sums {}.are_before(bytes, 0) }

proof fn code_gives_the_correction(sums: Sums, bytes: [u8], i: Int, count: Int) {
  require bytes.size > 0, 0 <= i < count, sums.are_before(bytes, i)
  claim sums.next(code_in(bytes, i), order_in(bytes)) == correction_in(bytes, i)
  claim if has_corrections(bytes, count) {
    has_codes(bytes, count)
      and correction_in(bytes, i).abs() <= max_correction
      and code_in(bytes, i) < 1 << max_code_width
  }
}

proof fn peek_is_a_word(word: u64, bytes: [u8], at: Size) {
  spec zeros = u32.wrap(word).trailing_zeros()

  require low_bits.is_buffer_at(word, bytes, at, 64 - (at & 7))

  claim low_bits.word_matches(word, bytes, at, 0, 57)
  claim every i in at..at + zeros { low_bits.bit_at(bytes, i) == 0 }
  claim if u32.wrap(word) == 0 {
    zeros == 32
  } else {
    zeros < 32 and low_bits.bit_at(bytes, at + zeros) == 1
  }
}
