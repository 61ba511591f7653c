// Packs a span's corrections into bits, as "Corrections" in FORMAT.md describes.

import cursor/low_bits
import ../format/bits {
  field, field_drops_high_bits, has_bits, rice, rice_is_a_field, rice_starts_with_zeros,
}
import ../format/corrections {
  codes_of, dense_bits, dense_size, dense_zeros, gap_before, hits_in, layout, order_for,
  packed_bits, packed_size, roughness, sparse_bits, total_of, width_for,
}
import ../format/unpacking {
  code_in, correction_in, dense_position, gap_at, gap_has_no_codes, gap_over, has_codes,
  has_corrections, is_sparse, order_in, reading_only_goes_forward, rice_at, rice_end, width_in,
  zeros_end_at_a_one,
}
import ../format/varints { from_code }
import ./damage { Damaged }
import ./numbers { from_zigzag }
import ./span { max_duration }
import ./tolerance { Correction, max_correction }

part proofs/packing

pub const max_code_width = 19
pub const max_gap_width = 15

pub type Order = Int where 0 <= it <= 2
pub type Width = Int where 0 <= it <= max_code_width
type Code = u32 where it < 1 << max_code_width
type Gap = Int where 0 <= it <= max_duration
type Layout = empty | dense | sparse

// A code that isn't 0, and how many zeros come before it.
type Hit { gap: Gap, code: Code } where code > 0

// Knows what some corrections will take before any are written, so that a coding can be priced and
// then dropped. Reuse one, since it keeps its memory.
pub type Packer {
  pub readonly byte_count: Size = 0,
  layout: Layout = :empty,
  order: Order = 0,
  code_width: Width = 0,
  gap_width: Width = 0,
  codes: List<Code> = [],
  hits: List<Hit> = [],
  last_gap: Gap = 0,
}

pub fn Packer.new() -> Packer { Packer {} }

// The bits that `write` would add.
pub spec fn Packer.planned(self) -> [Int] {
  header = @order + 4 * @code_width
  match @layout {
    :empty => []
    :dense => field(header, 8) + dense_bits(@codes, @code_width, @codes.size)
    :sparse => field(header + 128 + 256 * @gap_width, 12)
      + hit_bits(@hits, @code_width, @gap_width, @hits.size)
      + rice(@last_gap, @gap_width)
  }
}

pub simd fn Packer.plan(edit self, corrections: [Correction]) {
  require corrections.size <= max_duration
  claim @planned() == packed_bits(corrections)
  claim @byte_count == packed_size(corrections)
  claim never panics

  count = corrections.size
  @order = best_order(corrections)
  @codes.truncate(count)
  @codes.grow_to(count, 0)
  match @order {
    0 => find_codes(corrections, 0, edit @codes)
    1 => find_codes(corrections, 1, edit @codes)
    else => find_codes(corrections, 2, edit @codes)
  }

  var total = 0, hit_count = 0
  for at, code in @codes {
    invariant total == total_of(@codes, at), hit_count == hits_in(@codes, at)

    total += code
    hit_count += Int(code != 0)
  }

  var bits = 0
  if hit_count == 0 {
    @layout = :empty
  } else if 3 * hit_count < count {
    @layout = :sparse
    @code_width = rice_width(total - hit_count, hit_count, max_code_width)
    @gap_width = rice_width(count - hit_count, hit_count + 1, max_gap_width)
    @last_gap = find_hits(@codes, edit @hits)
    bits = 12 + rice_size(@last_gap, @gap_width)
    proof hits_are_the_sparse_layout(@hits, @codes, @code_width, @gap_width, count)
    for at, hit in @hits {
      invariant bits
        == 12 + rice_size(@last_gap, @gap_width) + hit_bits(@hits, @code_width, @gap_width, at).size

      bits += rice_size(hit.gap, @gap_width) + rice_size(hit.code - 1, @code_width)
    }
  } else {
    @layout = :dense
    @code_width = rice_width(total, count, max_code_width)
    bits = 8 + count * (1 + @code_width)
    proof dense_size(@codes, @code_width, count)
    for at, code in @codes {
      invariant bits == 8 + count * (1 + @code_width) + dense_zeros(@codes, @code_width, at)

      bits += code >> @code_width
    }
  }

  prove @planned() == layout(@codes, @order)
  @byte_count = (bits + 7) / 8
}

// Appends the corrections that were last planned, in `byte_count` bytes.
pub fn Packer.write(self, edit out: List<u8>) {
  claim out.size == old out.size + (@planned().size + 7) / 8 and out.starts_with(old out)
  claim has_bits(out[old out.size..], 0, @planned())
  claim never panics

  if @layout is :empty { return }
  var writer = low_bits.Writer.append_to(out.take())
  spec before = bits_in(writer)
  header = @order + 4 * @code_width
  if @layout is :sparse {
    put_field(edit writer, header + 128 + 256 * @gap_width, 12)
    spec start = bits_in(writer)
    for at, hit in @hits {
      invariant bits_in(writer) == start + hit_bits(@hits, @code_width, @gap_width, at)

      put_rice(edit writer, hit.gap, @gap_width)
      put_rice(edit writer, hit.code - 1, @code_width)
    }

    put_rice(edit writer, @last_gap, @gap_width)
  } else {
    put_field(edit writer, header, 8)
    spec start = bits_in(writer)
    for at, code in @codes {
      invariant bits_in(writer) == start + dense_bits(@codes, @code_width, at)

      put_rice(edit writer, code, @code_width)
    }
  }

  prove bits_in(writer) == before + @planned()
  spec written = bits_in(writer)
  writer.align()
  out = writer.finish()
  prove every i in 0..written.size { low_bits.bit_at(out, i) == written[i] }
}

// Fills `corrections` from bytes that hold exactly that many.
pub fn unpack(bytes: [u8], edit corrections: [Correction]) fails Damaged {
  require corrections.size <= max_duration
  claim succeeds == has_corrections(bytes, corrections.size)
  claim if succeeds { are_read(corrections, bytes, corrections.size) }

  corrections.fill(0)
  header = bytes.first() else return

  order = header & 3
  code_width = Width.of((header >> 2) & 31) else fail :malformed
  if order > 2 { fail :malformed }
  end = if header < 128 {
    unpack_dense(bytes, order, code_width, edit corrections)
  } else {
    unpack_sparse(bytes, order, code_width, edit corrections)
  }

  if (end + 7) / 8 != bytes.size { fail :malformed }
}

// Whether the first `end` corrections are those in the bytes.
pub spec fn are_read(corrections: [Correction], bytes: [u8], end: Int) -> Bool {
  end <= corrections.size and every i in 0..end { corrections[i] == correction_in(bytes, i) }
}

// Each of these returns how many bits it read.
inline fn unpack_dense(bytes: [u8], order: u8, width: Width, edit corrections: [Correction]) -> Size
    fails Damaged {
  proved require bytes.size > 0,
    order == order_in(bytes),
    width == width_in(bytes),
    not is_sparse(bytes)
  claim if has_corrections(bytes, corrections.size) { succeeds }
  claim if succeeds {
    are_read(corrections, bytes, corrections.size)
      and result == dense_position(bytes, corrections.size)
  }

  var position: Size = 8, sums = Sums {}
  for i in 0..corrections.size {
    invariant position == dense_position(bytes, i) and sums.are_before(bytes, i)

    proof code_gives_the_correction(sums, bytes, i, corrections.size)
    proof reading_only_goes_forward(bytes, i + 1, corrections.size)
    corrections[i] = sums.add(read_rice(bytes, edit position, width), order)
  }

  position
}

inline fn unpack_sparse(
  bytes: [u8],
  order: u8,
  width: Width,
  edit corrections: [Correction],
) -> Size fails Damaged {
  spec count = old corrections.size

  proved require order == order_in(bytes),
    width == width_in(bytes),
    is_sparse(bytes),
    count <= max_duration
  claim if has_corrections(bytes, count) { succeeds }
  claim if succeeds {
    are_read(corrections, bytes, count)
      and result == gap_over(bytes, count).end
      and gap_over(bytes, count).next_hit == count
  }

  prove if has_corrections(bytes, count) { has_codes(bytes, count) } by {
    unfold has_corrections(bytes, count)
  }

  proof reading_only_goes_forward(bytes, 0, count)
  gap_width = Int((bytes.get(1) else fail :malformed) & 15)
  var position: Size = 12, sums = Sums {}, at: Size = 0
  proof sums_start_at_zero(bytes)
  loop {
    invariant gap_over(bytes, at) == gap_at(bytes, position, at) and sums.are_before(bytes, at)
    invariant are_read(corrections, bytes, at)

    proof reading_only_goes_forward(bytes, at, count)
    gap = read_rice(bytes, edit position, gap_width)
    if gap > corrections.size - at { fail :malformed }
    proof gap_has_no_codes(bytes, at, at + gap)
    for i in at..at + gap {
      invariant sums.are_before(bytes, i) and are_read(corrections, bytes, i)

      proof code_gives_the_correction(sums, bytes, i, count)
      corrections[i] = sums.add(0, order)
    }

    at += gap
    if at == corrections.size { return position }
    proof code_gives_the_correction(sums, bytes, at, count)
    proof reading_only_goes_forward(bytes, at + 1, count)
    corrections[at] = sums.add(read_rice(bytes, edit position, width) + 1, order)
    at += 1
  }
}

// The running sums that turn differences back into corrections.
type Sums { last: Correction = 0, before_last: Correction = 0 }

inline fn Sums.add(edit self, code: Size, order: u8) -> Correction fails Damaged {
  spec next_sum = (old self).next(code, order)

  claim succeeds == (next_sum.abs() <= max_correction)
  claim if succeeds {
    result == next_sum and @last == next_sum and @before_last == old @last
  }

  expected = if order == 0 { 0 } else if order == 1 { @last } else { 2 * @last - @before_last }
  sum = expected + from_zigzag(code)
  if sum < -max_correction or sum > max_correction { fail :malformed }
  @before_last = @last
  @last = i32(sum)
  @last
}

inline fn best_order(corrections: [Correction]) -> Order {
  require corrections.size <= max_duration
  claim result == order_for(corrections)

  var plain = 0, first = 0, second = 0
  for i in 2..corrections.size {
    invariant plain == roughness(corrections, 0, i)
    invariant first == roughness(corrections, 1, i)
    invariant second == roughness(corrections, 2, i)

    plain += corrections[i].abs()
    first += (corrections[i] - corrections[i - 1]).abs()
    second += (corrections[i] - 2 * corrections[i - 1] + corrections[i - 2]).abs()
  }

  lowest_order(plain, first, second)
}

// Chooses by each order's sum of absolute differences.
pub inline fn lowest_order(plain: Int, first: Int, second: Int) -> Order {
  if plain <= first and plain <= second { 0 } else if first <= second { 1 } else { 2 }
}

inline fn find_codes(corrections: [Correction], order: Order, edit codes: [Code]) {
  require codes.size == corrections.size
  claim codes == codes_of(corrections, order)

  if codes.size > 0 { codes[0] = code_of(corrections[0], 0, 0, order) }
  if codes.size > 1 { codes[1] = code_of(corrections[1], corrections[0], 0, order) }
  for i in 2..codes.size {
    codes[i] = code_of(corrections[i], corrections[i - 1], corrections[i - 2], order)
  }
}

inline fn code_of(value: Correction, last: Correction, before: Correction, order: Order) -> Code {
  difference = value - if order == 0 { 0 } else if order == 1 { last } else { 2 * last - before }
  u32(if difference < 0 { -2 * difference - 1 } else { 2 * difference })
}

// Returns how many zeros follow the last hit.
inline fn find_hits(codes: [Code], edit hits: List<Hit>) -> Gap {
  require codes.size <= max_duration
  claim are_hits(hits, codes, codes.size) and result == gap_before(codes, codes.size)

  hits.clear()
  var next: Size = 0
  for i, code in codes {
    invariant are_hits(hits, codes, i) and i - next == gap_before(codes, i)

    if code != 0 {
      hits.push(Hit { gap: i - next, code })
      next = i + 1
    }
  }

  codes.size - next
}

// This keeps the runs of zeros to a few bits a number on average, however large an outlier is.
pub inline fn rice_width(total: Size, count: Size, limit: Width) -> Width {
  require limit > 0
  proved require count > 0
  claim result == width_for(total, count, limit)

  proof mean_is_found_by_bit_widths(total, count, limit)

  // This is the mean's highest bit, with no division.
  most = (total.bit_width() - count.bit_width()).clamp(1, limit)
  most - Int(total >> most < count)
}

pub fn rice_size(number: Size, width: Width) -> Int { (number >> width) + 1 + width }

// The widest Rice code fits in 32 bits if it has no more zeros than this.
const max_zeros = 12

inline fn put_rice(edit writer: low_bits.Writer, number: Size, width: Width) {
  require number < 1 << max_code_width
  claim bits_in(writer) == bits_in(old writer) + rice(number, width)
  claim writer.out.starts_with(old writer.out)

  var rest = number
  while rest >> width > max_zeros {
    invariant bits_in(writer) + rice(rest, width) == bits_in(old writer) + rice(number, width)

    proof rice_starts_with_zeros(rest, width, max_zeros)
    put_field(edit writer, 0, max_zeros)
    rest -= max_zeros << width
  }

  zeros = rest >> width
  proof rice_is_a_field(rest, width)
  put_field(edit writer, (2 * (rest - (zeros << width)) + 1) << zeros, zeros + 1 + width)
}

inline fn put_field(edit writer: low_bits.Writer, number: Size, size: Size) {
  require size <= 32
  claim bits_in(writer) == bits_in(old writer) + field(number, size)
  claim writer.out.starts_with(old writer.out)

  writer.put(number, size)
  proof written_number_is_a_field(writer, (old writer).position(), size)
  proof field_drops_high_bits(number % (1 << size), size, number >> size)
  prove bits_in(writer)[..(old writer).position()] == bits_in(old writer)
}

inline fn read_rice(bytes: [u8], edit position: Size, width: Width) -> Size fails Damaged {
  spec start = old position

  claim if succeeds {
    result == rice_at(bytes, start, width) and position == rice_end(bytes, start, width)
  }

  claim if rice_end(bytes, start, width) <= 8 * bytes.size
      and rice_at(bytes, start, width) < 1 << max_code_width {
    succeeds
  }

  var zeros = 0, word = low_bits.peek_at(bytes, position)

  // A peek has 57 good bits, so a number that starts within 32 of them is all there.
  while u32.wrap(word) == 0 {
    invariant position == start + zeros
      and 0 <= zeros
      and low_bits.is_buffer_at(word, bytes, position, 64 - (position & 7))
    invariant every i in start..position { low_bits.bit_at(bytes, i) == 0 }

    proof peek_is_a_word(word, bytes, position)
    proof zeros_end_at_a_one(bytes, start, zeros + 32)
    zeros += 32
    if position + 32 >= 8 * bytes.size or zeros >= 1 << max_code_width { fail :malformed }
    position += 32
    word = low_bits.peek_at(bytes, position)
  }

  run = u32.wrap(word).trailing_zeros()
  proof peek_is_a_word(word, bytes, position)
  proof zeros_end_at_a_one(bytes, start, zeros + run)
  proof low_bits.field_is_number(word, bytes, position, run + 1, width)
  proof unfold rice_at(bytes, start, width)
  position += run + 1 + width
  ((zeros + run) << width) + Int((word >> (run + 1)) & ((u64(1) << width) - 1))
}
