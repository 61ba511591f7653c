// Packs a span's corrections into bits, as "Corrections" in FORMAT.md describes.

import cursor/low_bits
import ./damage { Damaged }
import ./numbers { from_zigzag }
import ./tolerance { Correction, max_correction }

pub const max_code_width = 19
pub const max_gap_width = 15

pub type Order = Int where 0 <= it <= 2
pub type Width = Int where 0 <= it <= max_code_width
type Code = u32 where it < 1 << max_code_width
type Layout = empty | dense | sparse

// A code that isn't 0, and how many zeros come before it.
type Hit { gap: Size, code: Code }

// Knows what some corrections will take before any are written, so that a coding can be priced and
// then dropped. Reuse one, since it keeps its memory.
pub type Packer {
  pub readonly byte_count: Size = 0,
  layout: Layout = :empty,
  order: Order = 0,
  code_width: Width = 0,
  gap_width: Width = 0,
  codes: List<Code> = [],
  hits: List<Hit> = [],
  last_gap: Size = 0,
}

pub fn Packer.new() -> Packer { Packer {} }

pub simd fn Packer.plan(edit self, corrections: [Correction]) {
  count = corrections.size
  @order = best_order(corrections)
  @codes.truncate(count)
  @codes.grow_to(count, 0)
  match @order {
    0 => find_codes(corrections, 0, edit @codes)
    1 => find_codes(corrections, 1, edit @codes)
    else => find_codes(corrections, 2, edit @codes)
  }

  var total = 0, hit_count = 0
  for code in @codes {
    total += code
    hit_count += Int(code != 0)
  }

  var bits = 0
  if hit_count == 0 {
    @layout = :empty
  } else if 3 * hit_count < count {
    @layout = :sparse
    @code_width = rice_width(total - hit_count, hit_count, max_code_width)
    @gap_width = rice_width(count - hit_count, hit_count + 1, max_gap_width)
    @last_gap = find_hits(@codes, edit @hits)
    bits = 12 + rice_size(@last_gap, @gap_width)
    for hit in @hits {
      bits += rice_size(hit.gap, @gap_width) + rice_size(hit.code - 1, @code_width)
    }
  } else {
    @layout = :dense
    @code_width = rice_width(total, count, max_code_width)
    bits = 8 + count * (1 + @code_width)
    for code in @codes { bits += code >> @code_width }
  }

  @byte_count = (bits + 7) / 8
}

// Appends the corrections that were last planned, in `byte_count` bytes.
pub fn Packer.write(self, edit out: List<u8>) {
  if @layout is :empty { return }
  var writer = low_bits.Writer.append_to(out.take())
  writer.put(@order, 2)
  writer.put(@code_width, 5)
  writer.put(Int(@layout is :sparse), 1)
  if @layout is :sparse {
    writer.put(@gap_width, 4)
    for hit in @hits {
      put_rice(edit writer, hit.gap, @gap_width)
      put_rice(edit writer, hit.code - 1, @code_width)
    }

    put_rice(edit writer, @last_gap, @gap_width)
  } else {
    for code in @codes { put_rice(edit writer, code, @code_width) }
  }

  out = writer.finish()
}

// Fills `corrections` from bytes that hold exactly that many.
pub fn unpack(bytes: [u8], edit corrections: [Correction]) fails Damaged {
  corrections.fill(0)
  header = bytes.first() else return
  order = header & 3
  code_width = Width.of((header >> 2) & 31) else fail :malformed
  if order > 2 { fail :malformed }

  var position: Size = 8, sums = Sums {}
  if header < 128 {
    for edit correction in corrections {
      correction = sums.add(read_rice(bytes, edit position, code_width), order)
    }
  } else {
    gap_width = Int((bytes.get(1) else fail :malformed) & 15)
    position = 12
    var at: Size = 0
    loop {
      gap = read_rice(bytes, edit position, gap_width)
      if gap > corrections.size - at { fail :malformed }
      if order > 0 {
        for i in at..at + gap { corrections[i] = sums.add(0, order) }
      }

      at += gap
      if at == corrections.size { break }
      corrections[at] = sums.add(read_rice(bytes, edit position, code_width) + 1, order)
      at += 1
    }
  }

  if (position + 7) / 8 != bytes.size { fail :malformed }
}

// The running sums that turn differences back into corrections.
type Sums { last: Correction = 0, before_last: Correction = 0 }

inline fn Sums.add(edit self, code: Size, order: u8) -> Correction fails Damaged {
  expected = if order == 0 { 0 } else if order == 1 { @last } else { 2 * @last - @before_last }
  sum = expected + from_zigzag(code)
  if sum < -max_correction or sum > max_correction { fail :malformed }
  @before_last = @last
  @last = i32(sum)
  @last
}

inline fn best_order(corrections: [Correction]) -> Order {
  var plain = 0, first = 0, second = 0
  for i in 2..corrections.size {
    plain += corrections[i].abs()
    first += (corrections[i] - corrections[i - 1]).abs()
    second += (corrections[i] - 2 * corrections[i - 1] + corrections[i - 2]).abs()
  }

  lowest_order(plain, first, second)
}

// Chooses by each order's sum of absolute differences.
pub inline fn lowest_order(plain: Int, first: Int, second: Int) -> Order {
  if plain <= first and plain <= second { 0 } else if first <= second { 1 } else { 2 }
}

inline fn find_codes(corrections: [Correction], order: Order, edit codes: [Code]) {
  require codes.size == corrections.size

  if codes.size > 0 { codes[0] = code_of(corrections[0], 0, 0, order) }
  if codes.size > 1 { codes[1] = code_of(corrections[1], corrections[0], 0, order) }
  for i in 2..codes.size {
    codes[i] = code_of(corrections[i], corrections[i - 1], corrections[i - 2], order)
  }
}

inline fn code_of(value: Correction, last: Correction, before: Correction, order: Order) -> Code {
  difference = value - if order == 0 { 0 } else if order == 1 { last } else { 2 * last - before }
  u32(if difference < 0 { -2 * difference - 1 } else { 2 * difference })
}

// Returns how many zeros follow the last hit.
inline fn find_hits(codes: [Code], edit hits: List<Hit>) -> Size {
  hits.clear()
  var next: Size = 0
  for i, code in codes {
    if code != 0 {
      hits.push(Hit { gap: i - next, code })
      next = i + 1
    }
  }

  codes.size - next
}

// This keeps the runs of zeros to a few bits a number on average, however large an outlier is.
pub inline fn rice_width(total: Size, count: Size, limit: Width) -> Width {
  require limit > 0

  // This is the mean's highest bit, with no division.
  most = (total.bit_width() - count.bit_width()).clamp(1, limit)
  most - Int(total >> most < count)
}

pub fn rice_size(number: Size, width: Width) -> Int { (number >> width) + 1 + width }

inline fn put_rice(edit writer: low_bits.Writer, number: Size, width: Width) {
  zeros = number >> width
  if zeros + 1 + width <= 32 {
    writer.put((2 * (number - (zeros << width)) + 1) << zeros, zeros + 1 + width)
  } else {
    writer.unary(u32(zeros))
    writer.put(number, width)
  }
}

inline fn read_rice(bytes: [u8], edit position: Size, width: Width) -> Size fails Damaged {
  var zeros = 0, word = low_bits.peek_at(bytes, position)

  // A peek has 57 good bits, so a number that starts within 32 of them is all there.
  while u32.wrap(word) == 0 {
    position += 32
    zeros += 32
    if position >= 8 * bytes.size or zeros >= 1 << max_code_width { fail :malformed }
    word = low_bits.peek_at(bytes, position)
  }

  run = u32.wrap(word).trailing_zeros()
  position += run + 1 + width
  ((zeros + run) << width) + Int((word >> (run + 1)) & ((u64(1) << width) - 1))
}
