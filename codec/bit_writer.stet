// Writes the Rice codes of 16-bit numbers, several to a word.

import masks
import cursor/low_bits { bit_at }
import ../format/bits {
  field, field_has_bit, fields_join, has_bits, rice, rice_is_a_field, rice_starts_with_zeros,
}
import ../format/corrections { dense_bits }
import ./packing { rice_size }
import ./rows { first_lanes, pairs_of, quads_of, row, row_size }

part proofs/bit_writer

type Codes = [u16; row_size]
type Width = Int where 0 <= it <= 15

// The most bits that can be added to a word that has up to 7.
const max_put = 56
const max_quarter = max_put / 4

// Two Rice codes of 16-bit numbers fit in that many, if neither has more zeros than this.
const max_zeros = 11

// How many bits have been written, and those of the last byte if it isn't full.
pub type Bits {
  count: Int where it >= 0 = 0,
  last: u64 = 0,
  pub readonly written: ProofOnly<List<Int>> = proof_only([]),
}

// Whether `out` starts with what's been written.
pub spec fn Bits.are_in(self, out: [u8]) -> Bool {
  opaque
  used = @count % 8
  @count == @written.size
    and (every i in 0..@count { bit_at(out, i) == @written[i] })
    and @last >> used == 0
    and every k in 0..used { Int(has_bit(@last, k)) == @written[@count - used + k] }
}

// Each write stores a whole word, so it needs 8 bytes to spare.
pub spec fn has_room(byte_count: Int, bit_count: Int) -> Bool { bit_count / 8 + 8 <= byte_count }

// Starts `out` with a header.
pub inline fn Bits.new(edit out: [u8], header: u64, size: Size) -> Bits {
  require size <= max_put, header < 1 << max_put
  proved require header >> size == 0, has_room(out.size, 0)
  claim result.are_in(out) and result.written == field(header, size)
  claim never panics

  var bits = Bits {}
  bits.put(edit out, header, size)
  bits
}

pub inline fn Bits.byte_count(self, out: ProofOnly<List<u8>>) -> Size {
  proved require @are_in(out), has_room(out.size, @written.size), out.size <= 1 << 56
  claim result == (@written.size + 7) / 8 and has_bits(out, 0, @written)
  claim never panics

  (@count + 7) / 8
}

inline fn Bits.put(edit self, edit out: [u8], value: u64, size: Size) {
  require size <= max_put, value < 1 << max_put
  proved require @are_in(out), value >> size == 0, has_room(out.size, @written.size)
  claim @are_in(out) and @written == old @written + field(value, size)
  claim never panics

  proof unfold @are_in(out)

  used = @count % 8
  word = @last | (value << used)
  out.store_le64(@count / 8, word)
  @last = word >> ((used + size) & 56)
  @count += size
  @written = proof_only(@written + field(value, size))
  spec start = old @count - used
  proof low_bits.stored_word_matches(word, out, start / 8)
  prove every k in 0..used + size { Int(has_bit(word, k)) == @written[start + k] } by {
    if k >= used { field_has_bit(value, size, k - used) }
  }

  proof last_byte_is_kept(old @last, used, value, size)
}

pub inline fn Bits.put_rice(edit self, edit out: [u8], number: u16, width: Width) {
  proved require @are_in(out), has_room(out.size, @written.size + rice(number, width).size)
  claim @are_in(out) and @written == old @written + rice(number, width)
  claim never panics

  var rest = number
  while Int(rest) >> width > max_zeros {
    invariant @are_in(out) and @written + rice(rest, width) == old @written + rice(number, width)

    proof rice_starts_with_zeros(rest, width, max_zeros)
    @put(edit out, 0, max_zeros)
    rest -= u16(max_zeros << width)
  }

  @put(edit out, rice_bits(rest, width), rice_size(rest, width))
}

pub inline fn Bits.put_two(
  edit self,
  edit out: [u8],
  gap: u16,
  gap_width: Width,
  code: u16,
  code_width: Width,
) {
  spec both = rice(gap, gap_width) + rice(code, code_width)

  proved require @are_in(out), has_room(out.size, @written.size + both.size)
  claim @are_in(out) and @written == old @written + both
  claim never panics

  (gap_size, code_size) = (rice_size(gap, gap_width), rice_size(code, code_width))
  if max(Int(gap) >> gap_width, Int(code) >> code_width) <= max_zeros {
    (early, late) = (rice_bits(gap, gap_width), rice_bits(code, code_width))
    proof pieces_join(early, rice(gap, gap_width), late, rice(code, code_width))
    @put(edit out, early | (late << gap_size), gap_size + code_size)
  } else {
    @put_rice(edit out, gap, gap_width)
    @put_rice(edit out, code, code_width)
  }
}

inline fn rice_bits(number: u16, width: Width) -> u64 {
  require Int(number) >> width <= max_zeros
  claim is_piece(result, rice_size(number, width), rice(number, width)), result < 1 << 27

  proof rice_is_a_piece(number, width)

  (2 * (u64(number) & ((u64(1) << width) - 1)) + 1) << (Int(number) >> width)
}

// Joins neighboring codes' bits in the vector, so that there are few pieces to write. Returns
// false, with nothing written, if four of them might not fit in one piece.
pub inline fn Bits.put_row(
  edit self,
  edit out: [u8],
  codes: Codes,
  count: Size,
  width: Width,
) -> Bool {
  spec all = dense_bits(codes[..count], width, count)

  require count <= row_size
  proved require @are_in(out), has_room(out.size, @written.size + all.size)
  claim @are_in(out) and @written == if result { old @written + all } else { old @written }
  claim never panics

  if width >= max_quarter { return false }
  zeros: Codes = row(k => codes[k] >> width)
  if masks.bitmask_x32(k => zeros[k] >= u16(max_quarter - width)) != 0 { return false }

  fours = in_fours(codes, zeros, count, width)
  spec inside = codes[..count]
  proof lanes_are_the_dense_layout(inside, width, row_size)
  if width <= 1 {
    sixteens = fours.joined(1).joined(2)
    proof pieces_make_sixteens(fours, inside, width)
    if max(sixteens.sizes[0], sixteens.sizes[4]) <= max_put {
      proof lanes_join(inside, width, 0, 16, 16)
      @put(edit out, sixteens.values[0], Int(sixteens.sizes[0]))
      @put(edit out, sixteens.values[4], Int(sixteens.sizes[4]))
      return true
    }
  }

  for k in 0..8 {
    invariant @are_in(out) and @written == old @written + lane_bits(inside, width, 0, 4 * k)

    proof lanes_join(inside, width, 0, 4 * k, 4)
    proof lanes_join(inside, width, 0, 4 * k, row_size - 4 * k)
    @put(edit out, fours.values[k], Int(fours.sizes[k]))
  }

  true
}

inline fn in_fours(codes: Codes, zeros: Codes, count: Size, width: Width) -> Pieces {
  spec all = codes[..count]

  require count <= row_size, width < max_quarter
  proved require every k in 0..row_size {
    zeros[k] == codes[k] >> width and zeros[k] + width < max_quarter
  }

  claim every k in 0..8 {
    result.has(k, lane_bits(all, width, 4 * k, 4)) and result.sizes[k] <= max_put
  }

  claim never panics

  (inside, low_mask) = (first_lanes(count), (u16(1) << width) - 1)
  ones: Codes =
    row(k => ((2 * (codes[k] & low_mask) + 1) & u16.wrap(inside[k])) <<% Int(zeros[k] & 15))
  one_sizes: Codes = row(k => ((zeros[k] & 15) + u16(width + 1)) & u16.wrap(inside[k]))
  prove every k in 0..row_size {
    is_piece(ones[k], one_sizes[k], lane_bits(all, width, k, 1)) and one_sizes[k] <= max_quarter
  } by {
    lane_is_a_piece(all, width, k, codes[k], inside[k], ones[k], one_sizes[k])
  }

  (pairs, pair_sizes) = (pairs_of(ones), pairs_of(one_sizes))
  twos: [u32; 16] = row(k => (pairs[k] & 0xffff) | ((pairs[k] >> 16) << Int(pair_sizes[k] & 15)))
  two_sizes: [u32; 16] = row(k => (pair_sizes[k] & 15) + (pair_sizes[k] >> 16))
  prove every k in 0..16 {
    is_piece(twos[k], two_sizes[k], lane_bits(all, width, 2 * k, 2))
      and two_sizes[k] <= 2 * max_quarter
  } by {
    neighbors_join(
      all,
      width,
      2 * k,
      1,
      ones[2 * k],
      one_sizes[2 * k],
      ones[2 * k + 1],
      one_sizes[2 * k + 1],
    )
    prove pair_sizes[k] & 15 == one_sizes[2 * k]
    prove u64(twos[k]) == u64(ones[2 * k]) | (u64(ones[2 * k + 1]) <<% (Int(one_sizes[2 * k]) % 64))
  }

  (quads, quad_sizes) = (quads_of(twos), quads_of(two_sizes))
  fours = Pieces {
    values: row(k => (quads[k] & 0xffff_ffff) | ((quads[k] >> 32) << Int(quad_sizes[k] & 31))),
    sizes: row(k => (quad_sizes[k] & 31) + (quad_sizes[k] >> 32)),
  }

  prove every k in 0..8 {
    fours.has(k, lane_bits(all, width, 4 * k, 4)) and fours.sizes[k] <= max_put
  } by {
    neighbors_join(
      all,
      width,
      4 * k,
      2,
      twos[2 * k],
      two_sizes[2 * k],
      twos[2 * k + 1],
      two_sizes[2 * k + 1],
    )
    prove quad_sizes[k] & 31 == two_sizes[2 * k]
    prove fours.values[k]
      == u64(twos[2 * k]) | (u64(twos[2 * k + 1]) <<% (Int(two_sizes[2 * k]) % 64))
  }

  fours
}

type Pieces { values: [u64; 8], sizes: [u64; 8] }

spec fn Pieces.has(self, k: Int, bits: [Int]) -> Bool {
  0 <= k < 8 and is_piece(@values[k], @sizes[k], bits)
}

// Follows each piece with the one that's `distance` from it. One of over 64 bits loses some.
inline fn Pieces.joined(self, distance: Int) -> Pieces {
  require distance == 1 or distance == 2

  next = Pieces { values: row(k => @values[k ^ distance]), sizes: row(k => @sizes[k ^ distance]) }
  Pieces {
    values: row(k => @values[k] | (next.values[k] <<% Int(@sizes[k] & 63))),
    sizes: row(k => @sizes[k] + next.sizes[k]),
  }
}
