// Writes the same bytes as packing.stet, a row at a time, for corrections that fit in 16-bit lanes.

import masks
import cpu/filters
import cpu/simd512
import ./packing {
  Order, Width, lowest_order, max_code_width, max_gap_width, rice_size, rice_width,
}
import ./rows {
  Row, delayed, first_lanes, folded, load, pair_products, pairs_of, quads_of, row, row_size, store,
}
import ./span { SpanSize }
import ./tolerance { Divider, narrow_limit }

type Codes = [u16; row_size]

// How many samples may be read after a span's last.
pub const overrun = 2 * row_size

pub type NarrowPacker {
  count: SpanSize = 1,
  order: Order = 0,
  total: u32 = 0,
  hit_count: u32 = 0,
  codes: List<u16>,

  // Where the codes that aren't 0 are.
  hits: List<u16>,
}

pub fn NarrowPacker.new(longest: SpanSize) -> NarrowPacker {
  NarrowPacker {
    codes: List.filled(longest + row_size, 0),
    hits: List.filled(longest + row_size, 0),
  }
}

// Plans the corrections of the first `count` samples. Returns false if an error is too large.
pub inline fn NarrowPacker.plan(
  edit self,
  samples: [i16],
  predicted: [i16],
  count: SpanSize,
  divider: Divider,
) -> Bool {
  require count + overrun <= samples.size
  require count + row_size <= predicted.size, count + row_size <= @codes.size

  simd512.enable()
  var all_errors = [u16(0); row_size], before = [i16(0); row_size], sums = [[i32(0); 16]; 3]
  var counted: Row = row(k => i16(Int(k >= 2)))
  for at in 0..count by row_size {
    inside = first_lanes(count - at)
    errors =
      divider.biased_errors(load<i16, row_size>(samples, at), load<i16, row_size>(predicted, at))
    all_errors = row(k => all_errors[k] | (errors[k] & u16.wrap(inside[k])))
    corrections = divider.corrections(errors)
    unsigned: Codes = row(k => u16.wrap(corrections[k]))
    store(edit @codes, at, unsigned)
    weights: Row = row(k => counted[k] & inside[k])
    for order in 0..3 {
      changes = differences(before, corrections, order)
      sizes = pair_products(row(k => i16.wrap(changes[k].abs())), weights)
      sums[order] = row(k => sums[order][k] +% sizes[k])
    }

    (before, counted) = (corrections, [1; row_size])
  }

  // Only the lanes of a span that's refused here can have wrapped.
  if masks.bitmask_x32(k => all_errors[k] >= narrow_limit) != 0 { return false }
  [plain, first, second] = totals(sums)
  @count = count
  @order = lowest_order(plain, first, second)
  match @order {
    0 => @find_codes(0)
    1 => @find_codes(1)
    else => @find_codes(2)
  }

  true
}

inline fn differences(before: Row, values: Row, order: Order) -> Row {
  if order == 0 { return values }
  last = delayed(before, values, 1)
  changes: Row = row(k => values[k] -% last[k])
  if order == 1 { return changes }
  before_last = delayed(before, values, 2)
  row(k => changes[k] -% (last[k] -% before_last[k]))
}

inline fn totals(sums: [[i32; 16]; 3]) -> [i32; 3] {
  fours = folded(folded(sums[0], sums[1], 8, add), folded(sums[2], sums[2], 8, add), 4, add)
  twos: [i32; 16] = row(k => fours[k] +% fours[k ^ 2])
  ones: [i32; 16] = row(k => twos[k] +% twos[k ^ 1])
  [ones[0], ones[4], ones[8]]
}

inline fn add(a: i32, b: i32) -> i32 { a +% b }

// Replaces each correction with its code.
inline fn NarrowPacker.find_codes(edit self, order: Order) {
  require @count + row_size <= @codes.size

  var before = [i16(0); row_size], places: Codes = row(k => u16(k))
  var sums = [u32(0); 16], hit_count = 0
  for at in 0..@count by row_size {
    invariant every k in 0..16 { sums[k] <= 2 * 65_535 * (at / row_size) }

    unsigned: Codes = load(@codes, at)
    corrections: Row = row(k => i16.wrap(unsigned[k]))
    (changes, inside) = (differences(before, corrections, order), first_lanes(@count - at))
    codes: Codes = row(k => u16.wrap(((changes[k] +% changes[k]) ^ (changes[k] >> 15)) & inside[k]))
    store(edit @codes, at, codes)
    hit_count = filters.append_selected_u16(
      places,
      masks.bitmask_x32(k => codes[k] != 0),
      edit @hits,
      hit_count,
    )
    pairs = pairs_of(codes)
    sums = row(k => sums[k] + ((pairs[k] & 0xffff) + (pairs[k] >> 16)))
    (before, places) = (corrections, row(k => places[k] +% row_size))
  }

  var total: u32 = 0
  for k in 0..16 { total += sums[k] }
  @total = total
  @hit_count = u32(hit_count)
}

inline fn NarrowPacker.is_sparse(self) -> Bool { 3 * Int(@hit_count) < @count }

// The Rice widths of the codes and of the gaps.
inline fn NarrowPacker.sparse_widths(self) -> (Width, Width) {
  hit_count = Int(@hit_count)
  (
    rice_width(@total - hit_count, hit_count, max_code_width),
    rice_width(@count - hit_count, hit_count + 1, max_gap_width),
  )
}

// Visits each gap and the code after it, less 1. Returns the last gap.
inline fn NarrowPacker.each_hit(self, visit: fn(u16, u16)) -> u16 {
  var next = 0
  for place in @hits[..Int(@hit_count)] {
    visit(u16(place - next), @codes[Int(place)] - 1)
    next = Int(place) + 1
  }

  u16(@count - next)
}

pub simd fn NarrowPacker.byte_count(self) -> Int {
  if @hit_count == 0 { return 0 }
  var bits = 0
  if @is_sparse() {
    (code_width, gap_width) = @sparse_widths()
    last_gap = @each_hit((gap, code) => {
      bits += rice_size(gap, gap_width) + rice_size(code, code_width)
    })

    bits += 12 + rice_size(last_gap, gap_width)
  } else {
    width = rice_width(@total, @count, 15)
    var zeros: u32 = 0
    for code in @codes[..@count.round_up(row_size)] { zeros += u32(code >> width) }
    bits = 8 + @count * (1 + width) + zeros
  }

  (bits + 7) / 8
}

// Writes what was planned at the start of `out`, which needs 8 bytes to spare. Returns its size.
pub inline fn NarrowPacker.write(self, edit out: [u8]) -> Size {
  if @hit_count == 0 { return 0 }
  var bits = Bits {}
  if @is_sparse() {
    (code_width, gap_width) = @sparse_widths()
    bits.put(edit out, u64(@order + 4 * code_width + 128 + 256 * gap_width), 12)
    last_gap = @each_hit((gap, code) => {
      (gap_size, code_size) = (rice_size(gap, gap_width), rice_size(code, code_width))
      if max(Int(gap) >> gap_width, Int(code) >> code_width) <= max_zeros {
        both = rice_bits(gap, gap_width) | (rice_bits(code, code_width) << gap_size)
        bits.put(edit out, both, gap_size + code_size)
      } else {
        bits.put_rice(edit out, gap, gap_width)
        bits.put_rice(edit out, code, code_width)
      }
    })

    bits.put_rice(edit out, last_gap, gap_width)
  } else {
    width = rice_width(@total, @count, 15)
    bits.put(edit out, u64(@order + 4 * width), 8)
    for at in 0..@count by row_size {
      if not bits.put_row(edit out, load(@codes, at), first_lanes(@count - at), width) {
        for code in @codes[at..min(at + row_size, @count)] { bits.put_rice(edit out, code, width) }
      }
    }
  }

  (bits.count + 7) / 8
}

// The most bits that can be added to a word that has up to 7.
const max_put = 56

// Two Rice codes of 16-bit numbers fit in that many, if neither has more zeros than this.
const max_zeros = 11

// How many bits have been written, and those of the last byte if it isn't full.
type Bits { count: Int where it >= 0 = 0, last: u64 = 0 }

inline fn Bits.put(edit self, edit out: [u8], value: u64, size: Size) {
  require size <= max_put, value < 1 << max_put

  used = @count % 8
  word = @last | (value << used)
  out.store_le64(@count / 8, word)
  @last = word >> ((used + size) & 56)
  @count += size
}

inline fn Bits.put_rice(edit self, edit out: [u8], number: u16, width: Width) {
  var rest = number
  while Int(rest) >> width > max_zeros {
    @put(edit out, 0, max_zeros)
    rest -= u16(max_zeros << width)
  }

  @put(edit out, rice_bits(rest, width), rice_size(rest, width))
}

inline fn rice_bits(number: u16, width: Width) -> u64 {
  require Int(number) >> width <= max_zeros

  (2 * (u64(number) & ((u64(1) << width) - 1)) + 1) << (Int(number) >> width)
}

// Joins neighboring codes' bits in the vector, so that there are few pieces to write. Returns
// false, with nothing written, if four of them might not fit in one piece.
inline fn Bits.put_row(edit self, edit out: [u8], codes: Codes, inside: Row, width: Width) -> Bool {
  if width >= max_put / 4 { return false }
  zeros: Codes = row(k => codes[k] >> width)
  if masks.bitmask_x32(k => zeros[k] >= u16(max_put / 4 - width)) != 0 { return false }

  low_bits = (u16(1) << width) - 1
  ones = pairs_of(
    row(k => ((2 * (codes[k] & low_bits) + 1) & u16.wrap(inside[k])) <<% Int(zeros[k] & 15))
  )
  one_sizes = pairs_of(row(k => ((zeros[k] & 15) + u16(width + 1)) & u16.wrap(inside[k])))
  twos = quads_of(row(k => (ones[k] & 0xffff) | ((ones[k] >> 16) << Int(one_sizes[k] & 15))))
  two_sizes = quads_of(row(k => (one_sizes[k] & 15) + (one_sizes[k] >> 16)))
  fours = Pieces {
    values: row(k => (twos[k] & 0xffff_ffff) | ((twos[k] >> 32) << Int(two_sizes[k] & 31))),
    sizes: row(k => (two_sizes[k] & 31) + (two_sizes[k] >> 32)),
  }

  if width <= 1 {
    sixteens = fours.joined(1).joined(2)
    if max(sixteens.sizes[0], sixteens.sizes[4]) <= max_put {
      @put(edit out, sixteens.values[0], Int(sixteens.sizes[0]))
      @put(edit out, sixteens.values[4], Int(sixteens.sizes[4]))
      return true
    }
  }

  for k in 0..8 { @put(edit out, fours.values[k], Int(fours.sizes[k])) }
  true
}

type Pieces { values: [u64; 8], sizes: [u64; 8] }

// Follows each piece with the one that's `distance` from it. One of over 64 bits loses some.
inline fn Pieces.joined(self, distance: Int) -> Pieces {
  require distance == 1 or distance == 2

  next = Pieces { values: row(k => @values[k ^ distance]), sizes: row(k => @sizes[k ^ distance]) }
  Pieces {
    values: row(k => @values[k] | (next.values[k] <<% Int(@sizes[k] & 63))),
    sizes: row(k => @sizes[k] + next.sizes[k]),
  }
}
