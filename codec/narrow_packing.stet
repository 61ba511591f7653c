// Writes the same bytes as packing.stet, a row at a time, for corrections that fit in 16-bit lanes.

import masks
import cpu/simd512
import ../format/bits { has_bits, rice }
import ../format/body { corrections_for }
import ../format/corrections {
  bits_only_grow, codes_of, dense_bits, dense_size, dense_width, dense_zeros, difference,
  gap_before, gap_start, gaps_lie_between_hits, gaps_width, hit_places, hit_width, hits_in, layout,
  order_for, packed_bits, roughness, sparse_bits, total_is_bounded, total_of, value_at, width_for,
  zeros_are_skipped,
}
import ../format/varints { to_code }
import ./bit_writer { Bits, has_room }
import ./packing {
  Order, Width, lowest_order, max_code_width, max_gap_width, rice_size, rice_width,
}
import ./rows {
  Row, add_places, delayed, first_lanes, folded, load, pair_products, pairs_of, row, row_size,
  store,
}
import ./span { SpanSize }
import ./tolerance { Divider, narrow_limit }

part proofs/narrow_packing

type Codes = [u16; row_size]

// How many samples may be read after a span's last.
pub const overrun = 2 * row_size

pub type NarrowPacker {
  count: SpanSize = 1,
  order: Order = 0,
  total: u32 = 0,
  hit_count: u32 = 0,
  codes: List<u16>,

  // Where the codes that aren't 0 are.
  hits: List<u16>,
}

pub spec fn NarrowPacker.has_room_for(self, count: Int) -> Bool {
  count + row_size <= min(@codes.size, @hits.size)
}

// Whether the totals and the hits are those of the codes.
pub spec fn NarrowPacker.has_plan(self) -> Bool {
  @has_room_for(@count)
    and @total == total_of(@planned_codes(), @count)
    and @hit_count <= @count
    and @hits[..@hit_count] == hit_places(@planned_codes(), @count)
    and every i in @count..@count.round_up(row_size) { @codes[i] == 0 }
}

spec fn NarrowPacker.planned_codes(self) -> [u16] { @codes[..min(@count, @codes.size)] }

// The bits that `write` would add.
pub spec fn NarrowPacker.planned(self) -> [Int] { layout(@planned_codes(), @order) }

pub fn NarrowPacker.new(longest: SpanSize) -> NarrowPacker {
  claim result.has_room_for(longest)

  NarrowPacker {
    codes: List.filled(longest + row_size, 0),
    hits: List.filled(longest + row_size, 0),
  }
}

// Plans the corrections of the first `count` samples. Returns false if an error is too large.
pub inline fn NarrowPacker.plan(
  edit self,
  samples: [i16],
  predicted: [i16],
  count: SpanSize,
  divider: Divider,
) -> Bool {
  spec values = corrections_for(samples[..count], predicted[..count], divider.tolerance)

  require count + overrun <= samples.size
  require count + row_size <= predicted.size, count + row_size <= @codes.size
  proved require @has_room_for(count)
  claim if result { @has_plan() and @planned() == packed_bits(values) }
  claim @codes.size == old @codes.size, @hits.size == old @hits.size
  claim never panics

  simd512.enable()
  var all_errors = [u16(0); row_size], before = [i16(0); row_size], sums = [[i32(0); 16]; 3]
  var counted: Row = row(k => i16(Int(k >= 2)))
  spec var is_narrow = true
  spec var done = 0

  for at in 0..count by row_size {
    invariant done % row_size == 0 and done < count + row_size and done == at
    invariant every k in 0..row_size { counted[k] == Int(done + k >= 2) }
    invariant is_narrow or any k in 0..row_size { all_errors[k] >= narrow_limit }
    invariant if is_narrow {
      is_row_of(before, values, done - row_size) and @has_values(values, 0, min(done, count))
    }

    invariant if is_narrow {
      every order in 0..3 { add_up_to_roughness(sums[order], values, order, done) }
    }

    inside = first_lanes(count - at)
    errors =
      divider.biased_errors(load<i16, row_size>(samples, at), load<i16, row_size>(predicted, at))
    all_errors = with_errors(all_errors, errors, inside)
    spec is_narrow = is_narrow
      and every k in 0..min(row_size, count - at) { errors[k] < narrow_limit }
    corrections = divider.corrections(errors)
    prove if is_narrow { is_row_of(corrections, values, at) }
    unsigned: Codes = row(k => u16.wrap(corrections[k]))
    store(edit @codes, at, unsigned)
    weights: Row = row(k => counted[k] & inside[k])
    prove every k in 0..row_size { weights[k] == Int(2 <= at + k < count) }
    for order in 0..3 {
      invariant if is_narrow {
        every each in 0..3 {
          add_up_to_roughness(
            sums[each],
            values,
            each,
            if each < order { at + row_size } else { at },
          )
        }
      }

      proof if is_narrow {
        row_adds_its_roughness(sums[order], before, corrections, weights, values, order, at)
      }

      sums[order] = plus_sizes(sums[order], differences(before, corrections, order), weights)
    }

    (before, counted) = (corrections, [1; row_size])
    spec done += row_size
  }

  // Only the lanes of a span that's refused here can have wrapped.
  if masks.bitmask_x32(k => all_errors[k] >= narrow_limit) != 0 { return false }
  prove is_narrow
  prove every order in 0..3 {
    are_small(sums[order]) and total_of(sums[order], 16) == roughness(values, order, count)
  } by {
    sums_are_small(sums[order], values, order, done)
  }

  [plain, first, second] = totals(sums)
  @count = count
  @order = lowest_order(plain, first, second)
  prove @order == order_for(values)
  match @order {
    0 => @find_codes(0, proof_only(values))
    1 => @find_codes(1, proof_only(values))
    else => @find_codes(2, proof_only(values))
  }

  true
}

// Whether some of `@codes` are still these corrections.
spec fn NarrowPacker.has_values(self, values: [Int], from: Int, end: Int) -> Bool {
  0 <= from and end <= min(values.size, @codes.size) and every i in from..end {
    i16.wrap(@codes[i]) == values[i] and -8191 <= values[i] <= 8192
  }
}

inline fn with_errors(all: Codes, errors: Codes, inside: Row) -> Codes {
  claim every k in 0..row_size {
    result[k] >= all[k] and (inside[k] != -1 or result[k] >= errors[k])
  }

  row(k => all[k] | (errors[k] & u16.wrap(inside[k])))
}

inline fn plus_sizes(sums: [i32; 16], changes: Row, weights: Row) -> [i32; 16] {
  claim every k in 0..16 {
    if 0 <= sums[k] < 1 << 27 and 0 <= weights[2 * k] <= 1 and 0 <= weights[2 * k + 1] <= 1 {
      (early, late) =
        (counted_size(changes, weights, 2 * k), counted_size(changes, weights, 2 * k + 1))
      if max(early, late) < 32_768 { result[k] == sums[k] + early + late }
    }
  }

  sizes = pair_products(row(k => i16.wrap(changes[k].abs())), weights)
  row(k => sums[k] +% sizes[k])
}

spec fn counted_size(changes: Row, weights: Row, k: Int) -> Int {
  if 0 <= k < row_size and weights[k] == 1 { Int(changes[k]).abs() } else { 0 }
}

inline fn differences(before: Row, values: Row, order: Order) -> Row {
  claim every k in 0..row_size {
    last = if k < 1 { before[31] } else { values[k - 1] }
    before_last = if k < 2 { before[30 + k] } else { values[k - 2] }
    exact = Int(values[k])
      - if order == 0 { 0 } else if order == 1 { Int(last) } else { 2 * last - before_last }
    if -32_768 <= exact <= 32_767 { result[k] == exact }
  }

  if order == 0 { return values }
  last = delayed(before, values, 1)
  changes: Row = row(k => values[k] -% last[k])
  if order == 1 { return changes }
  before_last = delayed(before, values, 2)
  row(k => changes[k] -% (last[k] -% before_last[k]))
}

inline fn totals(sums: [[i32; 16]; 3]) -> [i32; 3] {
  proved require every order in 0..3 { are_small(sums[order]) }
  claim every order in 0..3 { result[order] == total_of(sums[order], 16) } by { cases order }

  proof {
    unfold total_of(sums[0], 16) 17
    unfold total_of(sums[1], 16) 17
    unfold total_of(sums[2], 16) 17
  }

  fours = folded(folded(sums[0], sums[1], 8, add), folded(sums[2], sums[2], 8, add), 4, add)
  twos: [i32; 16] = row(k => fours[k] +% fours[k ^ 2])
  ones: [i32; 16] = row(k => twos[k] +% twos[k ^ 1])
  [ones[0], ones[4], ones[8]]
}

inline fn add(a: i32, b: i32) -> i32 { a +% b }

// Replaces each correction with its code.
inline fn NarrowPacker.find_codes(edit self, order: Order, values: ProofOnly<List<Int>>) {
  spec wanted = codes_of(values, order)

  require @count + row_size <= @codes.size
  proved require @has_room_for(@count), values.size == @count, @has_values(values, 0, @count)
  claim @has_plan() and @planned_codes() == wanted
  claim @codes.size == old @codes.size, @hits.size == old @hits.size
  claim never panics

  var before = [i16(0); row_size], places: Codes = row(k => u16(k))
  var sums = [u32(0); 16], hit_count: Size = 0
  spec var done = 0
  for at in 0..@count by row_size {
    invariant every k in 0..16 { sums[k] <= 2 * 65_535 * (at / row_size) }
    invariant done % row_size == 0 and done < @count + row_size and done == at
    invariant every k in 0..row_size { places[k] == (done + k) % 65_536 }
    invariant is_row_of(before, values, done - row_size) and @has_values(values, done, @count)
    invariant every i in 0..done { @codes[i] == value_at(wanted, i) }
    invariant total_of(sums, 16) == total_of(wanted, done)

    unsigned: Codes = load(@codes, at)
    corrections: Row = row(k => i16.wrap(unsigned[k]))
    proof row_has_the_differences(before, corrections, values, order, at)
    codes = codes_for(differences(before, corrections, order), @count - at)
    prove every k in 0..row_size { codes[k] == value_at(wanted, at + k) }
    store(edit @codes, at, codes)
    hit_count = add_places(
      places,
      masks.bitmask_x32(k => codes[k] != 0),
      edit @hits,
      hit_count,
      proof_only(wanted),
      at,
    )
    proof row_adds_up(wanted, at, codes, 0, row_size)
    sums = plus_codes(sums, codes)
    (before, places) = (corrections, row(k => places[k] +% row_size))
    spec done += row_size
  }

  proof nothing_follows_the_end(wanted, done)
  prove @planned_codes() == wanted
  var total: u32 = 0
  for k in 0..16 {
    invariant total == total_of(sums, k) and total <= k * 4096 * 65_535

    total += sums[k]
  }

  @total = total
  @hit_count = u32(hit_count)
}

inline fn codes_for(changes: Row, count: Size) -> Codes {
  claim every k in 0..row_size {
    result[k] == if k < count { to_code(changes[k]) } else { 0 }
  }

  inside = first_lanes(count)
  row(k => u16.wrap(((changes[k] +% changes[k]) ^ (changes[k] >> 15)) & inside[k]))
}

inline fn plus_codes(sums: [u32; 16], codes: Codes) -> [u32; 16] {
  proved require every k in 0..16 { sums[k] < 1 << 30 }
  claim every k in 0..16 { result[k] == sums[k] + codes[2 * k] + codes[2 * k + 1] }
  claim total_of(result, 16) == total_of(sums, 16) + total_of(codes, row_size)

  pairs = pairs_of(codes)
  row(k => sums[k] + ((pairs[k] & 0xffff) + (pairs[k] >> 16)))
}

inline fn NarrowPacker.is_sparse(self) -> Bool { 3 * Int(@hit_count) < @count }

// The Rice widths of the codes and of the gaps.
inline fn NarrowPacker.sparse_widths(self) -> (Width, Width) {
  proved require @has_plan(), @hit_count > 0
  claim result.0 == hit_width(@planned_codes()) and result.1 == gaps_width(@planned_codes())
  claim result.0 <= 15, result.1 <= 15

  proof narrow_codes_have_narrow_widths(@planned_codes())

  hit_count = Int(@hit_count)
  (
    rice_width(@total - hit_count, hit_count, max_code_width),
    rice_width(@count - hit_count, hit_count + 1, max_gap_width),
  )
}

// A hit's gap, which starts at `next`, and its code less 1. Moves `next` to just after the hit.
inline fn NarrowPacker.pass_hit(self, hit: Size, edit next: Int) -> (u16, u16) {
  spec codes = @planned_codes()

  require hit < @hits.size
  proved require @has_plan(), hit < @hit_count, next == gap_start(hit_places(codes, @count), hit)
  claim next == gap_start(hit_places(codes, @count), hit + 1) and next <= @count
  claim @sparse_bits(next)
    == @sparse_bits(old next) + rice(result.0, gaps_width(codes)) + rice(result.1, hit_width(codes))
  claim @sparse_bits(next).size <= @sparse_bits(@count).size
  claim never panics

  place = Int(@hits[hit])
  proof gaps_lie_between_hits(codes, @count, hit)
  proof zeros_are_skipped(codes, hit_width(codes), gaps_width(codes), place)
  proof bits_only_grow(codes, hit_width(codes), gaps_width(codes), place + 1, @count)
  (u16(place - replace(edit next, place + 1)), @codes[place] - 1)
}

inline fn NarrowPacker.last_gap(self, next: Int) -> u16 {
  spec codes = @planned_codes()

  proved require @has_plan(),
    @hit_count > 0,
    next == gap_start(hit_places(codes, @count), @hit_count)
  claim result == gap_before(codes, @count) and @sparse_bits(next) == @sparse_bits(@count)
  claim never panics

  proof gaps_lie_between_hits(codes, @count, @hit_count - 1)
  proof zeros_are_skipped(codes, hit_width(codes), gaps_width(codes), @count)
  u16(@count - next)
}

spec fn NarrowPacker.sparse_bits(self, end: Int) -> [Int] {
  codes = @planned_codes()
  sparse_bits(codes, hit_width(codes), gaps_width(codes), end)
}

pub simd fn NarrowPacker.byte_count(self) -> Int {
  spec codes = @planned_codes()

  proved require @has_plan()
  claim result == (@planned().size + 7) / 8
  claim never panics

  if @hit_count == 0 { return 0 }
  var bits = 0, next = 0
  if @is_sparse() {
    (code_width, gap_width) = @sparse_widths()
    for hit in 0..Int(@hit_count) {
      invariant bits == @sparse_bits(next).size and bits <= hit << 18

      (gap, code) = @pass_hit(hit, edit next)
      bits += rice_size(gap, gap_width) + rice_size(code, code_width)
    }

    bits += 12 + rice_size(@last_gap(next), gap_width)
  } else {
    proof narrow_codes_have_narrow_widths(codes)
    width = rice_width(@total, @count, 15)
    proof dense_size(codes, width, @count)
    var zeros: u32 = 0
    for at, code in @codes[..@count.round_up(row_size)] {
      invariant zeros == dense_zeros(codes, width, min(at, @count)) and zeros <= 65_535 * at

      zeros += u32(code >> width)
    }

    bits = 8 + @count * (1 + width) + zeros
  }

  (bits + 7) / 8
}

// Writes what was planned at the start of `out`, which needs 8 bytes to spare. Returns its size.
pub inline fn NarrowPacker.write(self, edit out: [u8]) -> Size {
  proved require @has_plan(), has_room(out.size, @planned().size)
  claim result == (@planned().size + 7) / 8 and has_bits(out, 0, @planned())
  claim never panics

  if @hit_count == 0 { return 0 }
  bits = if @is_sparse() { @write_sparse(edit out) } else { @write_dense(edit out) }
  bits.byte_count(proof_only(out))
}

inline fn NarrowPacker.write_sparse(self, edit out: [u8]) -> Bits {
  proved require @has_plan(), has_room(out.size, @planned().size), @hit_count > 0, @is_sparse()
  claim result.are_in(out) and result.written == @planned()
  claim never panics

  proof unfold layout(@planned_codes(), @order)
  (code_width, gap_width) = @sparse_widths()
  var bits = Bits(edit out, u64(@order + 4 * code_width + 128 + 256 * gap_width), 12), next = 0
  spec header = bits.written
  for hit in 0..Int(@hit_count) {
    invariant bits.are_in(out) and bits.written == header + @sparse_bits(next)

    (gap, code) = @pass_hit(hit, edit next)
    bits.put_two(edit out, gap, gap_width, code, code_width)
  }

  bits.put_rice(edit out, @last_gap(next), gap_width)
  bits
}

inline fn NarrowPacker.write_dense(self, edit out: [u8]) -> Bits {
  spec codes = @planned_codes()

  proved require @has_plan(), has_room(out.size, @planned().size), not @is_sparse()
  claim result.are_in(out) and result.written == @planned()
  claim never panics

  proof unfold layout(codes, @order)
  proof narrow_codes_have_narrow_widths(codes)
  width = rice_width(@total, @count, 15)
  var bits = Bits(edit out, u64(@order + 4 * width), 8)
  spec header = bits.written
  for at in 0..@count by row_size {
    invariant bits.are_in(out)
      and bits.written == header + dense_bits(codes, width, min(at, @count))

    lanes: Codes = load(@codes, at)
    count = min(@count - at, row_size)
    proof row_adds_up(codes, at, lanes[..count], width, count)
    proof bits_only_grow(codes, width, 0, at + count, @count)
    if bits.put_row(edit out, lanes, count, width) { continue }
    for i in at..at + count {
      invariant bits.are_in(out) and bits.written == header + dense_bits(codes, width, i)

      proof bits_only_grow(codes, width, 0, i + 1, @count)
      bits.put_rice(edit out, @codes[i], width)
    }
  }

  bits
}
