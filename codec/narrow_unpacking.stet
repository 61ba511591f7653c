// Adds corrections to a prediction as it reads them. It gives up on any that are large or damaged,
// and leaves those to `unpack` in packing.stet.

import masks
import cursor/low_bits { bit_at }
import ../format/body { angle_after }
import ../format/corrections { gap_start, hit_places, total_of, value_at }
import ../format/unpacking {
  code_in, correction_in, dense_position, gap_at, gap_has_no_codes, gap_over, gap_width_in,
  has_codes, has_corrections, is_sparse, is_word_at, order_in, rice_at, rice_end, rice_is_in_word,
  width_in, zeros_end_at_a_one,
}
import ../format/varints { from_code }
import ./numbers { from_zigzag }
import ./rows {
  Row, add_places, delayed, fill_rows, first_lanes, load, make_room, row, row_size, store,
}
import ./span { SpanSize, exact_flag }
import ./tolerance { corrected, step_size }

part proofs/narrow_unpacking

// How many bytes may be read after a body's last.
pub const padding = 8

// How much longer than a span its scratch space has to be.
const spare = 2 * row_size + 1

// Four codes of this width usually fit in one read.
const max_width = 11

type Width = Int where 0 <= it <= max_width
type Codes = [u16; row_size]

// Whether the body is sound, and `out` has the first `count` predictions after its corrections.
pub spec fn are_corrected(
  out: [i16],
  predicted: [i16],
  body: [u8],
  tolerance: u16,
  count: Int,
) -> Bool {
  has_corrections(body, count) and count <= min(out.size, predicted.size) and every i in 0..count {
    out[i] == angle_after(predicted[i], correction_in(body, i), tolerance)
  }
}

// The corrections are the first `size` bytes. If this returns false, `out` is spoiled. `codes` is
// scratch space, which it enlarges as it needs.
pub inline fn try_corrections(
  bytes: [u8],
  size: Size,
  tolerance: u16,
  count: SpanSize,
  edit out: [i16],
  edit codes: List<u16>,
) -> Bool {
  require size + padding <= bytes.size, count + row_size <= out.size
  proved require size > 0
  claim if result { are_corrected(out, old out, bytes[..size], tolerance, count) }

  // `try_span` counts on this, or it would play an exact stretch at the session's tolerance.
  claim if bytes[0] == exact_flag { not result }

  order = bytes[0] & 3
  width = Width.of((bytes[0] >> 2) & 31) else return false
  if order > 2 { return false }
  is_sparse_layout = bytes[0] >= 128

  // This is much the commonest kind, with a few corrections of a step or two.
  if is_sparse_layout and order == 0 and width == 0 {
    return add_sparse(bytes, size, tolerance, count, edit out)
  }

  make_room(edit codes, count + spare, 0)
  if is_sparse_layout {
    if not read_sparse(bytes, size, width, count, edit codes) { return false }
  } else if width == 0 and size < 8192 {
    if not read_unary(bytes, size, count, edit codes) { return false }
  } else {
    if not read_dense(bytes, size, width, edit codes[..count]) { return false }
  }

  match order {
    0 => add_codes(codes, 0, tolerance, count, edit out, proof_only(bytes[..size]))
    1 => add_codes(codes, 1, tolerance, count, edit out, proof_only(bytes[..size]))
    else => add_codes(codes, 2, tolerance, count, edit out, proof_only(bytes[..size]))
  }
}

// A word has at least this many good bits.
const word_size = 57

// What's left of the bits that were loaded from `position`, once some have been used.
type Word { bits: u64, used: Int, position: ProofOnly<Int> }

spec fn Word.is_from(self, body: [u8]) -> Bool {
  is_word_at(@bits, body, @position + @used, word_size - @used)
}

inline fn word_at(bytes: [u8], size: Size, position: Int) -> Word {
  require 0 <= position < 8 * size, size + padding <= bytes.size
  claim result.used == 0
  claim result.position == position and result.is_from(bytes[..size])

  proof load_is_a_word(bytes, size, position)
  Word {
    bits: bytes.load_le64(position / 8) >> (position % 8),
    used: 0,
    position: proof_only(position),
  }
}

// Takes a number from the bottom of a word. It's meaningless if `used` passes `word_size`.
inline fn Word.take_rice(edit self, width: Width, body: ProofOnly<List<u8>>) -> Size {
  spec start = old @position + old @used

  require 0 <= @used <= 1000
  proved require @used > word_size or @is_from(body)
  claim old @used < @used <= old @used + 100, result < 1 << 18
  claim @used > word_size or @is_from(body)
  claim result < (@used - old @used - width) << width
  claim if @used <= word_size and @position + @used <= 8 * body.size {
    result == rice_at(body, start, width) and @position + @used == rice_end(body, start, width)
  }

  zeros = @bits.trailing_zeros()
  low = (@bits >> (zeros & 63) >> 1) & ((u64(1) << width) - 1)
  proof if @used + zeros + 1 + width <= word_size {
    shifts_add_up(@bits, zeros, width)
    if start + zeros + 1 + width <= 8 * body.size {
      rice_is_in_word(@bits, body, start, word_size - @used, width)
    }
  }

  @bits = @bits >> (width + 1) >> (zeros & 63)
  @used += zeros + width + 1
  (zeros << width) + Int(low)
}

// How far a sparse layout has been read: to the bit at `position`, and the sample at `at`.
type Cursor { position: Int where it >= 12 = 12, at: Size = 0 }

// A hit's code, a last gap that ends both the span and the bytes, or anything else.
type Found = hit(u16) | end | doubt

spec fn Cursor.is_at_a_gap(self, body: [u8]) -> Bool {
  gap_over(body, @at) == gap_at(body, @position, @at)
}

// Moves past a gap and the hit that follows it.
inline fn Cursor.next(
  edit self,
  bytes: [u8],
  size: Size,
  gap_width: Width,
  width: Width,
  count: SpanSize,
) -> Found {
  spec body = bytes[..size]

  require size + padding <= bytes.size, @at <= count
  proved require is_sparse(body),
    gap_width == gap_width_in(body) or size < 2,
    width == width_in(body)
  proved require @is_at_a_gap(body)
  claim if result is :hit(_) { old @at < @at <= count }
  claim match result {
    :hit(code) => @is_at_a_gap(body)
      and code_in(body, @at - 1) == code
      and every i in old @at..@at - 1 { code_in(body, i) == 0 }
    :end => (order_in(body) > 2 or has_codes(body, count))
      and every i in old @at..count { code_in(body, i) == 0 }
    :doubt => true
  }

  if @position >= 8 * size { return :doubt }
  var word = word_at(bytes, size, @position)
  hit = @at + word.take_rice(gap_width, proof_only(body))
  proof if hit == gap_over(body, @at).next_hit { gap_has_no_codes(body, @at, hit) }
  if hit >= count {
    is_end = hit == count and word.used <= word_size and (@position + word.used + 7) / 8 == size
    return if is_end { :end } else { :doubt }
  }

  code = word.take_rice(width, proof_only(body)) + 1
  @position += word.used
  if word.used > word_size or code > 65_535 or @position >= 8 * size { return :doubt }
  @at = hit + 1
  :hit(u16(code))
}

// Corrects each hit as it's read, which only works if the order is 0.
inline fn add_sparse(
  bytes: [u8],
  size: Size,
  tolerance: u16,
  count: SpanSize,
  edit out: [i16],
) -> Bool {
  spec body = bytes[..size]

  require size + padding <= bytes.size, count <= out.size
  proved require is_sparse(body), order_in(body) == 0, width_in(body) == 0
  claim if result { are_corrected(out, old out, body, tolerance, count) }

  gap_width = Width.of(bytes[1] & 15) else return false
  proof plain_corrections_are_their_codes(body, count)
  proof unfold has_corrections(body, count)
  var cursor = Cursor {}
  loop {
    invariant cursor.at <= count
    invariant cursor.is_at_a_gap(body)
    invariant every i in cursor.at..count { out[i] == (old out)[i] }
    invariant every i in 0..cursor.at {
      out[i] == angle_after((old out)[i], correction_in(body, i), tolerance)
        and correction_in(body, i).abs() <= 65_535
    }

    decreases count - cursor.at

    found = cursor.next(bytes, size, gap_width, 0, count)
    :hit(code) = found else return found is :end
    out[cursor.at - 1] = corrected(out[cursor.at - 1], i32(from_zigzag(code)), tolerance)
  }
}

inline fn read_sparse(
  bytes: [u8],
  size: Size,
  width: Width,
  count: SpanSize,
  edit codes: [u16],
) -> Bool {
  spec body = bytes[..size]

  require size + padding <= bytes.size, count + row_size <= codes.size
  proved require is_sparse(body), order_in(body) <= 2, width_in(body) == width
  claim if result { has_codes(body, count) and are_read(codes, body, count) }

  gap_width = Width.of(bytes[1] & 15) else return false
  fill_rows(edit codes, count, 0)
  var cursor = Cursor {}
  loop {
    invariant cursor.at <= count
    invariant cursor.is_at_a_gap(body) and are_read(codes, body, cursor.at)
    invariant every i in cursor.at..count { codes[i] == 0 }
    decreases count - cursor.at

    found = cursor.next(bytes, size, gap_width, width, count)
    :hit(code) = found else return found is :end
    codes[cursor.at - 1] = code
  }
}

// With a width of 0, each code is the distance between two ones.
inline fn read_unary(bytes: [u8], size: Size, count: SpanSize, edit codes: [u16]) -> Bool {
  spec body = bytes[..size]

  require size + padding <= bytes.size, size < 8192, count + spare <= codes.size
  proved require not is_sparse(body), order_in(body) <= 2, width_in(body) == 0
  claim if result { has_codes(body, count) and are_read(codes, body, count) }

  var places: Codes = row(k => u16(k)), found: Size = 0
  spec var done = 0
  for at in 1..size by 4 {
    invariant done == 8 * (at - 1) and done % row_size == 0
    invariant every k in 0..row_size { places[k] == (done + k) % 65_536 }

    if found > count { return false }
    ones = bytes.load_le32(at) & (u32.max_value() >> (8 * max(at + 4 - size, 0)))
    prove every k in 0..row_size {
      has_bit(ones, k) == (value_at(unary_bits(body), done + k) != 0)
    } by {
      load_has_the_unary_bits(bytes, size, at, k)
    }

    found = add_places(places, ones, edit codes, found, proof_only(unary_bits(body)), 8 * (at - 1))
    places = row(k => places[k] +% row_size)
    spec done += row_size
  }

  if found != count or Int(codes[count - 1]) / 8 + 2 != size { return false }
  proof unary_codes_end_at_the_ones(body, done)
  take_distances(edit codes, count)
  true
}

inline fn take_distances(edit places: [u16], count: SpanSize) {
  require count + row_size <= places.size
  claim every i in 0..count {
    places[i] == ((old places)[i] - gap_start(old places, i)).floor_mod(65_536)
  }

  // The first counts from a place of -1.
  var before = [u16.max_value(); row_size]
  for at in 0..count by row_size {
    invariant before[row_size - 1] == if at == 0 { 65_535 } else { value_at(old places, at - 1) }
    invariant every i in 0..places.size {
      places[i]
        == if i < at {
          ((old places)[i] - gap_start(old places, i)).floor_mod(65_536)
        } else {
          (old places)[i]
        }
    }

    ends: Codes = load(places, at)
    starts = delayed(before, ends, 1)
    distances: Codes = row(k => ends[k] -% starts[k] -% 1)
    store(edit places, at, distances)
    before = ends
  }
}

inline fn read_dense(bytes: [u8], size: Size, width: Width, edit codes: [u16]) -> Bool {
  spec body = bytes[..size]

  require size + padding <= bytes.size
  proved require not is_sparse(body), order_in(body) <= 2, width_in(body) == width
  claim if result {
    has_codes(body, codes.size) and are_read(codes, body, codes.size)
  }

  var position = 8, at: Size = 0
  while at < codes.size {
    invariant position > 8 * size
      or (position == dense_position(body, at) and are_read(codes, body, at))

    if position >= 8 * size { return false }
    if at + 4 <= codes.size {
      var word = word_at(bytes, size, position)

      // If all four are in the word, none has enough zeros to wrap.
      spec var has_wrapped = false
      for k in 0..4 {
        invariant word.used >= k * (width + 1) + if has_wrapped { 65_536 >> width } else { 0 }
        invariant if word.used <= word_size
            and position + word.used <= 8 * size
            and not has_wrapped {
          position + word.used == dense_position(body, at + k) and are_read(codes, body, at + k)
        }

        code = word.take_rice(width, proof_only(body))
        spec has_wrapped = has_wrapped or code > 65_535
        codes[at + k] = u16.wrap(code)
      }

      if word.used <= word_size {
        position += word.used
        at += 4
        continue
      }
    }

    var word = word_at(bytes, size, position)
    codes[at] = u16.of(word.take_rice(width, proof_only(body))) else return false
    if word.used > word_size { return false }
    position += word.used
    at += 1
  }

  (position + 7) / 8 == size
}

// While differences and corrections are no larger than this, the next sum can't wrap.
const max_narrow = 8191

inline fn add_codes(
  codes: [u16],
  order: Int,
  tolerance: u16,
  count: SpanSize,
  edit out: [i16],
  body: ProofOnly<List<u8>>,
) -> Bool {
  require count + row_size <= out.size, count + row_size <= codes.size
  proved require body.size > 0,
    order == order_in(body),
    has_codes(body, count),
    are_read(codes, body, count)
  claim if result { are_corrected(out, old out, body, tolerance, count) }

  step = step_size(tolerance)
  var sums = [[i16(0); row_size]; 2], largest = [u16(0); row_size]

  for at in 0..count by row_size {
    invariant at % row_size == 0

    invariant every i in at..out.size { out[i] == (old out)[i] }
    invariant every i in 0..min(at, count) {
      out[i] == narrow_angle((old out)[i], wrapped(codes, order, i), tolerance)
    }

    invariant every i in 0..min(at, count) { is_small(codes, order, i, largest[i % row_size]) }

    values = sum_row(codes, order, at, count, edit sums, edit largest)
    store(edit out, at, plus_steps(load(out, at), values, tolerance))
  }

  // Nothing has wrapped unless this is false.
  limit = u16(min(i16.max_value() / step, max_narrow))
  if masks.bitmask_x32(k => largest[k] > limit) != 0 { return false }
  proof small_sums_have_not_wrapped(codes, body, count)
  prove every i in 0..count {
    out[i] == angle_after((old out)[i], correction_in(body, i), tolerance)
  } by {
    small_steps_have_not_wrapped((old out)[i], wrapped(codes, order, i), tolerance)
  }

  true
}

// Turns a row of codes into corrections, and notes how large both they and their differences are.
inline fn sum_row(
  codes: [u16],
  order: Int,
  at: Size,
  count: SpanSize,
  edit sums: [Row; 2],
  edit largest: Codes,
) -> Row {
  require at < count, count + row_size <= codes.size
  proved require 0 <= order <= 2,
    every level in 0..order {
      sums[level][row_size - 1] == wrapped(codes, level + 1, at - 1)
    }

  claim is_wrapped_row(result, codes, order, at, count)
  claim every level in 0..order { is_wrapped_row(sums[level], codes, level + 1, at, count) }
  claim every k in 0..row_size {
    largest[k] >= (old largest)[k]
      and (at + k >= count or is_small(codes, order, at + k, largest[k]))
  }

  inside = first_lanes(count - at)
  var values = masked(signed(load(codes, at)), inside)

  largest = at_least(largest, values)
  if order == 0 { return values }
  proof sums_are_the_next_level(sums[0], values, codes, 0, at, count)
  sums[0] = running_sums(sums[0], values)
  values = masked(sums[0], inside)
  if order == 2 {
    sums[1] = running_sums(sums[1], values)
    values = masked(sums[1], inside)
  }

  largest = at_least(largest, values)
  values
}

inline fn signed(codes: Codes) -> Row {
  claim every k in 0..row_size { result[k] == from_code(codes[k]) }

  row(k => i16(codes[k] >> 1) ^ -i16(codes[k] & 1))
}

inline fn masked(values: Row, inside: Row) -> Row {
  claim every k in 0..row_size { inside[k] != -1 or result[k] == values[k] }

  row(k => values[k] & inside[k])
}

inline fn at_least(largest: Codes, values: Row) -> Codes {
  claim every k in 0..row_size { result[k] == max(Int(largest[k]), Int(values[k]).abs()) }

  row(k => max(largest[k], values[k].abs()))
}

inline fn plus_steps(predicted: Row, values: Row, tolerance: u16) -> Row {
  claim every k in 0..row_size {
    result[k] == narrow_angle(predicted[k], values[k], tolerance)
  }

  steps = [i16.wrap(step_size(tolerance)); row_size]
  changes: Row = row(k => values[k] *% steps[k])
  row(k => predicted[k].saturating_add(changes[k]))
}

// Adds up a row from left to right, going on from the last sum of the row before.
inline fn running_sums(before: Row, values: Row) -> Row {
  claim every k in 0..row_size {
    result[k] == values[k] +% if k == 0 { before[row_size - 1] } else { result[k - 1] }
  }

  first: ProofOnly<Row> = proof_only(values)
  fours = plus_delayed(plus_delayed(values, 1, first), 2, first)
  sums = plus_delayed(plus_delayed(plus_delayed(fours, 4, first), 8, first), 16, first)
  row(k => sums[k] +% before[row_size - 1])
}

inline fn plus_delayed(sums: Row, distance: Size, values: ProofOnly<Row>) -> Row {
  require distance <= row_size
  proved require are_sums_of_last(sums, distance, values)
  claim are_sums_of_last(result, 2 * distance, values)

  earlier = delayed([i16(0); row_size], sums, distance)
  row(k => sums[k] +% earlier[k])
}

// Whether each lane has the sum of the last `count` values up to it, in 16 bits.
spec fn are_sums_of_last(sums: Row, count: Int, values: Row) -> Bool {
  every k in 0..row_size {
    (total_of(values, k + 1) - total_of(values, k + 1 - count) - sums[k]).floor_mod(65_536) == 0
  }
}
