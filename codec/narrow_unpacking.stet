// Adds corrections to a prediction as it reads them. It gives up on any that are large or damaged,
// and leaves those to `unpack` in packing.stet.

import masks
import cpu/filters
import ./numbers { from_zigzag }
import ./rows { Row, delayed, first_lanes, load, row, row_size, store }
import ./span { SpanSize }
import ./tolerance { corrected, step_size }

// How many bytes may be read after a body's last.
pub const padding = 8

// How much longer than a span its scratch space has to be.
pub const spare = 2 * row_size + 1

// Four codes of this width usually fit in one read.
const max_width = 11

type Width = Int where 0 <= it <= max_width
type Codes = [u16; row_size]

// The corrections are the first `size` bytes. If this returns false, `out` is spoiled.
pub inline fn try_corrections(
  bytes: [u8],
  size: Size,
  tolerance: u16,
  count: SpanSize,
  edit out: [i16],
  edit codes: [u16],
) -> Bool {
  require size + padding <= bytes.size, count + row_size <= out.size, count + spare <= codes.size

  order = bytes[0] & 3
  width = Width.of((bytes[0] >> 2) & 31) else return false
  if order > 2 { return false }
  if bytes[0] >= 128 {
    // This is much the commonest kind, with a few corrections of a step or two.
    if order == 0 and width == 0 {
      return read_sparse(bytes, size, 0, count, (at, code) => {
        out[at] = corrected(out[at], i32(from_zigzag(code)), tolerance)
      })
    }

    for at in 0..count by row_size { store(edit codes, at, [u16(0); row_size]) }
    if not read_sparse(bytes, size, width, count, (at, code) => { codes[at] = code }) {
      return false
    }
  } else if width == 0 and size < 8192 {
    if not read_unary(bytes, size, count, edit codes) { return false }
  } else {
    if not read_dense(bytes, size, width, edit codes[..count]) { return false }
  }

  match order {
    0 => add_codes(codes, 0, tolerance, count, edit out)
    1 => add_codes(codes, 1, tolerance, count, edit out)
    else => add_codes(codes, 2, tolerance, count, edit out)
  }
}

// A word has at least this many good bits.
const word_size = 57

inline fn word_at(bytes: [u8], position: Int) -> u64 {
  require 0 <= position, position / 8 + padding <= bytes.size

  bytes.load_le64(position / 8) >> (position % 8)
}

// Takes a number from the bottom of a word. It's meaningless if `used` passes `word_size`.
inline fn take_rice(edit word: u64, edit used: Int, width: Width) -> Size {
  require 0 <= used <= 1000
  claim old used < used <= old used + 100, result < 1 << 18

  zeros = word.trailing_zeros()
  low = (word >> (zeros & 63) >> 1) & ((u64(1) << width) - 1)
  word = word >> (width + 1) >> (zeros & 63)
  used += zeros + width + 1
  (zeros << width) + Int(low)
}

inline fn read_sparse(
  bytes: [u8],
  size: Size,
  width: Width,
  count: SpanSize,
  visit: fn(Size, u16),
) -> Bool {
  require size + padding <= bytes.size

  gap_width = Width.of(bytes[1] & 15) else return false
  var position = 12, at: Size = 0
  while position < 8 * size {
    var word = word_at(bytes, position), used = 0
    at += take_rice(edit word, edit used, gap_width)
    if at >= count {
      return at == count and used <= word_size and (position + used + 7) / 8 == size
    }

    code = take_rice(edit word, edit used, width) + 1
    if used > word_size or code > 65_535 { return false }
    visit(at, u16(code))
    at += 1
    position += used
  }

  false
}

// With a width of 0, each code is the distance between two ones.
inline fn read_unary(bytes: [u8], size: Size, count: SpanSize, edit codes: [u16]) -> Bool {
  require size + padding <= bytes.size, size < 8192, count + spare <= codes.size

  var places: Codes = row(k => u16(k)), found = 0
  for at in 1..size by 4 {
    if found > count { return false }
    ones = bytes.load_le32(at) & (u32.max_value() >> (8 * max(at + 4 - size, 0)))
    found = filters.append_selected_u16(places, ones, edit codes, found)
    places = row(k => places[k] +% row_size)
  }

  if found != count or Int(codes[count - 1]) / 8 + 2 != size { return false }

  // The first code counts from a place of -1.
  var before = [u16.max_value(); row_size]
  for at in 0..count by row_size {
    ends: Codes = load(codes, at)
    starts = delayed(before, ends, 1)
    distances: Codes = row(k => ends[k] -% starts[k] -% 1)
    store(edit codes, at, distances)
    before = ends
  }

  true
}

inline fn read_dense(bytes: [u8], size: Size, width: Width, edit codes: [u16]) -> Bool {
  require size + padding <= bytes.size

  var position = 8, at: Size = 0
  while at < codes.size {
    if position >= 8 * size { return false }
    if at + 4 <= codes.size {
      var word = word_at(bytes, position), used = 0

      // If all four are in the word, none has enough zeros to wrap.
      for k in 0..4 {
        codes[at + k] = u16.wrap(take_rice(edit word, edit used, width))
      }

      if used <= word_size {
        position += used
        at += 4
        continue
      }
    }

    var word = word_at(bytes, position), used = 0
    codes[at] = u16.of(take_rice(edit word, edit used, width)) else return false
    if used > word_size { return false }
    position += used
    at += 1
  }

  (position + 7) / 8 == size
}

// While differences and corrections are no larger than this, the next sum can't wrap.
const max_narrow = 8191

inline fn add_codes(
  codes: [u16],
  order: Int,
  tolerance: u16,
  count: SpanSize,
  edit out: [i16],
) -> Bool {
  require count + row_size <= out.size, count + row_size <= codes.size

  step = step_size(tolerance)
  steps = [i16.wrap(step); row_size]
  var sums = [[i16(0); row_size]; 2], largest = [u16(0); row_size]
  for at in 0..count by row_size {
    any_codes: Codes = load(codes, at)
    inside = first_lanes(count - at)
    var values: Row = row(k => (i16(any_codes[k] >> 1) ^ -i16(any_codes[k] & 1)) & inside[k])
    largest = row(k => max(largest[k], values[k].abs()))
    for level in 0..2 {
      if level >= order { continue }
      sums[level] = running_sums(sums[level], values)
      values = row(k => sums[level][k] & inside[k])
    }

    if order > 0 { largest = row(k => max(largest[k], values[k].abs())) }
    predicted: Row = load(out, at)
    changes: Row = row(k => values[k] *% steps[k])
    angles: Row = row(k => predicted[k].saturating_add(changes[k]))
    store(edit out, at, angles)
  }

  // Nothing has wrapped unless this is false.
  limit = u16(min(i16.max_value() / step, max_narrow))
  masks.bitmask_x32(k => largest[k] > limit) == 0
}

// Adds up a row from left to right, going on from the last sum of the row before.
inline fn running_sums(before: Row, values: Row) -> Row {
  sums =
    plus_delayed(plus_delayed(plus_delayed(plus_delayed(plus_delayed(values, 1), 2), 4), 8), 16)
  row(k => sums[k] +% before[row_size - 1])
}

inline fn plus_delayed(values: Row, distance: Size) -> Row {
  require distance <= row_size

  earlier = delayed([i16(0); row_size], values, distance)
  row(k => values[k] +% earlier[k])
}
