// A row is a small array that a `simd fn` keeps in a vector. Each of these is an instruction or
// two.

import cpu/filters
import ../format/corrections { hit_places, value_at }

// How many samples are in a row.
pub const row_size = 32

// How many samples ahead to fetch from memory, in a pass over a whole recording.
pub const fetch_ahead = 4096

pub type Row = [i16; row_size]

pub inline fn row<T: Plain, n>(lane: fn(Int) -> T) -> [T; n] {
  var lanes = [lane(0); n]
  for k in 0..n { lanes[k] = lane(k) }
  lanes
}

pub inline fn load<T: Plain, n>(items: [T], at: Size) -> [T; n] {
  require at + n <= items.size
  claim every k in 0..n { identical(result[k], items[at + k]) }

  row(k => items[at + k])
}

pub inline fn store<T: Plain, n>(edit items: [T], at: Size, lanes: [T; n]) {
  require at + n <= items.size
  claim every i in 0..items.size {
    identical(items[i], if at <= i < at + n { lanes[i - at] } else { (old items)[i] })
  }

  for k in 0..n { items[at + k] = lanes[k] }
}

// Fills the first `count` items, and the rest of their last row.
pub inline fn fill_rows<T: Plain>(edit items: [T], count: Size, value: T) {
  require count + row_size <= items.size
  claim every i in 0..count { identical(items[i], value) }

  for at in 0..count by row_size { store(edit items, at, [value; row_size]) }
}

// Makes scratch space at least this large, and may lose what it held. It adds a quarter, so that
// one stride's space usually does for the next.
pub inline fn make_room<T: Plain>(edit scratch: List<T>, size: Size, zero: T) {
  require size <= 1 << 32
  claim scratch.size >= size

  if scratch.size < size { scratch = List.filled(size + size / 4, zero) }
}

// The same bits, with each lane's low half before its high one.
pub inline fn halves(words: [u32; 16]) -> Row {
  claim every k in 0..16 {
    result[2 * k] == i16.wrap(words[k]) and result[2 * k + 1] == i16.wrap(words[k] >> 16)
  }

  var lanes = [i16(0); row_size]
  for k in 0..16 {
    (lanes[2 * k], lanes[2 * k + 1]) = (i16.wrap(words[k]), i16.wrap(words[k] >> 16))
  }

  lanes
}

// Multiplies two rows, and adds each even lane's product to the next, modulo 2^32.
pub inline fn pair_products(a: Row, b: Row) -> [i32; 16] {
  row(k => i32(a[2 * k]) * i32(b[2 * k]) +% i32(a[2 * k + 1]) * i32(b[2 * k + 1]))
}

// Moves the lanes up by `count`, and fills the gap from the end of the row before.
pub inline fn delayed<T: Plain, n>(before: [T; n], lanes: [T; n], count: Size) -> [T; n] {
  require count <= n
  claim every k in 0..n {
    identical(result[k], if k < count { before[n - count + k] } else { lanes[k - count] })
  }

  row(k => if k < count { before[n - count + k] } else { lanes[k - count] })
}

const ones_then_zeros: [i16; 2 * row_size] = row(k => if k < row_size { -1 } else { 0 })

// Has all of the bits set in its first `count` lanes, and none in the rest.
pub inline fn first_lanes(count: Size) -> Row {
  claim every k in 0..row_size {
    result[k] == if k < count { -1 } else { 0 }
  }

  load(ones_then_zeros, row_size - min(count, row_size))
}

// Divides two rows into groups of `2 * size` lanes, and adds each group's halves together.
pub inline fn folded<T: Plain>(a: [T; 16], b: [T; 16], size: Size, add: fn(T, T) -> T) -> [T; 16] {
  require size == 1 or size == 2 or size == 4 or size == 8

  low: [T; 16] = row(k => if k < 8 { a[2 * k - k % size] } else { b[2 * k - k % size - 16] })
  high: [T; 16] =
    row(k => if k < 8 { a[2 * k - k % size + size] } else { b[2 * k - k % size + size - 16] })
  row(k => add(low[k], high[k]))
}

// The same bits, in lanes that are twice as wide.
pub inline fn pairs_of(lanes: [u16; row_size]) -> [u32; 16] {
  claim every k in 0..16 {
    result[k] & 0xffff == lanes[2 * k] and result[k] >> 16 == lanes[2 * k + 1]
  }

  row(k => u32(lanes[2 * k]) | (u32(lanes[2 * k + 1]) << 16))
}

pub inline fn quads_of(pairs: [u32; 16]) -> [u64; 8] {
  claim every k in 0..8 {
    result[k] & 0xffff_ffff == pairs[2 * k] and result[k] >> 32 == pairs[2 * k + 1]
  }

  row(k => u64(pairs[2 * k]) | (u64(pairs[2 * k + 1]) << 32))
}

// Adds the places that `mask` picks to the first `count` of `out`, and returns the new count. To a
// proof, they're where a row of `values` isn't 0.
pub inline fn add_places(
  places: [u16; row_size],
  mask: u32,
  edit out: [u16],
  count: Size,
  values: ProofOnly<List<Int>>,
  at: Size,
) -> Size {
  require count + row_size <= out.size
  proved require out[..count] == hit_places(values, at)
  proved require every k in 0..row_size {
    places[k] == at + k and has_bit(mask, k) == (value_at(values, at + k) != 0)
  }

  claim result <= count + row_size and out[..result] == hit_places(values, at + row_size)

  proof mask_picks_the_hits(places, mask, values, at, row_size)
  filters.append_selected_u16(places, mask, edit out, count)
}

proof fn mask_picks_the_hits(places: [u16; row_size], mask: u32, values: [Int], at: Int, end: Int) {
  require 0 <= at, 0 <= end <= row_size
  require every k in 0..row_size {
    places[k] == at + k and has_bit(mask, k) == (value_at(values, at + k) != 0)
  }

  decreases end
  claim hit_places(values, at + end) == hit_places(values, at) + filters.selected(places, mask, end)

  if end > 0 { mask_picks_the_hits(places, mask, values, at, end - 1) }
}
