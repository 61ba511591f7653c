// A row is a small array that a `simd fn` keeps in a vector. Each of these is an instruction or
// two.

// How many samples are in a row.
pub const row_size = 32

pub type Row = [i16; row_size]

pub inline fn row<T: Plain, n>(lane: fn(Int) -> T) -> [T; n] {
  var lanes = [lane(0); n]
  for k in 0..n { lanes[k] = lane(k) }
  lanes
}

pub inline fn load<T: Plain, n>(items: [T], at: Size) -> [T; n] {
  require at + n <= items.size

  row(k => items[at + k])
}

pub inline fn store<T: Plain, n>(edit items: [T], at: Size, lanes: [T; n]) {
  require at + n <= items.size

  for k in 0..n { items[at + k] = lanes[k] }
}

// The same bits, with each lane's low half before its high one.
pub inline fn halves(words: [u32; 16]) -> Row {
  var lanes = [i16(0); row_size]
  for k in 0..16 {
    (lanes[2 * k], lanes[2 * k + 1]) = (i16.wrap(words[k]), i16.wrap(words[k] >> 16))
  }

  lanes
}

// Multiplies two rows, and adds each even lane's product to the next, modulo 2^32.
pub inline fn pair_products(a: Row, b: Row) -> [i32; 16] {
  row(k => i32(a[2 * k]) * i32(b[2 * k]) +% i32(a[2 * k + 1]) * i32(b[2 * k + 1]))
}

// Moves the lanes up by `count`, and fills the gap from the end of the row before.
pub inline fn delayed<T: Plain, n>(before: [T; n], lanes: [T; n], count: Size) -> [T; n] {
  require count <= n

  row(k => if k < count { before[n - count + k] } else { lanes[k - count] })
}

const ones_then_zeros: [i16; 2 * row_size] = row(k => if k < row_size { -1 } else { 0 })

// Has all of the bits set in its first `count` lanes, and none in the rest.
pub inline fn first_lanes(count: Size) -> Row {
  load(ones_then_zeros, row_size - min(count, row_size))
}

// Divides two rows into groups of `2 * size` lanes, and adds each group's halves together.
pub inline fn folded<T: Plain>(a: [T; 16], b: [T; 16], size: Size, add: fn(T, T) -> T) -> [T; 16] {
  require size == 1 or size == 2 or size == 4 or size == 8

  low: [T; 16] = row(k => if k < 8 { a[2 * k - k % size] } else { b[2 * k - k % size - 16] })
  high: [T; 16] =
    row(k => if k < 8 { a[2 * k - k % size + size] } else { b[2 * k - k % size + size - 16] })
  row(k => add(low[k], high[k]))
}

// The same bits, in lanes that are twice as wide.
pub inline fn pairs_of(lanes: [u16; row_size]) -> [u32; 16] {
  row(k => u32(lanes[2 * k]) | (u32(lanes[2 * k + 1]) << 16))
}

pub inline fn quads_of(pairs: [u32; 16]) -> [u64; 8] {
  row(k => u64(pairs[2 * k]) | (u64(pairs[2 * k + 1]) << 32))
}
