// A row is a small array that a `simd fn` keeps in a vector. Each of these is an instruction or
// two.

// How many samples are in a row.
pub const row_size = 32

pub type Row = [i16; row_size]

pub inline fn row<T: Plain, n>(lane: fn(Int) -> T) -> [T; n] {
  var lanes = [lane(0); n]
  for k in 0..n { lanes[k] = lane(k) }
  lanes
}

pub inline fn load<T: Plain, n>(items: [T], at: Size) -> [T; n] {
  require at + n <= items.size

  row(k => items[at + k])
}

pub inline fn store<T: Plain, n>(edit items: [T], at: Size, lanes: [T; n]) {
  require at + n <= items.size

  for k in 0..n { items[at + k] = lanes[k] }
}

// The same bits, with each lane's low half before its high one.
pub inline fn halves(words: [u32; 16]) -> Row {
  var lanes = [i16(0); row_size]
  for k in 0..16 {
    (lanes[2 * k], lanes[2 * k + 1]) = (i16.wrap(words[k]), i16.wrap(words[k] >> 16))
  }

  lanes
}

// Multiplies two rows, and adds each even lane's product to the next, modulo 2^32.
pub inline fn pair_products(a: Row, b: Row) -> [i32; 16] {
  row(k => i32(a[2 * k]) * i32(b[2 * k]) +% i32(a[2 * k + 1]) * i32(b[2 * k + 1]))
}
