// The numbers that FORMAT.md starts with, as they're written and as they're read.

import leb128

part proofs/varints

pub spec fn number_bytes(numbers: [Int]) -> [u8] {
  decreases numbers.size
  claim result.size >= numbers.size

  last = numbers.last() else return []
  number_bytes(numbers[..numbers.size - 1]) + leb128.encoding(max(last, 0))
}

pub spec fn number_at(bytes: [u8], at: Int) -> Int {
  opaque

  claim result >= 0

  if 0 <= at <= bytes.size { leb128.first(bytes[at..]) } else { 0 }
}

// Where that number ends, or `at` if there's none.
pub spec fn number_end(bytes: [u8], at: Int) -> Int {
  opaque

  claim result == at or 0 <= at < result <= bytes.size

  if 0 <= at <= bytes.size { at + leb128.end(bytes[at..], 0) } else { at }
}

// Where `count` numbers in a row end.
pub spec fn numbers_end(bytes: [u8], at: Int, count: Int) -> Int {
  decreases count
  claim result >= at

  if count <= 0 { at } else { number_end(bytes, numbers_end(bytes, at, count - 1)) }
}

pub spec fn nth_number(bytes: [u8], at: Int, n: Int) -> Int {
  number_at(bytes, numbers_end(bytes, at, n))
}

pub spec fn has_nth_number(bytes: [u8], at: Int, n: Int) -> Bool {
  number_end(bytes, numbers_end(bytes, at, n)) > numbers_end(bytes, at, n)
}

// Zigzag form, which counts 0, -1, 1, -2 and so on.
pub spec fn to_code(number: Int) -> Int {
  if number < 0 { -2 * number - 1 } else { 2 * number }
}

pub spec fn from_code(code: Int) -> Int {
  if code % 2 == 1 { -((code + 1) / 2) } else { code / 2 }
}

// A signed number in two bytes, lowest first.
pub spec fn two_bytes(bytes: [u8], at: Int) -> i16 {
  i16.wrap((bytes.get(at) else 0) + 256 * (bytes.get(at + 1) else 0))
}
