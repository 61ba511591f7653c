// The format's varints. Each is tested against its range as it's read.

import leb128
import ../format/varints { from_code, number_at, number_end, to_code }
import ./damage { Damaged }

pub inline fn put_number(edit out: List<u8>, number: Size) {
  claim out == old out + leb128.encoding(number)
  claim if number < 1 << 21 { out.size <= old out.size + 3 }

  leb128.put(edit out, u64(number))
}

pub inline fn read_number(bytes: [u8], edit at: Int, largest: Size) -> Size fails Damaged {
  claim succeeds == (number_end(bytes, old at) > old at and number_at(bytes, old at) <= largest)
  claim if succeeds {
    result == number_at(bytes, old at) and at == number_end(bytes, old at)
  }

  claim if succeeds { result <= largest and 0 <= old at < at <= bytes.size }

  number = leb128.read(bytes, edit at) else fail :malformed
  if number > u64(largest) { fail :malformed }
  Int(number)
}

pub fn zigzag(number: i32) -> u32 {
  claim from_zigzag(result) == number, result == to_code(number)

  u32(if number < 0 { -2 * Int(number) - 1 } else { 2 * Int(number) })
}

pub fn from_zigzag(code: Size) -> Int {
  claim result == from_code(code)

  if code % 2 == 0 { code / 2 } else { -(code / 2) - 1 }
}
