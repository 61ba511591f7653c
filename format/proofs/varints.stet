part of varints

// Whether `part` is found in `bytes` at that place.
pub spec fn has_bytes(bytes: [u8], at: Int, part: [u8]) -> Bool {
  0 <= at and at + part.size <= bytes.size and bytes[at..at + part.size] == part
}

pub proof fn bytes_split(bytes: [u8], at: Int, early: [u8], late: [u8]) {
  require has_bytes(bytes, at, early + late)
  claim has_bytes(bytes, at, early) and has_bytes(bytes, at + early.size, late)
}

pub proof fn number_reads_back(bytes: [u8], at: Int, number: Int) {
  require 0 <= number <= 1 << 56, has_bytes(bytes, at, leb128.encoding(number))
  claim number_at(bytes, at) == number
    and number_end(bytes, at) == at + leb128.encoding(number).size
}

pub proof fn numbers_read_back(bytes: [u8], at: Int, numbers: [Int]) {
  require has_bytes(bytes, at, number_bytes(numbers))
  require every number in numbers { 0 <= number <= 1 << 56 }
  decreases numbers.size
  claim numbers_end(bytes, at, numbers.size) == at + number_bytes(numbers).size
  claim every n in 0..numbers.size {
    has_nth_number(bytes, at, n) and nth_number(bytes, at, n) == numbers[n]
  }

  if numbers.last() is some(last) {
    before = numbers[..numbers.size - 1]
    numbers_read_back(bytes, at, before)
  }
}

pub proof fn numbers_join(early: [Int], late: [Int]) {
  decreases late.size
  claim number_bytes(early + late) == number_bytes(early) + number_bytes(late)

  if late.size > 0 { numbers_join(early, late[..late.size - 1]) }
}

pub proof fn short_number(bytes: [u8], at: Int) {
  require 0 <= at < bytes.size
  claim if bytes[at] < 128 {
    number_at(bytes, at) == bytes[at] and number_end(bytes, at) == at + 1
  }

  claim if bytes[at] >= 128 and bytes.get(at + 1) is some(high) and high < 128 {
    number_at(bytes, at) == bytes[at] - 128 + 128 * high and number_end(bytes, at) == at + 2
  }
}

pub proof fn short_numbers(bytes: [u8], at: Int, count: Int) {
  require 0 <= at, 0 <= count <= bytes.size - at, every n in 0..count { bytes[at + n] < 128 }
  decreases count
  claim numbers_end(bytes, at, count) == at + count
  claim every n in 0..count {
    has_nth_number(bytes, at, n) and nth_number(bytes, at, n) == bytes[at + n]
  }

  if count > 0 { short_numbers(bytes, at, count - 1) }
}

pub proof fn number_ignores_what_follows(own: [u8], bytes: [u8], at: Int) {
  require bytes.starts_with(own), number_end(own, at) > at
  claim number_end(bytes, at) == number_end(own, at), number_at(bytes, at) == number_at(own, at)

  end_ignores_what_follows(own[at..], bytes[at..], 0)
  value_ignores_what_follows(own[at..], bytes[at..], leb128.end(own[at..], 0))
}

proof fn end_ignores_what_follows(own: [u8], bytes: [u8], i: Int) {
  require bytes.starts_with(own), 0 <= i < min(own.size, 10), leb128.end(own, i) > 0
  decreases 10 - i
  claim leb128.end(bytes, i) == leb128.end(own, i)

  if own[i] >= 128 { end_ignores_what_follows(own, bytes, i + 1) }
}

proof fn value_ignores_what_follows(own: [u8], bytes: [u8], size: Int) {
  require bytes.starts_with(own), 0 <= size <= min(own.size, 10)
  decreases size
  claim leb128.value(bytes, size) == leb128.value(own, size)

  if size > 0 { value_ignores_what_follows(own, bytes, size - 1) }
}
