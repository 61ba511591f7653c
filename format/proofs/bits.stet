part of bits

pub proof fn field_has_bit(word: u64, size: Int, k: Int) {
  require 0 <= k < size <= 64
  decreases k
  claim field(Int(word), size)[k] == Int(has_bit(word, k))

  if k > 0 { field_has_bit(word / 2, size - 1, k - 1) }
}

pub proof fn fields_join(low: Int, low_size: Int, high: Int, high_size: Int) {
  require 0 <= low_size <= 64, 0 <= high_size, 0 <= low < 1 << low_size, 0 <= high
  decreases low_size
  claim field(low + (high << low_size), low_size + high_size)
    == field(low, low_size) + field(high, high_size)

  if low_size > 0 { fields_join(low / 2, low_size - 1, high, high_size) }
}

pub proof fn field_drops_high_bits(low: Int, size: Int, high: Int) {
  require 0 <= size <= 64, 0 <= low, 0 <= high
  decreases size
  claim field(low + (high << size), size) == field(low, size)

  if size > 0 { field_drops_high_bits(low / 2, size - 1, high) }
}

// A short Rice code can be written as one number.
pub proof fn rice_is_a_field(number: Int, width: Int) {
  spec zeros = number >> width
  spec low = number - (zeros << width)

  require 0 <= number, 0 <= width <= 19, zeros <= 32

  claim rice(number, width) == field((2 * low + 1) << zeros, zeros + 1 + width)

  field_drops_high_bits(low, width, zeros)
  fields_join(0, zeros, 2 * low + 1, 1 + width)
}

// A long one can be written a few zeros at a time.
pub proof fn rice_starts_with_zeros(number: Int, width: Int, zeros: Int) {
  spec rest = number - (zeros << width)

  require 0 <= number, 0 <= width <= 19, 0 <= zeros <= min(number >> width, 32)

  claim rest >= 0 and rice(number, width) == field(0, zeros) + rice(rest, width)

  field_drops_high_bits(rest, width, zeros)
  fields_join(0, zeros, 0, rest >> width)
}
