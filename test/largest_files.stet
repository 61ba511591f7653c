// Runs the longest legs that a plain `open` allows through the built package.

import strides { Damaged, Options, no_limit }

const options = Options { rate: 200, tolerance: 50 }

fn check(is_true: Bool, what: Str) {
  if not is_true { panic("expected {what}") }
}

fn main() {
  check(strides.open(zeros(20_000_000)).legs[0].size == 20_000_000, "a leg at the limit to open")

  bytes = zeros(20_000_001)
  check(has_too_many_samples(() => strides.open(bytes)), "one more sample to be refused")
  for max_legs in [1, no_limit] {
    check(has_too_many_samples(() => strides.open(bytes, max_legs)), "the other default to stay")
  }

  played = strides.open(bytes, max_samples: no_limit).legs[0].samples()
  check(played == List.filled(20_000_001, i16(0)), "it to play once the limit is lifted")
}

fn zeros(count: Size) -> List<u8> { strides.encode([List.filled(count, i16(0))], options) }

fn has_too_many_samples(opening: fn() -> strides.Session fails Damaged) -> Bool {
  _ = opening() catch e { return e is :too_many_samples }
  false
}
