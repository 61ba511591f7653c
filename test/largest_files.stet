// Runs the largest files that a plain `open` allows through the built package.

import strides { Damaged, Options, no_limit }

const options = Options { rate: 200, tolerance: 50 }

fn check(is_true: Bool, what: Str) {
  if not is_true { panic("expected {what}") }
}

fn main() {
  one_leg = strides.open(strides.encode([zeros(20_000_000)], options)).legs[0]
  check(one_leg.size == 20_000_000, "a leg at the limit to open")

  legs = strides.open(strides.encode(List.filled(16, zeros(20_000_000)), options)).legs
  check(legs.size == 16, "a file at both limits to open")
  for leg in legs {
    check(leg.samples() == zeros(20_000_000), "each of its legs to play")
  }

  bytes = strides.encode([zeros(20_000_001)], options)
  check(has_too_many_samples(() => strides.open(bytes)), "one more sample to be refused")
  for max_legs in [1, no_limit] {
    check(has_too_many_samples(() => strides.open(bytes, max_legs)), "the other default to stay")
  }

  played = strides.open(bytes, max_samples: no_limit).legs[0].samples()
  check(played == zeros(20_000_001), "it to play once the limit is lifted")
}

fn zeros(count: Size) -> List<i16> { List.filled(count, i16(0)) }

fn has_too_many_samples(opening: fn() -> strides.Session fails Damaged) -> Bool {
  _ = opening() catch e { return e is :too_many_samples }
  false
}
