import random
import ../tests/helpers { any_recording }
import ../tests/plain_encoder/plain_boundaries

test "the spans are those of the plain search" (seed: u32) {
  var rng = random.new(seed)
  (samples, reach) = any_recording(edit rng, 3000)
  longest = 1 + rng.below(1 << rng.below(10))
  limits = Limits { shortest: rng.below(6), longest, smallest_swing: u16(rng.below(reach)) }
  expect find_spans(samples, limits) == plain_boundaries.find_spans(samples, limits)
}
