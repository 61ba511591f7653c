import random
import ../tests/plain_encoder/plain_boundaries

test "the spans are those of the plain search" (seed: u32) {
  var rng = random.new(seed), angle = 0, slope = 1
  (reach, steps) = (1 << rng.below(17), 1 << rng.below(8))
  samples = List.filled_by(rng.below(3000), _ => {
    if rng.below(steps) == 0 { slope = rng.between(-reach, reach) * 4 / steps }
    angle = (angle + slope).clamp(-reach, reach)
    i16(angle.clamp(-32_768, 32_767))
  })

  longest = 1 + rng.below(1 << rng.below(10))
  limits = Limits { shortest: rng.below(6), longest, smallest_swing: u16(rng.below(reach)) }
  expect find_spans(samples, limits) == plain_boundaries.find_spans(samples, limits)
}
