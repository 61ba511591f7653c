// Divides a leg into strides at the samples where its paw landed. It's given no angles, so they
// can't have a say.

import ../codec/span { Span, add_stretches, cover, max_duration, strides_in }

// Whether each strike is after the last, and from 0 up to and including the leg's size.
pub spec fn are_strikes(strikes: [Int], size: Int) -> Bool {
  every i, strike in strikes { 0 <= strike <= size and (i == 0 or strikes[i - 1] < strike) }
}

// Each strike and the next, if the time between them is within the limits.
pub spec fn steps_in(strikes: [Int], shortest: Int, longest: Int) -> [(Int, Int)] {
  decreases strikes.size

  if strikes.size < 2 { return [] }
  (from, to) = (strikes[strikes.size - 2], strikes[strikes.size - 1])
  earlier = steps_in(strikes[..strikes.size - 1], shortest, longest)
  if shortest <= to - from <= min(longest, 65_536) { earlier + [(from, to)] } else { earlier }
}

// A limit that no span could have is as good as any other that's as far out.
pub proof fn far_limits_are_alike(
  strikes: [Int],
  size: Int,
  limits: (Int, Int),
  others: (Int, Int),
) {
  require are_strikes(strikes, size)
  require limits.0.clamp(0, 65_537) == others.0.clamp(0, 65_537)
  require limits.1.clamp(0, 65_537) == others.1.clamp(0, 65_537)
  decreases strikes.size
  claim steps_in(strikes, limits.0, limits.1) == steps_in(strikes, others.0, others.1)

  if strikes.size > 0 {
    far_limits_are_alike(strikes[..strikes.size - 1], size, limits, others)
  }
}

pub fn spans_between(strikes: [Int], size: Size, shortest: Size, longest: Size) -> List<Span> {
  proved require are_strikes(strikes, size)
  claim cover(result, size), strides_in(result) == steps_in(strikes, shortest, longest)
  claim never panics
  claim terminates

  var spans = List<Span>(), covered: Size = 0
  for i in 1..strikes.size {
    invariant cover(spans, covered), covered <= size, i > strikes.size or covered <= strikes[i - 1]
    invariant strides_in(spans) == steps_in(strikes[..min(i, strikes.size)], shortest, longest)

    (start, duration) = (strikes[i - 1], strikes[i] - strikes[i - 1])
    if not shortest <= duration <= min(longest, max_duration) { continue }
    add_stretches(edit spans, covered, start)
    spans.push(Span { start, duration, kind: :direct_stride })
    covered = strikes[i]
  }

  add_stretches(edit spans, covered, size)
  spans
}
