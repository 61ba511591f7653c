// Divides a leg into strides at the samples where its paw landed. It's given no angles, so they
// can't have a say.

import ../codec/span { Span, add_stretches, cover, max_duration }

// Whether each strike is after the last, and from 0 up to and including the leg's size.
pub spec fn are_strikes(strikes: [Int], size: Int) -> Bool {
  every i, strike in strikes { 0 <= strike <= size and (i == 0 or strikes[i - 1] < strike) }
}

pub fn spans_between(strikes: [Int], size: Size, shortest: Size, longest: Size) -> List<Span> {
  proved require are_strikes(strikes, size)
  claim cover(result, size)

  var spans = List<Span>(), covered: Size = 0
  for i in 1..strikes.size {
    (start, duration) = (strikes[i - 1], strikes[i] - strikes[i - 1])
    if not shortest <= duration <= min(longest, max_duration) { continue }
    add_stretches(edit spans, covered, start)
    spans.push(Span { start, duration, kind: :direct_stride })
    covered = strikes[i]
  }

  add_stretches(edit spans, covered, size)
  spans
}
