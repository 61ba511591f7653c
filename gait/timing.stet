// Compares two legs' stride timing. It's given only their spans, so it can't unpack a sample.

import math { tau }
import ../codec/span { Span }

// A stride of the other leg, and the reference leg's stride during which it starts.
pub data StridePair { reference: Span, other: Span }

// How many samples later the other stride starts.
pub fn StridePair.lag(self) -> Int { @other.start - @reference.start }

// The lag as a part of the reference stride, from 0 up to 1.
pub fn StridePair.phase(self) -> F64 { F64(@lag()) / F64(@reference.duration) }

pub data Comparison {
  pair_count: Size,

  // The mean durations of the paired strides, in samples.
  reference_duration: F64,
  other_duration: F64,

  // How far behind the other leg is on average, as a part of a stride, from 0 up to 1. Phases are
  // averaged around a circle, so 0.98 and 0.02 make 0 and not 0.5.
  phase: F64,

  // 1 if the phase never varies. Near 0 the legs keep no common rhythm, and `phase` means little.
  steadiness: F64,
}

// A stride that starts while the reference leg isn't striding has no pair.
pub fn pair_spans(references: [Span], others: [Span]) -> List<StridePair> {
  claim every pair in result {
    pair.reference.is_stride()
      and pair.other.is_stride()
      and 0 <= pair.lag() < pair.reference.duration
  }

  var pairs = List<StridePair>()
  each_pair(references, others, pair => pairs.push(pair))
  pairs
}

inline fn each_pair(references: [Span], others: [Span], visit: fn(StridePair)) {
  var at: Size = 0
  for other in others {
    while at < references.size and references[at].end() <= other.start { at += 1 }
    reference = references.get(at) else break
    if reference.start <= other.start and reference.is_stride() and other.is_stride() {
      visit(StridePair { reference, other })
    }
  }
}

// Where a lag in a stride of some duration is on the circle.
type Direction { lag: Int = 0, duration: Int = 0, x: F64 = 0.0, y: F64 = 0.0 }

// A walk has only a few hundred lags and durations, so most sines needn't be worked out again.
const remembered = 1024

// Sums up the pairs that `pair_spans` would return.
pub fn summarize(references: [Span], others: [Span]) -> Comparison? {
  var directions = [Direction {}; remembered], x = 0.0, y = 0.0
  var pair_count: Size = 0, reference_total = 0, other_total = 0
  each_pair(references, others, pair => {
    (lag, duration) = (pair.lag(), pair.reference.duration)
    edit direction = directions[(15 * duration + lag) & (remembered - 1)]
    if direction.lag != lag or direction.duration != duration {
      angle = tau * pair.phase()
      direction = Direction { lag, duration, x: angle.cos(), y: angle.sin() }
    }

    x += direction.x
    y += direction.y
    pair_count += 1
    reference_total += duration
    other_total += pair.other.duration
  })

  if pair_count == 0 { return none }
  count = F64(pair_count)
  turns = y.atan2(x) / tau + 1.0
  Comparison {
    pair_count,
    reference_duration: F64(reference_total) / count,
    other_duration: F64(other_total) / count,
    phase: turns - turns.floor(),
    steadiness: min(x.hypot(y) / count, 1.0),
  }
}
