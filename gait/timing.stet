// Compares two legs' stride timing. It's given only their spans, so it can't unpack a sample.

import math { tau }
import ../codec/span { Span }

// A stride of the other leg, and the reference leg's stride during which it starts.
pub data StridePair { reference: Span, other: Span }

// How many samples later the other stride starts.
pub fn StridePair.lag(self) -> Int { @other.start - @reference.start }

// The lag as a part of the reference stride, from 0 up to 1.
pub fn StridePair.phase(self) -> F64 { F64(@lag()) / F64(@reference.duration) }

pub data Comparison {
  pair_count: Size,

  // The mean durations of the paired strides, in samples.
  reference_duration: F64,
  other_duration: F64,

  // How far behind the other leg is on average, as a part of a stride, from 0 up to 1. Phases are
  // averaged around a circle, so 0.98 and 0.02 make 0 and not 0.5.
  phase: F64,

  // 1 if the phase never varies. Near 0 the legs keep no common rhythm, and `phase` means little.
  steadiness: F64,
}

// A stride that starts while the reference leg isn't striding has no pair.
pub fn pair_spans(references: [Span], others: [Span]) -> List<StridePair> {
  claim every pair in result {
    pair.reference.is_stride()
      and pair.other.is_stride()
      and 0 <= pair.lag() < pair.reference.duration
  }

  var pairs = List<StridePair>(), at: Size = 0
  for other in others {
    while at < references.size and references[at].end() <= other.start { at += 1 }
    reference = references.get(at) else break
    if reference.start <= other.start and reference.is_stride() and other.is_stride() {
      pairs.push(StridePair { reference, other })
    }
  }

  pairs
}

pub fn summarize(pairs: [StridePair]) -> Comparison? {
  if pairs.is_empty() { return none }
  var x = 0.0, y = 0.0
  for pair in pairs {
    x += (tau * pair.phase()).cos()
    y += (tau * pair.phase()).sin()
  }

  count = F64(pairs.size)
  turns = y.atan2(x) / tau + 1.0
  Comparison {
    pair_count: pairs.size,
    reference_duration: F64(pairs.sum(pair => Int(pair.reference.duration))) / count,
    other_duration: F64(pairs.sum(pair => Int(pair.other.duration))) / count,
    phase: turns - turns.floor(),
    steadiness: min(x.hypot(y) / count, 1.0),
  }
}
