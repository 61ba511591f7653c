import random
import ../codec/span { Kind }

fn plain_mean(spans: [Span], partners: [Span]) -> F64 {
  counted = spans.filter(
    span => span.is_stride() and partners.any(partner => {
      partner.is_stride() and max(span.start, partner.start) < min(span.end(), partner.end())
    })
  )

  F64(counted.sum(span => Int(span.duration))) / F64(counted.size)
}

// Adds up the overlap of every two spans, one from each leg.
fn plain_counts(references: [Span], others: [Span]) -> MomentCounts {
  var totals = [0; 4]
  for reference in references {
    for other in others {
      overlap = min(reference.end(), other.end()) - max(reference.start, other.start)
      totals[2 * Int(reference.kind is :stretch) + Int(other.kind is :stretch)] += max(overlap, 0)
    }
  }

  [both, only_reference, only_other, neither] = totals
  MomentCounts { both, only_reference, only_other, neither }
}

fn plain_summary(references: [Span], others: [Span]) -> Comparison? {
  pairs = pair_spans(references, others)
  if pairs.is_empty() { return none }
  var x = 0.0, y = 0.0
  for pair in pairs {
    x += (tau * pair.phase()).cos()
    y += (tau * pair.phase()).sin()
  }

  count = F64(pairs.size)
  turns = y.atan2(x) / tau + 1.0
  Comparison {
    pair_count: pairs.size,
    reference_duration: plain_mean(references, others),
    other_duration: plain_mean(others, references),
    phase: turns - turns.floor(),
    steadiness: min(x.hypot(y) / count, 1.0),
    in_stride: plain_counts(references, others),
  }
}

fn any_spans(edit rng: random.Rng, longest: Int) -> List<Span> {
  var spans = List<Span>()
  for _ in 0..rng.below(1 << rng.below(12)) {
    start = spans.last()?.end() else 0
    spans.push(Span { start, duration: 1 + rng.below(longest), kind: Kind.all[rng.below(3)] })
  }

  spans
}

test "a summary is exactly the plain one" (seed: u32) {
  var rng = random.new(seed)
  longest = 1 << rng.below(17)
  (references, others) = (any_spans(edit rng, longest), any_spans(edit rng, longest))
  expect summarize(references, others) == plain_summary(references, others)
}
