import random
import ../codec/span { Kind }

fn plain_summary(pairs: [StridePair]) -> Comparison? {
  if pairs.is_empty() { return none }
  var x = 0.0, y = 0.0
  for pair in pairs {
    x += (tau * pair.phase()).cos()
    y += (tau * pair.phase()).sin()
  }

  count = F64(pairs.size)
  turns = y.atan2(x) / tau + 1.0
  Comparison {
    pair_count: pairs.size,
    reference_duration: F64(pairs.sum(pair => Int(pair.reference.duration))) / count,
    other_duration: F64(pairs.sum(pair => Int(pair.other.duration))) / count,
    phase: turns - turns.floor(),
    steadiness: min(x.hypot(y) / count, 1.0),
  }
}

fn any_spans(edit rng: random.Rng, longest: Int) -> List<Span> {
  var spans = List<Span>()
  for _ in 0..rng.below(1 << rng.below(12)) {
    start = spans.last()?.end() else 0
    spans.push(Span { start, duration: 1 + rng.below(longest), kind: Kind.all[rng.below(3)] })
  }

  spans
}

test "a summary is exactly that of the list of pairs" (seed: u32) {
  var rng = random.new(seed)
  longest = 1 << rng.below(17)
  (references, others) = (any_spans(edit rng, longest), any_spans(edit rng, longest))
  expect summarize(references, others) == plain_summary(pair_spans(references, others))
}
