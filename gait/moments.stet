// Counts the moments when each of two legs is in a stride, from their spans alone.

import ../codec/span { Span, are_a_leg, end_of, spans_are_cut_alike }

part proofs/moments

// Each moment that both legs recorded is in one of these, which count samples.
pub data MomentCounts { both: Size, only_reference: Size, only_other: Size, neither: Size }

// Whether these are the counts that looking at each moment in turn would give.
pub spec fn are_counts_of(counts: MomentCounts, references: [Span], others: [Span]) -> Bool {
  are_counts_before(counts, references, others, min(end_of(references), end_of(others)))
}

spec fn are_counts_before(
  counts: MomentCounts,
  references: [Span],
  others: [Span],
  end: Int,
) -> Bool {
  counts.both + counts.only_reference + counts.only_other + counts.neither == end
    and counts.both == moments_when(references, true, others, true, end)
    and counts.only_reference == moments_when(references, true, others, false, end)
    and counts.only_other == moments_when(references, false, others, true, end)
    and counts.neither == moments_when(references, false, others, false, end)
}

spec fn moments_when(a: [Span], a_strides: Bool, b: [Span], b_strides: Bool, end: Int) -> Int {
  opaque
  range_list(0, end)
    .count(moment => is_in_stride(a, moment) == a_strides and is_in_stride(b, moment) == b_strides)
}

spec fn is_in_stride(spans: [Span], moment: Int) -> Bool {
  any span in spans {
    span.kind is not :stretch and span.start <= moment < span.start + span.duration
  }
}

pub fn count_moments(references: [Span], others: [Span]) -> MomentCounts {
  proved require are_a_leg(references), are_a_leg(others)
  claim are_counts_of(result, references, others)

  var counts = MomentCounts { both: 0, only_reference: 0, only_other: 0, neither: 0 }
  var reference_at: Size = 0, other_at: Size = 0, start = 0
  while reference_at < references.size and other_at < others.size {
    invariant is_at(references, reference_at, start), is_at(others, other_at, start)
    invariant are_counts_before(counts, references, others, start)
    decreases references.size - reference_at + others.size - other_at

    // Neither leg changes until the sooner of these spans ends.
    (reference, other) = (references[reference_at], others[other_at])
    end = min(reference.end(), other.end())
    proof like_moments_count_together(
      references,
      reference.is_stride(),
      others,
      other.is_stride(),
      start,
      end,
    )
    match (reference.is_stride(), other.is_stride()) {
      (true, true) => counts.both += end - start
      (true, false) => counts.only_reference += end - start
      (false, true) => counts.only_other += end - start
      (false, false) => counts.neither += end - start
    }

    if reference.end() == end { reference_at += 1 }
    if other.end() == end { other_at += 1 }
    start = end
  }

  counts
}
