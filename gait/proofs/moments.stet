part of moments

// Whether the span at `at` has the moment, or else the spans end just there.
spec fn is_at(spans: [Span], at: Int, moment: Int) -> Bool {
  span = spans.get(at) else return moment == end_of(spans)
  span.start <= moment < span.end()
}

proof fn like_moments_count_together(
  a: [Span],
  a_strides: Bool,
  b: [Span],
  b_strides: Bool,
  start: Int,
  end: Int,
) {
  require 0 <= start <= end
  require every moment in start..end {
    is_in_stride(a, moment) == a_strides and is_in_stride(b, moment) == b_strides
  }

  decreases end - start
  claim every x: Bool {
    every y: Bool {
      moments_when(a, x, b, y, end) - moments_when(a, x, b, y, start)
        == if x == a_strides and y == b_strides { end - start } else { 0 }
    }
  }

  if start < end {
    like_moments_count_together(a, a_strides, b, b_strides, start, end - 1)
  }
}

pub proof fn counts_can_be_swapped(
  from_a: MomentCounts,
  from_b: MomentCounts,
  a: [Span],
  b: [Span],
) {
  require are_counts_of(from_a, a, b), are_counts_of(from_b, b, a)
  claim from_a == MomentCounts {
    ..from_b,
    only_reference: from_b.only_other,
    only_other: from_b.only_reference,
  }

  end = min(end_of(a), end_of(b))
  prove every x: Bool {
    every y: Bool {
      moments_when(a, x, b, y, end) == moments_when(b, y, a, x, end)
    }
  }
}

pub proof fn moments_follow_the_timing(
  a: [Span],
  a_again: [Span],
  b: [Span],
  b_again: [Span],
  end: Int,
) {
  require spans_are_cut_alike(a, a_again), spans_are_cut_alike(b, b_again)
  decreases end
  claim every x: Bool {
    every y: Bool {
      moments_when(a, x, b, y, end) == moments_when(a_again, x, b_again, y, end)
    }
  }

  if end > 0 {
    moments_follow_the_timing(a, a_again, b, b_again, end - 1)
    prove is_in_stride(a, end - 1) == is_in_stride(a_again, end - 1)
    prove is_in_stride(b, end - 1) == is_in_stride(b_again, end - 1)
  }
}
