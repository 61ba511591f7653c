part of timing

pub proof fn counts_follow_the_timing(
  first: Comparison?,
  second: Comparison?,
  a: [Span],
  a_again: [Span],
  b: [Span],
  b_again: [Span],
) {
  require spans_are_cut_alike(a, a_again), spans_are_cut_alike(b, b_again)
  require sums_up(first, a, b), sums_up(second, a_again, b_again)
  claim first?.in_stride == second?.in_stride

  pairs_follow_the_timing(a, a_again, b, b_again)
  prove end_of(a) == end_of(a_again) and end_of(b) == end_of(b_again)
  moments_follow_the_timing(a, a_again, b, b_again, min(end_of(a), end_of(b)))
}

proof fn pairs_follow_the_timing(a: [Span], a_again: [Span], b: [Span], b_again: [Span]) {
  require spans_are_cut_alike(a, a_again), spans_are_cut_alike(b, b_again)
  decreases b.size
  claim all_pairs(a, b).size == all_pairs(a_again, b_again).size

  last = b.size - 1
  if last >= 0 {
    pairs_follow_the_timing(a, a_again, b[..last], b_again[..last])
    a_spans_pairs_follow_the_timing(a, a_again, b[last], b_again[last])
  }
}

proof fn a_spans_pairs_follow_the_timing(a: [Span], a_again: [Span], span: Span, again: Span) {
  require spans_are_cut_alike(a, a_again)
  require span.start == again.start, span.is_stride() == again.is_stride()
  decreases a.size
  claim pairs_with(a, span).size == pairs_with(a_again, again).size

  last = a.size - 1
  if last >= 0 {
    a_spans_pairs_follow_the_timing(a[..last], a_again[..last], span, again)
  }
}
