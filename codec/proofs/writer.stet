part of writer

spec fn template_of(fitter: Fitter?) -> [i16] {
  opaque

  claim result.size == if fitter is none { 0 } else { 129 }

  if fitter is some(known) { known.template.list() } else { [] }
}

// Whether these code the spans, and keep their timing.
spec fn all_code(
  stored: [StoredSpan],
  spans: [Span],
  samples: [i16],
  template: [i16],
  tolerance: u16,
) -> Bool {
  stored_is_cut_like_spans(stored, spans)
    and every each in stored { each.codes(samples, template, tolerance) }
}

spec fn Bundle.is_packed(self, duration_before: Int, samples: [i16], tolerance: u16) -> Bool {
  @index == index_bytes(@stored, duration_before)
    and @bodies == body_bytes(@stored)
    and 0 <= @least_saved <= saving_of(@stored, samples, tolerance)
}

spec fn Bundle.is_nth(
  self,
  n: Int,
  spans: [Span],
  samples: [i16],
  template: [i16],
  tolerance: u16,
) -> Bool {
  opaque
  (from, end) = (n * spans_per_bundle, min((n + 1) * spans_per_bundle, spans.size))
  0 <= from < spans.size
    and @is_packed(if n == 0 { 0 } else { spans[from - 1].duration }, samples, tolerance)
    and all_code(@stored, spans[from..end], samples, template, tolerance)
}

spec fn joined(bundles: [Bundle]) -> [StoredSpan] { bundles.flat_map(bundle => bundle.stored) }

proof fn bundles_join(
  bundles: [Bundle],
  spans: [Span],
  samples: [i16],
  template: [i16],
  tolerance: u16,
) {
  require every n, bundle in bundles { bundle.is_nth(n, spans, samples, template, tolerance) }
  decreases bundles.size
  claim all_code(
    joined(bundles),
    spans[..min(bundles.size * spans_per_bundle, spans.size)],
    samples,
    template,
    tolerance,
  )
  claim bundles.flat_map(bundle => bundle.index) == index_bytes(joined(bundles), 0)
  claim bundles.flat_map(bundle => bundle.bodies) == body_bytes(joined(bundles))
  claim bundles.sum(bundle => bundle.least_saved) <= saving_of(joined(bundles), samples, tolerance)

  if bundles.size == 0 { return }
  (earlier, last) = (bundles[..bundles.size - 1], bundles[bundles.size - 1])
  bundles_join(earlier, spans, samples, template, tolerance)
  indexes_join(joined(earlier), last.stored)
}

proof fn sizes_add_up(bundles: [Bundle]) {
  decreases bundles.size
  claim bundles.sum(bundle => bundle.bodies.size) == bundles.flat_map(bundle => bundle.bodies).size

  if bundles.size > 0 { sizes_add_up(bundles[..bundles.size - 1]) }
}

// With no template, the bodies take just what a template would have to beat.
proof fn saving_is_the_difference(
  fitted: [StoredSpan],
  direct: [StoredSpan],
  spans: [Span],
  samples: [i16],
  tolerance: u16,
) {
  require stored_is_cut_like_spans(fitted, spans), all_code(direct, spans, samples, [], tolerance)
  decreases spans.size
  claim saving_of(fitted, samples, tolerance) == body_bytes(direct).size - body_bytes(fitted).size

  if spans.size == 0 { return }
  last = spans.size - 1
  saving_is_the_difference(fitted[..last], direct[..last], spans[..last], samples, tolerance)
  coded_span_is_within_tolerance(direct[last], samples, [], tolerance)
}
