part of writer

spec fn template_of(fitter: Fitter?) -> [i16] {
  opaque

  claim result.size == if fitter is none { 0 } else { 129 }

  if fitter is some(known) { known.template.list() } else { [] }
}

// Whether these code the spans, and keep their timing.
spec fn all_code(
  stored: [StoredSpan],
  spans: [Span],
  samples: [i16],
  template: [i16],
  tolerance: u16,
) -> Bool {
  has_timing(stored, spans) and every each in stored { each.codes(samples, template, tolerance) }
}

spec fn Part.is_packed(self, duration_before: Int, samples: [i16], tolerance: u16) -> Bool {
  @index == index_bytes(@stored, duration_before)
    and @bodies == body_bytes(@stored)
    and 0 <= @least_saved <= saving_of(@stored, samples, tolerance)
}

spec fn Part.is_nth(
  self,
  n: Int,
  spans: [Span],
  samples: [i16],
  template: [i16],
  tolerance: u16,
) -> Bool {
  opaque
  (from, end) = (n * part_size, min((n + 1) * part_size, spans.size))
  0 <= from < spans.size
    and @is_packed(if n == 0 { 0 } else { spans[from - 1].duration }, samples, tolerance)
    and all_code(@stored, spans[from..end], samples, template, tolerance)
}

spec fn joined(parts: [Part]) -> [StoredSpan] { parts.flat_map(part => part.stored) }

proof fn parts_join(parts: [Part], spans: [Span], samples: [i16], template: [i16], tolerance: u16) {
  require every n, part in parts { part.is_nth(n, spans, samples, template, tolerance) }
  decreases parts.size
  claim all_code(
    joined(parts),
    spans[..min(parts.size * part_size, spans.size)],
    samples,
    template,
    tolerance,
  )
  claim parts.flat_map(part => part.index) == index_bytes(joined(parts), 0)
  claim parts.flat_map(part => part.bodies) == body_bytes(joined(parts))
  claim parts.sum(part => part.least_saved) <= saving_of(joined(parts), samples, tolerance)

  if parts.size == 0 { return }
  (earlier, last) = (parts[..parts.size - 1], parts[parts.size - 1])
  parts_join(earlier, spans, samples, template, tolerance)
  indexes_join(joined(earlier), last.stored)
}

proof fn sizes_add_up(parts: [Part]) {
  decreases parts.size
  claim parts.sum(part => part.bodies.size) == parts.flat_map(part => part.bodies).size

  if parts.size > 0 { sizes_add_up(parts[..parts.size - 1]) }
}

// With no template, the bodies take just what a template would have to beat.
proof fn saving_is_the_difference(
  fitted: [StoredSpan],
  direct: [StoredSpan],
  spans: [Span],
  samples: [i16],
  tolerance: u16,
) {
  require has_timing(fitted, spans), all_code(direct, spans, samples, [], tolerance)
  decreases spans.size
  claim saving_of(fitted, samples, tolerance) == body_bytes(direct).size - body_bytes(fitted).size

  if spans.size == 0 { return }
  last = spans.size - 1
  saving_is_the_difference(fitted[..last], direct[..last], spans[..last], samples, tolerance)
  coded_span_is_within_tolerance(direct[last], samples, [], tolerance)
}
