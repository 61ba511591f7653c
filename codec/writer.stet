// Writes one joint, as "A joint" in FORMAT.md describes.

import parallel
import ../format/body { StoredSpan, coded_span_is_within_tolerance }
import ../format/joints {
  StoredJoint, body_bytes, duration_after, header_bytes, index_bytes, index_gains_an_entry,
  indexes_join,
}
import ../gait/fitting { Fitter }
import ./coder { Coder, max_saving }
import ./numbers { put_number, zigzag }
import ./span { Kind, Span, SpanSize, are_within, cover, max_duration }
import ./template { Fit, Template, list_of, template_bytes }

part proofs/writer

// How many spans a core is given at a time.
const spans_per_bundle = 1024

// This is 0 for a joint's first span.
type DurationBefore = Int where 0 <= it <= max_duration

// Some spans' entries in the index, and their bodies.
type Bundle {
  index: List<u8>,
  bodies: List<u8>,
  least_saved: Int,
  stored: ProofOnly<List<StoredSpan>>,
}

// A joint's bytes, in pieces so that they're only copied into the file.
pub type PackedJoint {
  header: List<u8>,
  bundles: List<Bundle>,
  pub readonly stored: ProofOnly<StoredJoint>,
}

// Whether the pieces are the bytes of what's stored. As a claim on the type, its proof would rest
// on `parallel`'s claims, and theirs on it, since both bundles and joints are made in parallel.
pub spec fn PackedJoint.is_laid_out(self) -> Bool {
  opaque
  @header == header_bytes(@stored.template, @stored.spans.size)
    and @bundles.flat_map(bundle => bundle.index) == index_bytes(@stored.spans, 0)
    and @bundles.flat_map(bundle => bundle.bodies) == body_bytes(@stored.spans)
}

pub spec fn stored_in(packed: [PackedJoint]) -> [StoredJoint] { packed.map(each => each.stored) }

pub spec fn are_laid_out(packed: [PackedJoint]) -> Bool {
  every each in packed { each.is_laid_out() }
}

// Whether these are the same strides and stretches, however each stride is coded.
pub spec fn stored_is_cut_like_spans(stored: [StoredSpan], spans: [Span]) -> Bool {
  stored.size == spans.size and every i, span in spans {
    stored[i].start == span.start
      and stored[i].duration == span.duration
      and (stored[i].kind == 0) == (span.kind is :stretch)
  }
}

pub spec fn saving_of(stored: [StoredSpan], samples: [i16], tolerance: u16) -> Int {
  stored.sum(span => span.saving(samples, tolerance))
}

// How much memory to reserve for these joints. A sum that stopped short would still be more than
// any machine has.
pub fn room_for(packed: [PackedJoint], extra: Size) -> Int {
  claim result >= extra

  var room: Int = extra
  for each in packed {
    room = room.saturating_add(each.header.size)
    for bundle in each.bundles {
      room = room.saturating_add(bundle.index.size + bundle.bodies.size)
    }
  }

  room
}

fn PackedJoint.body_bytes(self) -> i128 {
  claim if @is_laid_out() { result == body_bytes(@stored.spans).size }

  proof sizes_add_up(@bundles)
  @bundles.sum(bundle => i128(bundle.bodies.size))
}

pub fn PackedJoint.write(self, edit out: List<u8>) {
  claim if @is_laid_out() { out == old out + @stored.bytes() }

  out.extend(@header)
  for done, bundle in @bundles {
    invariant out == old out + @header + @bundles[..done].flat_map(each => each.index)

    out.extend(bundle.index)
  }

  spec with_index = out
  for done, bundle in @bundles {
    invariant out == with_index + @bundles[..done].flat_map(each => each.bodies)

    out.extend(bundle.bodies)
  }
}

// The template is left out unless it saves more than its own size.
pub fn pack_joint(
  samples: [i16],
  spans: [Span],
  template: Template?,
  tolerance: u16,
) -> PackedJoint {
  proved require cover(spans, samples.size)
  claim result.stored.codes(samples, tolerance)
    and stored_is_cut_like_spans(result.stored.spans, spans)
  claim result.is_laid_out()
  claim result.stored.template.size == 0 or saving_of(result.stored.spans, samples, tolerance) > 258
  claim never panics
  claim terminates

  typical = template else return pack_spans(samples, spans, none, tolerance)
  fitted = pack_spans(samples, spans, Fitter(typical), tolerance)
  if fitted.bundles.sum(bundle => i128(bundle.least_saved)) > template_bytes { return fitted }
  direct = pack_spans(samples, spans, none, tolerance)
  proof saving_is_the_difference(
    fitted.stored.spans, direct.stored.spans, spans, samples, tolerance,
  )
  if direct.body_bytes() - fitted.body_bytes() > template_bytes { fitted } else { direct }
}

fn pack_spans(samples: [i16], spans: [Span], fitter: Fitter?, tolerance: u16) -> PackedJoint {
  proved require cover(spans, samples.size)
  claim result.stored.codes(samples, tolerance)
    and stored_is_cut_like_spans(result.stored.spans, spans)
  claim result.is_laid_out() and result.stored.template == template_of(fitter)
  claim result.bundles.sum(bundle => bundle.least_saved)
    <= saving_of(result.stored.spans, samples, tolerance)
  claim never panics
  claim terminates

  header = header_for(fitter?.template, spans.size)
  bundles = pack_bundles(samples, spans, fitter, tolerance)
  proof bundles_join(bundles, spans, samples, template_of(fitter), tolerance)
  spec stored = StoredJoint { template: template_of(fitter), spans: joined(bundles) }
  PackedJoint { header, bundles, stored: proof_only(stored) }
}

fn header_for(template: Template?, span_count: Size) -> List<u8> {
  claim result == header_bytes(list_of(template), span_count)

  var header = List<u8>()
  put_number(edit header, Int(template is not none))
  if template is some(known) { known.write(edit header) }
  put_number(edit header, span_count)
  header
}

// The parallel loop stands alone, which keeps its proof small.
fn pack_bundles(samples: [i16], spans: [Span], fitter: Fitter?, tolerance: u16) -> List<Bundle> {
  proved require are_within(spans, samples.size)
  claim result.size == spans.size.ceil_div(spans_per_bundle)
  claim every n, bundle in result {
    bundle.is_nth(n, spans, samples, template_of(fitter), tolerance)
  }

  claim never panics
  claim terminates

  parallel.filled_by(
    spans.size.ceil_div(spans_per_bundle),
    n => pack_nth_bundle(samples, spans, n, fitter, tolerance),
  )
}

fn pack_nth_bundle(
  samples: [i16],
  spans: [Span],
  n: Size,
  fitter: Fitter?,
  tolerance: u16,
) -> Bundle {
  require n < spans.size.ceil_div(spans_per_bundle)
  proved require are_within(spans, samples.size)
  claim result.is_nth(n, spans, samples, template_of(fitter), tolerance)

  claim never panics
  claim terminates

  duration_before = if n == 0 { 0 } else { spans[n * spans_per_bundle - 1].duration }
  pack_bundle(samples, spans.chunk_up_to(n, spans_per_bundle), duration_before, fitter, tolerance)
}

simd fn pack_bundle(
  samples: [i16],
  spans: [Span],
  duration_before: DurationBefore,
  fitter: Fitter?,
  tolerance: u16,
) -> Bundle {
  proved require are_within(spans, samples.size), spans.size <= spans_per_bundle
  claim result.is_packed(duration_before, samples, tolerance)
  claim all_code(result.stored, spans, samples, template_of(fitter), tolerance)
  claim never panics
  claim terminates

  var longest: SpanSize = 1
  for span in spans { longest = max(longest, span.duration) }
  var coder = Coder(tolerance, longest, sample_count(spans))
  var index = List<u8>()
  var last_duration = duration_before
  index.reserve(3 * spans.size)
  fits = fitter.map(known => known.fit_all(samples, spans)) else []
  spec var stored: List<StoredSpan> = []
  for i, span in spans {
    invariant coder.least_saved <= i * max_saving
    invariant all_code(stored, spans[..i], samples, template_of(fitter), tolerance)
    invariant index == index_bytes(stored, duration_before), coder.bodies() == body_bytes(stored)
    invariant last_duration == duration_after(stored, duration_before)
    invariant 0 <= coder.least_saved <= saving_of(stored, samples, tolerance)

    body_start = coder.size
    kind = add_body(edit coder, samples, span, fitter, fits, i)
    spec added = stored_as(span, kind, coder.bodies()[body_start..])
    proof index_gains_an_entry(stored, added, duration_before)
    spec stored = stored + [added]
    put_entry(edit index, i32(span.duration - last_duration), kind, coder.size - body_start)
    last_duration = span.duration
  }

  Bundle {
    index,
    bodies: coder.take_bodies(),
    least_saved: coder.least_saved,
    stored: proof_only(stored),
  }
}

inline fn put_entry(edit index: List<u8>, change: i32, kind: Kind, body_size: Size) {
  put_number(edit index, 4 * Int(zigzag(change)) + Int(kind))
  put_number(edit index, body_size)
}

inline fn sample_count(spans: [Span]) -> Size {
  require spans.size <= spans_per_bundle
  claim never panics

  spans.sum(span => Int(span.duration))
}

// Returns how it coded the span, whose fit is `fits[i]` if there's a fitter.
inline fn add_body(
  edit coder: Coder,
  samples: [i16],
  span: Span,
  fitter: Fitter?,
  fits: [Fit],
  i: Size,
) -> Kind {
  proved require span.end() <= samples.size, span.duration <= coder.longest
  proved require coder.least_saved <= spans_per_bundle * max_saving, fitter is none or i < fits.size
  claim coder.bodies().starts_with((old coder).bodies())
  claim stored_as(span, result, coder.bodies()[old coder.size..])
    .codes(samples, template_of(fitter), coder.tolerance)
  claim 0
    <= coder.least_saved - old coder.least_saved
    <= min(
      max_saving,
      stored_as(span, result, coder.bodies()[old coder.size..]).saving(samples, coder.tolerance),
    )
  claim never panics
  claim terminates

  rest = samples[span.start..]
  var kind: Kind = if span.is_stride() { :direct_stride } else { :stretch }
  if span.is_stride()
      and fitter is some(known)
      and coder.try_template(rest, span.duration, known.template, fits[i]) {
    kind = :template_stride
  } else {
    coder.add_direct(rest, span.duration)
  }

  kind
}

pub spec fn stored_as(span: Span, kind: Kind, body: [u8]) -> StoredSpan {
  StoredSpan { start: span.start, duration: span.duration, kind: Int(kind), body }
}

// Writes a joint from bodies that have been coded already.
pub type JointWriter {
  index: List<u8>,
  bodies: List<u8>,
  span_count: Size,
  last_duration: DurationBefore,
  pub readonly stored: ProofOnly<List<StoredSpan>>,
}
  claim @index == index_bytes(@stored, 0), @bodies == body_bytes(@stored)
  claim @span_count == @stored.size, @last_duration == duration_after(@stored, 0)

pub fn JointWriter.new() -> JointWriter {
  claim result.stored.size == 0

  JointWriter { index: [], bodies: [], span_count: 0, last_duration: 0, stored: proof_only([]) }
}

pub fn JointWriter.add(edit self, span: Span, body: [u8]) {
  claim @stored == old @stored + [stored_as(span, span.kind, body)]
  claim never panics

  put_entry(edit @index, i32(span.duration - @last_duration), span.kind, body.size)
  @bodies.extend(body)
  @span_count += 1
  @last_duration = span.duration
  @stored = proof_only(@stored + [stored_as(span, span.kind, body)])
}

pub fn JointWriter.finish(take self, template: Template?) -> PackedJoint {
  spec stored = StoredJoint { template: list_of(template), spans: old @stored }

  claim result.is_laid_out() and result.stored == stored

  PackedJoint {
    header: header_for(template, @span_count),
    bundles: [Bundle { index: take @index, bodies: take @bodies, least_saved: 0, stored: @stored }],
    stored: proof_only(stored),
  }
}
