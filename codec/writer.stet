// Writes one leg, as "A leg" in FORMAT.md describes.

import parallel
import ../gait/fitting { Fitter }
import ./coder { Coder, max_saving }
import ./numbers { put_number, zigzag }
import ./span { Kind, Span, SpanSize, are_within }
import ./template { Template, template_bytes }

// How many spans a core is given at a time.
const part_size = 1024

// Some spans' entries in the index, and their bodies.
type Part { index: List<u8>, bodies: List<u8>, least_saved: Int }

// A leg's bytes, in pieces so that they're only copied into the file.
pub type PackedLeg { header: List<u8>, parts: List<Part> }

pub fn PackedLeg.size(self) -> Int {
  @header.size + @parts.sum(part => Int(part.index.size)) + @body_bytes()
}

fn PackedLeg.body_bytes(self) -> Int { @parts.sum(part => Int(part.bodies.size)) }

pub fn PackedLeg.write(self, edit out: List<u8>) {
  out.extend(@header)
  for part in @parts { out.extend(part.index) }
  for part in @parts { out.extend(part.bodies) }
}

// The template is left out unless it saves more than its own size.
pub fn pack_leg(samples: [i16], spans: [Span], template: Template?, tolerance: u16) -> PackedLeg {
  proved require are_within(spans, samples.size)

  typical = template else return pack_spans(samples, spans, none, tolerance)
  fitted = pack_spans(samples, spans, Fitter(typical), tolerance)
  if fitted.parts.sum(part => part.least_saved) > template_bytes { return fitted }
  direct = pack_spans(samples, spans, none, tolerance)
  if direct.body_bytes() - fitted.body_bytes() > template_bytes { fitted } else { direct }
}

fn pack_spans(samples: [i16], spans: [Span], fitter: Fitter?, tolerance: u16) -> PackedLeg {
  proved require are_within(spans, samples.size)

  var header = List<u8>()
  put_number(edit header, Int(fitter is not none))
  if fitter is some(known) { known.template.write(edit header) }
  put_number(edit header, spans.size)
  parts = parallel.filled_by(spans.size.ceil_div(part_size), part => {
    duration_before = if part == 0 { 0 } else { spans[part * part_size - 1].duration }
    pack_part(samples, spans.chunk_up_to(part, part_size), duration_before, fitter, tolerance)
  })

  PackedLeg { header, parts }
}

simd fn pack_part(
  samples: [i16],
  spans: [Span],
  duration_before: Size,
  fitter: Fitter?,
  tolerance: u16,
) -> Part {
  proved require are_within(spans, samples.size), spans.size <= part_size

  var longest: SpanSize = 1
  for span in spans { longest = max(longest, span.duration) }
  var coder = Coder(tolerance, longest, spans.sum(span => Int(span.duration)))
  var index = List<u8>()
  var last_duration = duration_before
  index.reserve(3 * spans.size)
  fits = fitter.map(known => known.fit_all(samples, spans)) else []
  for i, span in spans {
    invariant coder.least_saved <= i * max_saving

    (rest, body_start) = (samples[span.start..], coder.size)
    var kind: Kind = if span.is_stride() { :direct_stride } else { :stretch }
    if span.is_stride()
        and fitter is some(known)
        and coder.try_template(rest, span.duration, known.template, fits[i]) {
      kind = :template_stride
    } else {
      coder.add_direct(rest, span.duration)
    }

    put_number(edit index, 4 * Int(zigzag(i32(span.duration - last_duration))) + Int(kind))
    put_number(edit index, coder.size - body_start)
    last_duration = span.duration
  }

  Part { index, bodies: coder.take_bodies(), least_saved: coder.least_saved }
}
