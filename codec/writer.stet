// Writes one leg, as "A leg" in FORMAT.md describes, and chooses each stride's coding.

import ../gait/fitting { Fitter }
import ./numbers { put_number, zigzag }
import ./packing { Packer }
import ./span { Kind, Span, max_duration }
import ./template { Fit, Template, template_bytes }
import ./tolerance { Correction, find_corrections }

// The template is left out unless it saves more than its own size.
pub fn write_leg(samples: [i16], spans: [Span], template: Template?, tolerance: u16) -> List<u8> {
  var out = List<u8>()
  if template is some(typical) {
    out.push(1)
    typical.write(edit out)
    saved = write_spans(samples, spans, Fitter(typical), tolerance, edit out)
    if saved > template_bytes { return out }
    out.clear()
  }

  out.push(0)
  _ = write_spans(samples, spans, none, tolerance, edit out)
  out
}

// Appends the index and the bodies. Returns how many bytes the template saved in the bodies.
fn write_spans(
  samples: [i16],
  spans: [Span],
  fitter: Fitter?,
  tolerance: u16,
  edit out: List<u8>,
) -> Int {
  var coder = Coder { tolerance }, last_duration = 0, saved = 0
  put_number(edit out, spans.size)
  fits = fitter.map(known => known.fit_all(samples, spans)) else []
  for i, span in spans {
    part = samples[span.start..span.end()]
    body_start = coder.bodies.size
    direct_size = coder.plan_direct(part)
    var kind: Kind = if span.is_stride() { :direct_stride } else { :stretch }
    if span.is_stride()
        and fitter is some(known)
        and coder.try_template(part, known.template, fits[i], direct_size) {
      kind = :template_stride
    } else {
      coder.write_direct(part[0])
    }

    body_size = coder.bodies.size - body_start
    put_number(edit out, 4 * Int(zigzag(i32(span.duration - last_duration))) + Int(kind))
    put_number(edit out, body_size)
    saved += direct_size - body_size
    last_duration = span.duration
  }

  out.extend(coder.bodies)
  saved
}

// Collects the bodies, and keeps its working memory from one span to the next.
type Coder {
  tolerance: u16,
  bodies: List<u8> = [],
  predicted: List<i16> = [],
  corrections: List<Correction> = [],
  direct: Packer = Packer.new(),
  fitted: Packer = Packer.new(),
}

// Returns the size of the body that `write_direct` would then write.
fn Coder.plan_direct(edit self, samples: [i16]) -> Int {
  size = samples.size
  @predicted.grow_to(size, 0)
  @corrections.grow_to(size, 0)
  @predicted[..size].fill(samples[0])
  find_corrections(samples, @predicted[..size], @tolerance, edit @corrections[..size])
  @direct.plan(@corrections[..size])
  2 + @direct.byte_count
}

fn Coder.write_direct(edit self, first_sample: i16) {
  @bodies.put_le16(u16.wrap(first_sample))
  @direct.write(edit @bodies)
}

// Writes the stride against the template, and takes that back unless it beats the direct coding.
fn Coder.try_template(
  edit self,
  stride: [i16],
  template: Template,
  fit: Fit,
  direct_size: Int,
) -> Bool {
  require 1 <= stride.size <= max_duration
  claim if result {
    @bodies.size - old @bodies.size < direct_size
  } else {
    @bodies.size <= old @bodies.size
  }

  size = stride.size
  template.predict(fit, edit @predicted[..size])
  find_corrections(stride, @predicted[..size], @tolerance, edit @corrections[..size])
  @fitted.plan(@corrections[..size])

  start = @bodies.size
  fit.write(edit @bodies)
  @fitted.write(edit @bodies)
  if @bodies.size - start < direct_size { return true }
  @bodies.truncate(start)
  false
}
