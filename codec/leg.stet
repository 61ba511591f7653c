// Reads one leg's index, and plays its samples on demand.

import ./damage { Damaged }
import ./numbers { from_zigzag, read_number }
import ./packing { unpack }
import ./span { Kind, Span, SpanSize, cover, max_duration }
import ./template { Template, read_fit, read_template }
import ./tolerance { Correction, apply_corrections }

pub type Leg {
  // The count of samples.
  pub readonly size: Size,
  pub readonly spans: List<Span>,
  tolerance: u16,
  template: Template?,
  bodies: List<u8>,

  // Where each span's body starts, and then where the last one ends.
  offsets: List<Size>,
}
  claim cover(@spans, @size)
  claim @offsets.size == @spans.size + 1
  claim every i in 1..@offsets.size { @offsets[i - 1] <= @offsets[i] <= @bodies.size }

// Reads the leg that starts at `at`, and moves past it. It doesn't look inside the bodies.
pub fn read_leg(bytes: [u8], edit at: Int, tolerance: u16) -> Leg fails Damaged {
  has_template = read_number(bytes, edit at, 1) == 1
  template = if has_template { some(read_template(bytes, edit at)) } else { none }
  var spans = List<Span>(), offsets: List<Size> = [0]
  var size: Size = 0, body_end: Size = 0, last_duration = 0
  for _ in 0..read_number(bytes, edit at, bytes.size) {
    header = read_number(bytes, edit at, 8 * max_duration + 3)
    kind = Kind.all.get(header % 4) else fail :malformed
    if kind is :template_stride and not has_template { fail :malformed }
    duration = SpanSize.of(last_duration + from_zigzag(header / 4)) else fail :malformed
    body_end += read_number(bytes, edit at, bytes.size - body_end)
    spans.push(Span { start: size, duration, kind })
    offsets.push(body_end)
    size = Size.of(size + duration) else fail :malformed
    last_duration = duration
  }

  bodies = bytes.slice(at, at + body_end) else fail :malformed
  at += body_end
  Leg { size, spans, tolerance, template, bodies, offsets }
}

// Unpacks the whole leg.
pub fn Leg.samples(self) -> List<i16> fails Damaged {
  claim never panics
  claim terminates
  claim if succeeds { result.size == @size }

  var samples = List.filled(@size, i16(0))
  _ = @play(0, edit samples)
  samples
}

// Fills `out` with the samples from `start` on, and unpacks only the spans that hold them. Returns
// how many it wrote, which is fewer than `out.size` only if the recording ends first.
pub fn Leg.play(self, start: Size, edit out: [i16]) -> Size fails Damaged {
  claim never panics
  claim terminates
  claim if succeeds { result == max(min(out.size, @size - start), 0) }

  end = min(start + out.size, @size)
  if start >= end { return 0 }

  var corrections = List<Correction>()
  for index in @spans.partition_point(span => span.end() <= start)..@spans.size {
    span = @spans[index]
    if span.start >= end { break }
    corrections.grow_to(span.duration, 0)
    if start <= span.start and span.end() <= end {
      @play_span(index, edit out[span.start - start..span.end() - start], edit corrections)
    } else {
      var whole = List.filled(span.duration, i16(0))
      @play_span(index, edit whole, edit corrections)
      (from, to) = (max(start, span.start), min(end, span.end()))
      out[from - start..to - start].copy_from(whole[from - span.start..to - span.start])
    }
  }

  end - start
}

fn Leg.play_span(self, index: Size, edit out: [i16], edit corrections: [Correction]) fails Damaged {
  require index < @spans.size, out.size <= corrections.size

  body = @bodies[@offsets[index]..@offsets[index + 1]]
  var at = 0
  if @spans[index].kind is :template_stride and @template is some(template) {
    template.predict(read_fit(body, edit at), edit out)
  } else {
    out.fill(i16.wrap(body.le16(0) else fail :malformed))
    at = 2
  }

  if at < body.size {
    unpack(body[at..], edit corrections[..out.size])
    apply_corrections(edit out, corrections[..out.size], @tolerance)
  }
}
