// Encodes a session one span at a time, and writes out both codings of each to choose between them.

import strides { Options }
import ../../codec/numbers { put_number, zigzag }
import ../../codec/packing { Packer }
import ../../codec/span { Kind, Span }
import ../../codec/tolerance { correction }
import ../../gait/boundaries { Limits }
import ../helpers { sealed }
import ./plain_boundaries { find_spans }
import ./plain_fitting { Fitter }
import ./plain_learning { learn_template }

pub fn plain_encode(legs: [List<i16>], options: Options) -> List<u8> {
  var out = concat(["DOGS", [1]])
  put_number(edit out, options.rate)
  put_number(edit out, options.tolerance)
  put_number(edit out, legs.size)
  for samples in legs { out.extend(plain_leg(samples, options)) }
  sealed(out)
}

fn plain_leg(samples: [i16], options: Options) -> List<u8> {
  limits = Limits {
    shortest: options.shortest_stride.ms() * options.rate / 1000,
    longest: (options.longest_stride.ms() * options.rate / 1000).clamp(1, 65_536),
    smallest_swing: options.smallest_swing,
  }

  spans = find_spans(samples, limits)
  (direct_index, direct) = plain_spans(samples, spans, none, options.tolerance)
  if learn_template(samples, spans) is some(template) {
    (index, fitted) = plain_spans(samples, spans, Fitter(template), options.tolerance)
    var start: List<u8> = [1]
    template.write(edit start)
    if direct.size - fitted.size > 258 { return start + index + fitted }
  }

  concat([[0], direct_index, direct])
}

fn plain_spans(
  samples: [i16],
  spans: [Span],
  fitter: Fitter?,
  tolerance: u16,
) -> (List<u8>, List<u8>) {
  var index = List<u8>(), bodies = List<u8>(), last_duration = 0
  put_number(edit index, spans.size)
  for span in spans {
    part = samples[span.start..span.end()]
    var predicted = List.filled(part.size, part[0]), kind = span.kind, body = List<u8>()
    body.put_le16(u16.wrap(part[0]))
    put_corrections(edit body, part, predicted, tolerance)
    if span.is_stride() and fitter is some(known) {
      fit = known.fit(part)
      known.template.predict(fit, edit predicted)
      var fitted = List<u8>()
      fit.write(edit fitted)
      put_corrections(edit fitted, part, predicted, tolerance)
      if fitted.size < body.size { (body, kind) = (fitted, Kind.template_stride) }
    }

    put_number(edit index, 4 * Int(zigzag(i32(span.duration - last_duration))) + Int(kind))
    put_number(edit index, body.size)
    bodies.extend(body)
    last_duration = span.duration
  }

  (index, bodies)
}

fn put_corrections(edit out: List<u8>, samples: [i16], predicted: [i16], tolerance: u16) {
  var packer = Packer.new()
  packer.plan(List.filled_by(samples.size, i => correction(samples[i], predicted[i], tolerance)))
  packer.write(edit out)
}
