// Encodes a session one span at a time, and writes out both codings of each to choose between them.

import strides { Options, RecordedLeg }
import ../../codec/numbers { put_number, zigzag }
import ../../codec/packing { Packer }
import ../../codec/span { Kind, Span }
import ../../codec/tolerance { correction }
import ../../gait/boundaries { Limits }
import ../helpers { sealed }
import ./plain_boundaries { find_spans }
import ./plain_fitting { Fitter }
import ./plain_learning { learn_template }

pub fn plain_encode(legs: [List<i16>], options: Options) -> List<u8> {
  var out = concat(["DOGS", [1]])
  put_number(edit out, options.rate)
  put_number(edit out, options.tolerance)
  put_number(edit out, legs.size)
  for samples in legs {
    out.extend(plain_joint(samples, found_in(samples, options), options))
  }

  sealed(out)
}

pub fn plain_encode_joints(legs: [RecordedLeg], options: Options) -> List<u8> {
  var out = concat(["DOGS", [2]]), list = List<u8>()
  put_number(edit out, options.rate)
  put_number(edit out, options.tolerance)
  put_number(edit out, legs.sum(leg => Int(leg.joints.size)))
  put_number(edit list, legs.size)
  for leg in legs {
    (spans, source) = match leg.timed_by {
      :lead(lead) => (found_in(leg.joints[lead], options), lead + 1)
      :strikes(strikes) => (struck_in(strikes, leg.joints[0].size, options), 0)
    }

    for samples in leg.joints { out.extend(plain_joint(samples, spans, options)) }
    put_number(edit list, leg.joints.size)
    put_number(edit list, source)
  }

  sealed(out + list)
}

// Asks of each sample in turn whether a stride starts there.
fn struck_in(strikes: [Int], size: Size, options: Options) -> List<Span> {
  shortest = options.shortest_stride.ms() * options.rate / 1000
  longest = options.longest_stride.ms() * options.rate / 1000
  var spans = List<Span>(), start = 0
  while start < size {
    if strikes.find(start) is some(i)
        and strikes.get(i + 1) is some(next)
        and shortest <= next - start <= min(longest, 65_536) {
      spans.push(Span { start, duration: next - start, kind: :direct_stride })
    } else if spans.last() is some(last) and not last.is_stride() and last.duration < 512 {
      spans[spans.size - 1].duration += 1
    } else {
      spans.push(Span { start, duration: 1, kind: :stretch })
    }

    start = spans[spans.size - 1].end()
  }

  spans
}

fn found_in(samples: [i16], options: Options) -> List<Span> {
  limits = Limits {
    shortest: options.shortest_stride.ms() * options.rate / 1000,
    longest: (options.longest_stride.ms() * options.rate / 1000).clamp(1, 65_536),
    smallest_swing: options.smallest_swing,
  }

  find_spans(samples, limits)
}

fn plain_joint(samples: [i16], spans: [Span], options: Options) -> List<u8> {
  (direct_index, direct) = plain_spans(samples, spans, none, options.tolerance)
  if learn_template(samples, spans) is some(template) {
    (index, fitted) = plain_spans(samples, spans, Fitter(template), options.tolerance)
    var start: List<u8> = [1]
    template.write(edit start)
    if direct.size - fitted.size > 258 { return start + index + fitted }
  }

  concat([[0], direct_index, direct])
}

fn plain_spans(
  samples: [i16],
  spans: [Span],
  fitter: Fitter?,
  tolerance: u16,
) -> (List<u8>, List<u8>) {
  var index = List<u8>(), bodies = List<u8>(), last_duration = 0
  put_number(edit index, spans.size)
  for span in spans {
    own = samples[span.start..span.end()]
    var predicted = List.filled(own.size, own[0]), kind = span.kind, body = List<u8>()
    body.put_le16(u16.wrap(own[0]))
    put_corrections(edit body, own, predicted, tolerance)
    if span.is_stride() and fitter is some(known) {
      fit = known.fit(own)
      known.template.predict(fit, edit predicted)
      var fitted = List<u8>()
      fit.write(edit fitted)
      put_corrections(edit fitted, own, predicted, tolerance)
      if fitted.size < body.size { (body, kind) = (fitted, Kind.template_stride) }
    }

    put_number(edit index, 4 * Int(zigzag(i32(span.duration - last_duration))) + Int(kind))
    put_number(edit index, body.size)
    bodies.extend(body)
    last_duration = span.duration
  }

  (index, bodies)
}

fn put_corrections(edit out: List<u8>, samples: [i16], predicted: [i16], tolerance: u16) {
  var packer = Packer.new()
  packer.plan(List.filled_by(samples.size, i => correction(samples[i], predicted[i], tolerance)))
  packer.write(edit out)
}
