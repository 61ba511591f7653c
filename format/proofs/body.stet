part of body

pub proof fn coded_span_is_within_tolerance(
  span: StoredSpan,
  joint: [i16],
  template: [i16],
  tolerance: u16,
) {
  require span.codes(joint, template, tolerance)
  claim span.is_sound() and 0 <= span.start <= joint.size - span.duration
  claim every i in 0..span.duration {
    (Int(span.angle(i, template, tolerance)) - joint[span.start + i]).abs() <= tolerance
  }

  claim if span.kind == 2 {
    span.saving(joint, tolerance) > 0
  } else {
    span.saving(joint, tolerance) == 0
  }

  (samples, predicted) = (span.own_samples(joint), span.predicted(template))
  unfold span.codes(joint, template, tolerance)
  if span.kind != 2 { direct_body_has_no_flag(span.body, samples, tolerance) }
  packing_reads_back(span.rest(), corrections_for(samples, predicted, tolerance))
  prove every i in 0..span.duration {
    (Int(span.angle(i, template, tolerance)) - joint[span.start + i]).abs() <= tolerance
  } by {
    steps_end_within_tolerance(samples[i], predicted[i], tolerance)
  }
}

// The flag would be an order of 3.
proof fn direct_body_has_no_flag(body: [u8], samples: [i16], tolerance: u16) {
  require is_direct_body(body, samples, tolerance), samples.size <= 65_536
  claim body.get(2) != 255

  packing_reads_back(body[2..], direct_corrections(samples, tolerance))
}

proof fn steps_end_within_tolerance(sample: i16, predicted: i16, tolerance: u16) {
  spec steps = steps_to(sample, predicted, tolerance)

  claim (Int(angle_after(predicted, steps, tolerance)) - sample).abs() <= tolerance
}

pub proof fn exact_span_has_its_samples(
  span: StoredSpan,
  samples: [i16],
  template: [i16],
  tolerance: u16,
) {
  require span.kind == 0, span.duration == samples.size <= 65_536, is_exact_body(span.body, samples)
  claim span.is_sound()
    and every i, sample in samples { span.angle(i, template, tolerance) == sample }

  predicted = span.predicted(template)
  packing_reads_back(span.rest(), corrections_for(samples, predicted, 0))
}
