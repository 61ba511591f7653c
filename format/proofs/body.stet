part of body

pub proof fn coded_span_is_within_tolerance(
  span: StoredSpan,
  joint: [i16],
  template: [i16],
  tolerance: u16,
) {
  require span.codes(joint, template, tolerance)
  claim span.is_sound() and 0 <= span.start <= joint.size - span.duration
  claim every i in 0..span.duration {
    (Int(span.angle(i, template, tolerance)) - joint[span.start + i]).abs() <= tolerance
  }

  claim if span.kind == 2 {
    span.saving(joint, tolerance) > 0
  } else {
    span.saving(joint, tolerance) == 0
  }

  (samples, predicted) = (span.part_of(joint), span.predicted(template))
  unfold span.codes(joint, template, tolerance)
  packing_reads_back(span.rest(), corrections_for(samples, predicted, tolerance))
  prove every i in 0..span.duration {
    (Int(span.angle(i, template, tolerance)) - joint[span.start + i]).abs() <= tolerance
  } by {
    steps_end_within_tolerance(samples[i], predicted[i], tolerance)
  }
}

proof fn steps_end_within_tolerance(sample: i16, predicted: i16, tolerance: u16) {
  spec steps = steps_to(sample, predicted, tolerance)

  claim (Int(angle_after(predicted, steps, tolerance)) - sample).abs() <= tolerance
}
