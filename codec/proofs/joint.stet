part of joint

// Whether a span is sound, and `out` starts with its angles.
spec fn Joint.is_played(self, index: Int, out: [i16]) -> Bool {
  stored = @stored_span(index)
  stored.is_sound()
    and stored.duration <= out.size
    and every i in 0..stored.duration { out[i] == @angle_in(index, i) }
}

proof fn corrected_span_is_played(joint: Joint, index: Size, out: [i16], predicted: [i16]) {
  spec stored = joint.stored_span(index)
  spec tolerance = stored.tolerance(joint.coding.tolerance)

  require are_corrected(out, predicted, stored.rest(), tolerance, stored.duration)
  require predicted[..stored.duration] == stored.predicted(joint.template_list())
  require stored.kind != 2 or has_fit(stored.body), stored.head_size() <= stored.body.size

  claim joint.is_played(index, out)
}

proof fn span_has_its_samples(joint: Joint, index: Size) {
  require index < joint.spans.size
  claim every sample in joint.spans[index].start..joint.spans[index].end() {
    joint.angle_at(sample) == joint.angle_in(index, sample - joint.spans[index].start)
  }
}

spec fn is_entry(span: Span, bytes: [u8], i: Int) -> Bool {
  span.start == samples_before(bytes, i)
    and span.duration == duration_of(bytes, i)
    and Int(span.kind) == kind_of(bytes, i)
}

proof fn joint_has_what_was_stored(joint: Joint, bytes: [u8]) {
  require joint.template_list() == joint_in(bytes).template, joint.spans.size == span_count(bytes)
  require every i, span in joint.spans { is_entry(span, bytes, i) }
  require every i, offset in joint.coding.offsets { offset == body_offset(bytes, i) }
  require 0 <= bodies_start(bytes) <= bytes.size, joint.coding.bodies.size >= padding
  require joint.coding.bodies[..joint.coding.bodies.size - padding] == bytes[bodies_start(bytes)..]
  claim is_opened_from(joint, joint_in(bytes), joint.coding.tolerance)
}

proof fn four_short_entries(bytes: [u8], i: Int, word: u64) {
  spec at = entry_start(bytes, i)

  require 0 <= i <= span_count(bytes) - 4
  require 0 <= at <= bytes.size - 8, bytes.load_le64(at) == word, word & 0x8080_8080_8080_8080 == 0

  claim entry_start(bytes, i + 4) == at + 8
  claim if has_joint(bytes) { body_offset(bytes, i + 4) <= bytes.size }
  claim body_offset(bytes, i + 4) - body_offset(bytes, i)
    == ((word >> 8) & 127) + ((word >> 24) & 127) + ((word >> 40) & 127) + ((word >> 56) & 127)

  prove every k in 0..8 { bytes[at + k] == (word >> (8 * k)) & 127 }
  short_entry(bytes, i)
  short_entry(bytes, i + 1)
  short_entry(bytes, i + 2)
  short_entry(bytes, i + 3)
  if has_joint(bytes) { entry_is_within_the_joint(bytes, i + 4) }
}

proof fn short_entry(bytes: [u8], i: Int) {
  spec at = entry_start(bytes, i)

  require 0 <= i, 0 <= at <= bytes.size - 2, bytes[at] < 128, bytes[at + 1] < 128

  claim entry_start(bytes, i + 1) == at + 2,
    body_offset(bytes, i + 1) == body_offset(bytes, i) + bytes[at + 1]

  short_number(bytes, at)
  short_number(bytes, at + 1)
}

pub proof fn opened_joint_has_its_spans(joint: Joint, stored: StoredJoint, tolerance: u16) {
  require is_opened_from(joint, stored, tolerance)
  claim joint.spans.size == stored.spans.size and every i, span in joint.spans {
    span.start == stored.spans[i].start
      and span.duration == stored.spans[i].duration
      and Int(span.kind) == stored.spans[i].kind
  }
}

pub proof fn coded_joint_is_within_tolerance(
  joint: Joint,
  stored: StoredJoint,
  samples: [i16],
  tolerance: u16,
) {
  require is_opened_from(joint, stored, tolerance), stored.codes(samples, tolerance)
  claim joint.size == samples.size and joint.is_sound(0, joint.size)
  claim every i, sample in samples { (Int(joint.angle_at(i)) - sample).abs() <= tolerance }

  prove every span in stored.spans { span.is_sound() } by {
    coded_span_is_within_tolerance(span, samples, stored.template, tolerance)
  }

  prove every i, sample in samples { (Int(joint.angle_at(i)) - sample).abs() <= tolerance } by {
    if joint.spans.find_where(span => span.start <= i < span.start + span.duration) is some(index) {
      coded_span_is_within_tolerance(stored.spans[index], samples, stored.template, tolerance)
    }
  }
}

pub proof fn coded_joint_is_small(
  joint: Joint,
  stored: StoredJoint,
  samples: [i16],
  tolerance: u16,
) {
  require is_opened_from(joint, stored, tolerance), stored.codes(samples, tolerance)
  claim every i, span in joint.spans { is_small(joint, i, span, samples, tolerance) } by {
    coded_span_is_within_tolerance(stored.spans[i], samples, stored.template, tolerance)
  }
}

spec fn is_small(joint: Joint, index: Int, span: Span, samples: [i16], tolerance: u16) -> Bool {
  if span.end() > samples.size { return false }
  saving = direct_size_of(samples[span.start..span.end()], tolerance) - body_size(joint, index)
  if span.kind is :template_stride { saving > 0 } else { saving == 0 }
}
