part of joint

// Whether a span is sound, and `out` starts with its angles.
spec fn Joint.is_played(self, index: Int, out: [i16]) -> Bool {
  stored = @stored_span(index)
  stored.is_sound()
    and stored.duration <= out.size
    and every i in 0..stored.duration { out[i] == @angle_in(index, i) }
}

proof fn corrected_span_is_played(joint: Joint, index: Size, out: [i16], predicted: [i16]) {
  spec stored = joint.stored_span(index)
  spec tolerance = stored.tolerance(joint.coding.tolerance)

  require are_corrected(out, predicted, stored.rest(), tolerance, stored.duration)
  require predicted[..stored.duration] == stored.predicted(joint.template_list())
  require stored.kind != 2 or has_fit(stored.body), stored.head_size() <= stored.body.size

  claim joint.is_played(index, out)
}

proof fn span_has_its_samples(joint: Joint, index: Size) {
  require index < joint.spans.size
  claim every sample in joint.spans[index].start..joint.spans[index].end() {
    joint.angle_at(sample) == joint.angle_in(index, sample - joint.spans[index].start)
  }
}

spec fn is_entry(span: Span, bytes: [u8], i: Int) -> Bool {
  span.start == samples_before(bytes, i)
    and span.duration == duration_of(bytes, i)
    and Int(span.kind) == kind_of(bytes, i)
}

proof fn joint_has_what_was_stored(joint: Joint, bytes: [u8]) {
  require joint.template_list() == joint_in(bytes).template, joint.spans.size == span_count(bytes)
  require every i, span in joint.spans { is_entry(span, bytes, i) }
  require every i, offset in joint.coding.offsets { offset == body_offset(bytes, i) }
  require 0 <= bodies_start(bytes) <= bytes.size, joint.coding.bodies.size >= padding
  require joint.coding.bodies[..joint.coding.bodies.size - padding] == bytes[bodies_start(bytes)..]
  claim is_opened_from(joint, joint_in(bytes), joint.coding.tolerance)
}

proof fn four_short_entries(bytes: [u8], i: Int, word: u64) {
  spec at = entry_start(bytes, i)

  require 0 <= i <= span_count(bytes) - 4
  require 0 <= at <= bytes.size - 8, bytes.load_le64(at) == word, word & 0x8080_8080_8080_8080 == 0

  claim entry_start(bytes, i + 4) == at + 8
  claim if has_joint(bytes) { body_offset(bytes, i + 4) <= bytes.size }
  claim body_offset(bytes, i + 4) - body_offset(bytes, i)
    == ((word >> 8) & 127) + ((word >> 24) & 127) + ((word >> 40) & 127) + ((word >> 56) & 127)

  prove every k in 0..8 { bytes[at + k] == (word >> (8 * k)) & 127 }
  short_entry(bytes, i)
  short_entry(bytes, i + 1)
  short_entry(bytes, i + 2)
  short_entry(bytes, i + 3)
  if has_joint(bytes) { entry_is_within_the_joint(bytes, i + 4) }
}

proof fn short_entry(bytes: [u8], i: Int) {
  spec at = entry_start(bytes, i)

  require 0 <= i, 0 <= at <= bytes.size - 2, bytes[at] < 128, bytes[at + 1] < 128

  claim entry_start(bytes, i + 1) == at + 2,
    body_offset(bytes, i + 1) == body_offset(bytes, i) + bytes[at + 1]

  short_number(bytes, at)
  short_number(bytes, at + 1)
}

pub proof fn opened_joint_has_its_spans(joint: Joint, stored: StoredJoint, tolerance: u16) {
  require is_opened_from(joint, stored, tolerance)
  claim joint.spans.size == stored.spans.size and every i, span in joint.spans {
    span.start == stored.spans[i].start
      and span.duration == stored.spans[i].duration
      and Int(span.kind) == stored.spans[i].kind
  }
}

pub proof fn coded_joint_is_within_tolerance(
  joint: Joint,
  stored: StoredJoint,
  samples: [i16],
  tolerance: u16,
) {
  require is_opened_from(joint, stored, tolerance), stored.codes(samples, tolerance)
  claim joint.size == samples.size and joint.is_sound(0, joint.size)
  claim every i, sample in samples { (Int(joint.angle_at(i)) - sample).abs() <= tolerance }

  prove every span in stored.spans { span.is_sound() } by {
    coded_span_is_within_tolerance(span, samples, stored.template, tolerance)
  }

  prove every i, sample in samples { (Int(joint.angle_at(i)) - sample).abs() <= tolerance } by {
    if joint.spans.find_where(span => span.start <= i < span.start + span.duration) is some(index) {
      coded_span_is_within_tolerance(stored.spans[index], samples, stored.template, tolerance)
    }
  }
}

pub proof fn coded_joint_is_small(
  joint: Joint,
  stored: StoredJoint,
  samples: [i16],
  tolerance: u16,
) {
  require is_opened_from(joint, stored, tolerance), stored.codes(samples, tolerance)
  claim every i, span in joint.spans { is_small(joint, i, span, samples, tolerance) } by {
    coded_span_is_within_tolerance(stored.spans[i], samples, stored.template, tolerance)
  }
}

spec fn is_small(joint: Joint, index: Int, span: Span, samples: [i16], tolerance: u16) -> Bool {
  if span.end() > samples.size { return false }
  saving = direct_size_of(samples[span.start..span.end()], tolerance) - body_size(joint, index)
  if span.kind is :template_stride { saving > 0 } else { saving == 0 }
}

// Whether a span plays what the joint does `start` samples later. A stride has to be coded as it is
// there, too.
internal spec fn Joint.has_copy(self, span: StoredSpan, start: Int) -> Bool {
  opaque
  span.is_sound()
    and (every i in 0..span.duration {
      span.angle(i, @template_list(), @coding.tolerance) == @angle_at(start + span.start + i)
    })
    and every index, own in @spans {
      if span.kind != 0 and own.start == start + span.start {
        Int(own.kind) == span.kind and body_size(self, index) == span.body.size
      }
    }
}

internal proof fn whole_span_is_a_copy(joint: Joint, index: Size, span: StoredSpan, start: Int) {
  require index < joint.spans.size, joint.spans[index].start == start + span.start
  require joint.is_sound(joint.spans[index].start, joint.spans[index].end())
  require span.duration == joint.spans[index].duration, span.kind == Int(joint.spans[index].kind)
  require span.body == joint.body(index)
  claim joint.has_copy(span, start), span.kind != 2 or joint.template_list().size == 129
}

internal proof fn exact_span_is_a_copy(joint: Joint, samples: [i16], span: StoredSpan, start: Int) {
  require span.kind == 0, span.duration == samples.size <= 65_536, is_exact_body(span.body, samples)
  require every i, sample in samples { sample == joint.angle_at(start + span.start + i) }
  claim joint.has_copy(span, start)

  exact_span_has_its_samples(span, samples, joint.template_list(), joint.coding.tolerance)
}

// Whether what's stored is so many of the joint's samples, from `start` on.
pub spec fn is_copy_of(stored: StoredJoint, joint: Joint, start: Int, size: Int) -> Bool {
  opaque

  claim if result {
    stored.is_storable() and end_before(stored.spans, stored.spans.size) == size
  }

  stored.is_storable()
    and end_before(stored.spans, stored.spans.size) == size
    and every span in stored.spans {
      joint.has_copy(span, start) and (span.kind != 2 or stored.template == joint.template_list())
    }
}

// Whether each of a part's strides is coded as the joint's that starts at the same moment.
pub spec fn has_same_coding(saved: Joint, joint: Joint, start: Int) -> Bool {
  every i, span in saved.spans {
    every index, own in joint.spans {
      if span.is_stride() and own.start == start + span.start {
        own.kind == span.kind and body_size(joint, index) == body_size(saved, i)
      }
    }
  }
}

pub proof fn a_copy_plays_the_same(
  saved: Joint,
  stored: StoredJoint,
  joint: Joint,
  start: Int,
  size: Int,
) {
  require is_opened_from(saved, stored, joint.coding.tolerance),
    is_copy_of(stored, joint, start, size)
  claim saved.size == size and saved.is_sound(0, size) and has_same_coding(saved, joint, start)
  claim every i in 0..size { saved.angle_at(i) == joint.angle_at(start + i) }

  prove every i in 0..size { saved.angle_at(i) == joint.angle_at(start + i) } by {
    cover_has_every_sample(saved.spans, size, i)
    if saved.spans.find_where(span => span.start <= i < span.start + span.duration) is some(index) {
      prove joint.has_copy(stored.spans[index], start)
    }
  }
}
