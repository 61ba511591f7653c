// Copies part of an opened leg, so that it plays just the samples that it did. They're already up
// to the tolerance from the recording, so to encode them again could take them twice as far.

import ../format/body { is_exact_body }
import ../format/joints { StoredJoint }
import ./coder { Coder }
import ./cut { Cut, cut_spans, no_stride_is_past_the_end, strides_inside }
import ./damage { Damaged }
import ./file_writer { PackedLeg, StoredLeg }
import ./joint { Joint, exact_span_is_a_copy, is_copy_of, whole_span_is_a_copy }
import ./leg { Leg }
import ./span { Span, are_within, cover, exact_flag, max_duration, strides_in }
import ./writer { JointWriter, PackedJoint, are_laid_out, stored_is_cut_like_spans, stored_as }

// How many samples are unpacked at a time, to look for damage.
const test_size = 1 << 18

// Whether each joint has the file's tolerance, and would play these samples.
pub spec fn can_copy(leg: Leg, start: Int, length: Int, tolerance: u16) -> Bool {
  every j in 0..leg.joint_count() {
    leg.joint(j).tolerance() == tolerance and leg.joint(j).is_sound(start, start + length)
  }
}

pub spec fn size_of_part(leg: Leg, start: Size, length: Size) -> Size {
  max(min(length, leg.size - start), 0)
}

pub spec fn spans_of_part(leg: Leg, start: Size, length: Size) -> [Span] {
  cut_spans(leg.spans, start, size_of_part(leg, start, length)).spans
}

// Whether it's that part of one of the leg's joints.
pub spec fn is_copy(stored: StoredJoint, leg: Leg, j: Int, start: Size, length: Size) -> Bool {
  0 <= j < leg.joint_count()
    and is_copy_of(stored, leg.joint(j), start, size_of_part(leg, start, length))
    and stored_is_cut_like_spans(stored.spans, spans_of_part(leg, start, length))
    and strides_in(spans_of_part(leg, start, length))
      == strides_inside(leg.spans, start, start + length)
}

pub spec fn is_copy_of_leg(stored: StoredLeg, leg: Leg, start: Size, length: Size) -> Bool {
  stored.source == leg.timed_by.number()
    and stored.joints.size == leg.joint_count()
    and every j, each in stored.joints { is_copy(each, leg, j, start, length) }
}

// `tolerance` is that of the file that the joints are for.
pub fn copy_leg(leg: Leg, start: Size, length: Size, tolerance: u16) -> PackedLeg fails Damaged {
  claim succeeds == can_copy(leg, start, length, tolerance)
  claim if succeeds {
    result.is_writable() and is_copy_of_leg(result.stored(), leg, start, length)
  }

  claim never panics
  claim terminates

  size = max(min(length, leg.size - start), 0)
  for j in 0..leg.joint_count() {
    invariant every k in 0..j {
      leg.joint(k).tolerance() == tolerance and leg.joint(k).is_sound(start, start + length)
    }

    // The same bodies would play other angles in a file of another tolerance.
    if leg.joint(j).tolerance() != tolerance { fail :malformed }
    test_samples(leg.joint(j), start, size)
  }

  cut = cut_spans(leg.spans, start, size)
  proof no_stride_is_past_the_end(leg.spans, leg.size, start, length)
  var packed = List<PackedJoint>()
  for j in 0..leg.joint_count() {
    invariant packed.size == j, are_laid_out(packed)
    invariant every k, each in packed {
      is_copy_of(each.stored, leg.joint(k), start, size)
        and stored_is_cut_like_spans(each.stored.spans, cut.spans)
    }

    packed.push(copy_joint(leg.joint(j), start, size, cut))
  }

  PackedLeg { joints: packed, timed_by: leg.timed_by }
}

// Fails as playing them would, but never holds them all.
fn test_samples(joint: Joint, start: Size, size: Size) fails Damaged {
  proved require size == 0 or start + size <= joint.size
  claim succeeds == joint.is_sound(start, start + size)
  claim never panics
  claim terminates

  var played = List.filled(min(test_size, size), i16(0))
  for batch in 0..size.ceil_div(test_size) {
    invariant joint.is_sound(start, start + min(batch * test_size, size))

    done = batch * test_size
    _ = joint.play(start + done, edit played[..min(test_size, size - done)])
  }
}

fn copy_joint(joint: Joint, start: Size, size: Size, cut: Cut) -> PackedJoint fails Damaged {
  proved require size == 0 or start + size <= joint.size, joint.is_sound(start, start + size)
  proved require cover(cut.spans, size),
    are_within(cut.spans, size),
    cut.is_from(joint.spans, start)
  claim succeeds
    and result.is_laid_out()
    and stored_is_cut_like_spans(result.stored.spans, cut.spans)
  claim succeeds and is_copy_of(result.stored, joint, start, size)
  claim never panics
  claim terminates

  var writer = JointWriter.new(), uses_template = false
  for i, span in cut.spans {
    invariant stored_is_cut_like_spans(writer.stored, cut.spans[..i])
    invariant every each in writer.stored {
      joint.has_copy(each, start) and 0 <= each.kind <= 1 + Int(uses_template)
    }

    invariant not uses_template or joint.template_list().size == 129

    if cut.origins[i] is some(origin) {
      kind = joint.spans[origin].kind
      proof whole_span_is_a_copy(joint, origin, stored_as(span, kind, joint.body(origin)), start)
      writer.add(Span { ..span, kind }, joint.body(origin))
      if kind is :template_stride { uses_template = true }
    } else {
      var samples = List.filled(span.duration, i16(0))
      _ = joint.play(start + span.start, edit samples)
      body = exact_body(samples)
      proof exact_span_is_a_copy(joint, samples, stored_as(span, span.kind, body), start)
      writer.add(span, body)
    }
  }

  writer.finish(if uses_template { joint.template() } else { none })
}

fn exact_body(samples: [i16]) -> List<u8> {
  proved require 1 <= samples.size <= max_duration
  claim is_exact_body(result, samples)
  claim never panics
  claim terminates

  var coder = Coder(0, samples.size)
  coder.add_direct(samples, samples.size)
  var body = coder.take_bodies()
  body.insert(2, exact_flag)
  body
}
