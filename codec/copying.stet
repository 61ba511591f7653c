// Copies part of an opened leg, so that it plays just the samples that it did. They're already up
// to the tolerance from the recording, so to encode them again could take them twice as far.

import ./coder { Coder }
import ./cut { Cut, cut_spans }
import ./damage { Damaged }
import ./joint { Joint, exact_flag }
import ./leg { Leg }
import ./span { Span }
import ./writer { JointWriter, PackedJoint }

// How many samples are unpacked at a time, to look for damage.
const test_size = 1 << 18

// `tolerance` is that of the file that the joints are for.
pub fn copy_leg(leg: Leg, start: Size, length: Size, tolerance: u16) -> List<PackedJoint>
    fails Damaged {
  (from, end) = (min(start, leg.size), min(start + length, leg.size))
  for j in 0..leg.joint_count() {
    // The same bodies would play other angles in a file of another tolerance.
    if leg.joint(j).tolerance() != tolerance { fail :malformed }
    test_samples(leg.joint(j), from, end)
  }

  cut = cut_spans(leg.spans, from, end - from)
  var packed = List<PackedJoint>()
  for j in 0..leg.joint_count() { packed.push(copy_joint(leg.joint(j), from, cut)) }
  packed
}

// Fails as playing them would, but never holds them all.
fn test_samples(joint: Joint, start: Size, end: Size) fails Damaged {
  var played = List.filled(min(test_size, end - start), i16(0)), at = start
  while at < end {
    at += joint.play(at, edit played[..min(played.size, end - at)])
  }
}

fn copy_joint(joint: Joint, start: Size, cut: Cut) -> PackedJoint fails Damaged {
  var writer = JointWriter.new(), uses_template = false
  for i, span in cut.spans {
    if cut.origins[i] is some(origin) {
      kind = joint.spans[origin].kind
      writer.add(Span { ..span, kind }, joint.body(origin))
      if kind is :template_stride { uses_template = true }
    } else {
      var samples = List.filled(span.duration, i16(0))
      _ = joint.play(start + span.start, edit samples)
      writer.add(span, exact_body(samples))
    }
  }

  writer.finish(if uses_template { joint.template() } else { none })
}

fn exact_body(samples: [i16]) -> List<u8> {
  var coder = Coder(0, samples.size)
  coder.add_direct(samples, samples.size)
  var body = coder.take_bodies()
  body.insert(2, exact_flag)
  body
}
