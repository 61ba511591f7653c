// An opened leg, which has one or more joints with the same strides and stretches.

import ../format/joints { is_joint, joint_in, samples_in }
import ../format/legs {
  stored_spans_are_cut_alike, first_joint, has_nth_leg, is_leg_list, joints_of, leg_count,
  source_of,
}
import ../format/sessions {
  has_nth_joint, is_within, joint_bytes, joint_count, joint_of_leg, joints_can_be_tested_alone,
  joints_of_leg_are_cut_alike, leg_list, legs_in,
}
import ../format/varints { numbers_end }
import ./damage { Damaged }
import ./joint { Coding, Joint, OwnedJoint, is_opened_from, opened_joint_has_its_spans, read_joint }
import ./numbers { read_number }
import ./span { Span, opened_spans_are_cut_alike, spans_are_cut_alike }

part proofs/leg

// What gave a leg its strides: one of its own joints, or paw strikes.
pub type Source = lead(Size) | strikes

// The number that a file has for it.
pub spec fn Source.number(self) -> Int {
  if self is :lead(lead) { lead + 1 } else { 0 }
}

pub type Leg {
  // The count of samples in each joint.
  pub readonly size: Size,
  pub readonly timed_by: Source,

  // These two are the first joint's. The box keeps a file of empty legs within README.md's memory,
  // since legs that are read in parallel are held twice for a moment.
  pub readonly spans: List<Span>,
  coding: Box<Coding>,
  later_joints: List<OwnedJoint>,
}
  claim @coding.fits(@spans, @size)
  claim every each in @later_joints { spans_are_cut_alike(@spans, each.borrowed().spans) }
  claim @timed_by.number() <= 1 + @later_joints.size

pub fn Leg.joint_count(self) -> Size { 1 + @later_joints.size }

// The joints are in the order that they were given, from 0.
pub inline fn Leg.joint(self, index: Size) -> Joint {
  require index < @joint_count()
  claim result.size == @size and spans_are_cut_alike(@spans, result.spans)
  claim index > 0 or result.spans == @spans

  if index == 0 { Joint(@size, @spans, @coding) } else { @later_joints[index - 1].borrowed() }
}

// Unpacks the first joint.
pub fn Leg.samples(self) -> List<i16> fails Damaged {
  claim succeeds == @joint(0).is_sound(0, @size)
  claim if succeeds {
    result.size == @size and every i, angle in result { angle == @joint(0).angle_at(i) }
  }

  claim never panics
  claim terminates

  @joint(0).samples()
}

// Plays the first joint, as `Joint.play` says.
pub fn Leg.play(self, start: Size, edit out: [i16]) -> Size fails Damaged {
  claim succeeds == @joint(0).is_sound(start, start + out.size)
  claim if succeeds { result == max(min(out.size, @size - start), 0) }
  claim if succeeds {
    every i, angle in out {
      angle == if i < result { @joint(0).angle_at(start + i) } else { (old out)[i] }
    }
  }

  claim never panics
  claim terminates

  @joint(0).play(start, edit out)
}

// Which of a file's joints are one leg's.
pub data LegEntry { first: Size, count: Size, source: Source }

// Reads "The legs" in FORMAT.md, which take no bytes in version 1.
pub fn read_leg_list(list: [u8], count_of_joints: Size) -> List<LegEntry> fails Damaged {
  claim succeeds == is_leg_list(list, count_of_joints)
  claim if succeeds { are_entries(result, list, count_of_joints) }

  if list.is_empty() {
    return List.filled_by(count_of_joints, first => LegEntry { first, count: 1, source: :lead(0) })
  }

  var entries = List<LegEntry>(), at = 0, first: Size = 0
  count_of_legs = read_number(list, edit at, count_of_joints)
  for done in 0..count_of_legs {
    invariant entries.size == done, at == numbers_end(list, 0, 2 * done + 1)
    invariant first == first_joint(list, done), first <= count_of_joints
    invariant every n in 0..done { has_nth_leg(list, n, count_of_joints) }

    count = read_number(list, edit at, count_of_joints - first)
    if count == 0 { fail :malformed }
    number = read_number(list, edit at, count)
    source: Source = if number == 0 { :strikes } else { :lead(number - 1) }
    entries.push(LegEntry { first, count, source })
    first += count
  }

  if first != count_of_joints or at != list.size { fail :malformed }
  entries
}

// `packed` has the bytes of each of the file's joints.
pub fn read_leg(packed: [[u8]], entry: LegEntry, tolerance: u16) -> Leg fails Damaged {
  proved require entry.count >= 1, entry.first + entry.count <= packed.size
  proved require entry.source.number() <= entry.count
  claim succeeds == is_leg(packed, entry)
  claim if succeeds { is_read_from(result, packed, entry, tolerance) }

  own = packed[entry.first..entry.first + entry.count]
  (size, spans, coding) = read_joint(own[0], tolerance).into_fields()
  later_joints = own[1..].map(bytes => read_joint(bytes, tolerance))
  proof every_joint_is_timed_as_stored(Joint(size, spans, coding), later_joints, own, tolerance)
  if later_joints.any(each => not opened_spans_are_cut_alike(spans, each.borrowed().spans)) {
    fail :malformed
  }

  Leg { size, timed_by: entry.source, spans, coding: Box.of(coding), later_joints }
}
