// An opened leg, which has one or more joints with the same strides and stretches.

import ./damage { Damaged }
import ./joint { Coding, Joint, OwnedJoint, read_joint }
import ./numbers { read_number }
import ./span { Span, keep_time, have_same_timing }

// What gave a leg its strides: one of its own joints, or paw strikes.
pub type Source = lead(Size) | strikes

pub type Leg {
  // The count of samples in each joint.
  pub readonly size: Size,
  pub readonly timed_by: Source,

  // These two are the first joint's. The box keeps a file of empty legs within README.md's memory,
  // since legs that are read in parallel are held twice for a moment.
  pub readonly spans: List<Span>,
  coding: Box<Coding>,
  later_joints: List<OwnedJoint>,
}
  claim @coding.fits(@spans, @size)
  claim every each in @later_joints { have_same_timing(@spans, each.borrowed().spans) }

pub fn Leg.joint_count(self) -> Size { 1 + @later_joints.size }

// The joints are in the order that they were given, from 0.
pub inline fn Leg.joint(self, index: Size) -> Joint {
  require index < @joint_count()

  if index == 0 { Joint(@size, @spans, @coding) } else { @later_joints[index - 1].borrowed() }
}

// Unpacks the first joint.
pub fn Leg.samples(self) -> List<i16> fails Damaged {
  claim never panics
  claim terminates

  @joint(0).samples()
}

// Plays the first joint, as `Joint.play` says.
pub fn Leg.play(self, start: Size, edit out: [i16]) -> Size fails Damaged {
  claim never panics
  claim terminates

  @joint(0).play(start, edit out)
}

// Which of a file's joints are one leg's.
pub data LegEntry { first: Size, count: Size, source: Source }

// Reads "The legs" in FORMAT.md, which take no bytes in version 1.
pub fn read_leg_list(list: [u8], joint_count: Size) -> List<LegEntry> fails Damaged {
  if list.is_empty() {
    return List.filled_by(joint_count, first => LegEntry { first, count: 1, source: :lead(0) })
  }

  var entries = List<LegEntry>(), at = 0, first: Size = 0
  leg_count = read_number(list, edit at, joint_count)
  for _ in 0..leg_count {
    count = read_number(list, edit at, joint_count - first)
    if count == 0 { fail :malformed }
    number = read_number(list, edit at, count)
    source: Source = if number == 0 { :strikes } else { :lead(number - 1) }
    entries.push(LegEntry { first, count, source })
    first += count
  }

  if first != joint_count or at != list.size { fail :malformed }
  entries
}

// `packed` has the bytes of each of the file's joints.
pub fn read_leg(packed: [[u8]], entry: LegEntry, tolerance: u16) -> Leg fails Damaged {
  own = packed[entry.first..entry.first + entry.count]
  (size, spans, coding) = read_joint(own[0], tolerance).into_parts()
  later_joints = own[1..].map(bytes => read_joint(bytes, tolerance))
  if later_joints.any(each => not keep_time(spans, each.borrowed().spans)) { fail :malformed }
  Leg { size, timed_by: entry.source, spans, coding: Box.of(coding), later_joints }
}
