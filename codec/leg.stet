// An opened leg, which has one or more joints with the same strides and stretches.

import ./damage { Damaged }
import ./joint { Coding, Joint, OwnedJoint, read_joint }
import ./span { Span }

pub type Leg {
  // The count of samples in each joint.
  pub readonly size: Size,

  // These two are the first joint's.
  pub readonly spans: List<Span>,
  coding: Coding,
}
  claim @coding.fits(@spans, @size)

pub fn Leg.joint_count(self) -> Size { 1 }

// The joints are in the order that they were given, from 0.
pub inline fn Leg.joint(self, index: Size) -> Joint {
  require index < @joint_count()

  Joint(@size, @spans, @coding)
}

// Unpacks the first joint.
pub fn Leg.samples(self) -> List<i16> fails Damaged {
  claim never panics
  claim terminates

  @joint(0).samples()
}

// Plays the first joint, as `Joint.play` says.
pub fn Leg.play(self, start: Size, edit out: [i16]) -> Size fails Damaged {
  claim never panics
  claim terminates

  @joint(0).play(start, edit out)
}

pub fn read_leg(bytes: [u8], tolerance: u16) -> Leg fails Damaged {
  (size, spans, coding) = read_joint(bytes, tolerance).into_parts()
  Leg { size, spans, coding }
}
