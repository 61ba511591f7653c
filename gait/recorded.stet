// A leg as its recorder gives it, and why one may be refused.

// What gives a leg its strides.
pub type Timing =
  // The strides are found in this one of its joints, counting from 0.
  | lead(Int)

// The joints all have the same length.
pub data RecordedLeg { joints: List<List<i16>>, timed_by: Timing }

pub type Fault = no_joints | unequal_lengths | no_such_lead

// The first leg that has a fault, counting from 0.
pub data Refused { leg: Size, reason: Fault }

Refused is Shown {
  fn text(self) -> Text {
    what = match @reason {
      :no_joints => "has no joints"
      :unequal_lengths => "has joints of unequal lengths"
      :no_such_lead => "is led by a joint that isn't there"
    }

    "leg {@leg} {what}"
  }
}

pub fn RecordedLeg.fault(self) -> Fault? {
  if @joints.is_empty() { return :no_joints }
  size = @joints[0].size
  if @joints.any(samples => samples.size != size) { return :unequal_lengths }
  match @timed_by {
    :lead(joint) => if 0 <= joint < @joints.size { none } else { :no_such_lead }
  }
}
