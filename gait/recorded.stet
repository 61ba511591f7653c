// A leg as its recorder gives it, and why one may be refused.

// What gives a leg its strides.
pub type Timing =
  // The strides are found in this one of its joints, counting from 0.
  | lead(Int)

  // The samples at which the paw landed, in order, from 0 up to and including the leg's length.
  | strikes(List<Int>)

// The joints all have the same length.
pub data RecordedLeg { joints: List<List<i16>>, timed_by: Timing }

pub type Fault =
  | no_joints
  | unequal_lengths
  | no_such_lead
  | strike_repeats
  | strike_goes_backward
  | strike_outside_leg

// The first leg that has a fault, counting from 0.
pub data Refused { leg: Size, reason: Fault }

Refused is Shown {
  fn text(self) -> Text {
    what = match @reason {
      :no_joints => "has no joints"
      :unequal_lengths => "has joints of unequal lengths"
      :no_such_lead => "is led by a joint that isn't there"
      :strike_repeats => "has the same strike twice"
      :strike_goes_backward => "has a strike that's earlier than the one before it"
      :strike_outside_leg => "has a strike that's before its start or after its end"
    }

    "leg {@leg} {what}"
  }
}

pub fn RecordedLeg.fault(self) -> Fault? {
  if @joints.is_empty() { return :no_joints }
  size = @joints[0].size
  if @joints.any(samples => samples.size != size) { return :unequal_lengths }
  match @timed_by {
    :lead(joint) => if 0 <= joint < @joints.size { none } else { :no_such_lead }
    :strikes(strikes) => fault_in(strikes, size)
  }
}

fn fault_in(strikes: [Int], size: Size) -> Fault? {
  for i, strike in strikes {
    if not 0 <= strike <= size { return :strike_outside_leg }
    if i > 0 and strike == strikes[i - 1] { return :strike_repeats }
    if i > 0 and strike < strikes[i - 1] { return :strike_goes_backward }
  }

  none
}
