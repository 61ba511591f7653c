// A leg as its recorder gives it, and why one may be refused.

import ./strikes { are_strikes }

// What gives a leg its strides.
pub type Timing =
  // The strides are found in this one of its joints, counting from 0.
  | lead(Int)

  // The samples at which the paw landed, in order, from 0 up to and including the leg's length.
  | strikes(List<Int>)

// The joints all have the same length.
pub data RecordedLeg { joints: List<List<i16>>, timed_by: Timing }

pub type Fault =
  | no_joints
  | unequal_lengths
  | no_such_lead
  | strike_repeats
  | strike_goes_backward
  | strike_outside_leg

// The first leg that has a fault, counting from 0.
pub data Refused { leg: Size, reason: Fault }

Refused is Shown {
  fn text(self) -> Text {
    what = match @reason {
      :no_joints => "has no joints"
      :unequal_lengths => "has joints of unequal lengths"
      :no_such_lead => "is led by a joint that isn't there"
      :strike_repeats => "has the same strike twice"
      :strike_goes_backward => "has a strike that's earlier than the one before it"
      :strike_outside_leg => "has a strike that's before its start or after its end"
    }

    "leg {@leg} {what}"
  }
}

// The number that a file has for it.
pub spec fn Timing.number(self) -> Int {
  if self is :lead(joint) { joint + 1 } else { 0 }
}

pub spec fn RecordedLeg.is_valid(self) -> Bool {
  @joints.size >= 1
    and (every samples in @joints { samples.size == @joints[0].size })
    and match @timed_by {
      :lead(joint) => 0 <= joint < @joints.size
      :strikes(strikes) => are_strikes(strikes, @joints[0].size)
    }
}

pub spec fn RecordedLeg.has(self, fault: Fault) -> Bool {
  if @joints.size == 0 { return fault is :no_joints }
  size = @joints[0].size
  strikes: [Int] = if @timed_by is :strikes(given) { given } else { [] }
  match fault {
    :no_joints => false
    :unequal_lengths => any samples in @joints { samples.size != size }
    :no_such_lead => @timed_by is :lead(joint) and not 0 <= joint < @joints.size
    else => have_fault(strikes, size, fault)
  }
}

spec fn have_fault(strikes: [Int], size: Int, fault: Fault) -> Bool {
  match fault {
    :strike_repeats => any i in 1..strikes.size { strikes[i] == strikes[i - 1] }
    :strike_goes_backward => any i in 1..strikes.size { strikes[i] < strikes[i - 1] }
    :strike_outside_leg => any strike in strikes { strike < 0 or strike > size }
    else => false
  }
}

pub fn RecordedLeg.fault(self) -> Fault? {
  claim (result is none) == @is_valid()
  claim if result is some(fault) { @has(fault) }

  if @joints.is_empty() { return :no_joints }
  size = @joints[0].size
  if @joints.any(samples => samples.size != size) { return :unequal_lengths }
  match @timed_by {
    :lead(joint) => if 0 <= joint < @joints.size { none } else { :no_such_lead }
    :strikes(strikes) => fault_in(strikes, size)
  }
}

fn fault_in(strikes: [Int], size: Size) -> Fault? {
  claim (result is none) == are_strikes(strikes, size)
  claim if result is some(fault) { have_fault(strikes, size, fault) }

  for i, strike in strikes {
    if not 0 <= strike <= size { return :strike_outside_leg }
    if i > 0 and strike == strikes[i - 1] { return :strike_repeats }
    if i > 0 and strike < strikes[i - 1] { return :strike_goes_backward }
  }

  none
}
