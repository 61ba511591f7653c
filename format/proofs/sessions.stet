part of sessions

pub spec fn all_code(stored: [StoredJoint], recorded: [List<i16>], tolerance: u16) -> Bool {
  stored.size == recorded.size and every i, joint in stored { joint.codes(recorded[i], tolerance) }
}

pub spec fn are_storable(stored: [StoredJoint]) -> Bool {
  every joint in stored { joint.is_storable() }
}

pub proof fn session_reads_back(
  contents: [u8],
  rate: Int,
  tolerance: u16,
  stored: [StoredJoint],
  list: [u8],
) {
  require 1 <= rate < 1 << 32, are_storable(stored)
  require contents == session_bytes(rate, tolerance, stored) + list,
    contents.size <= 1 << 56,
    stored.size <= 1 << 56
  claim leg_list(contents) == list
  claim has_joints(contents), rate_in(contents) == rate, tolerance_in(contents) == tolerance
  claim joint_count(contents) == stored.size,
    every i, joint in stored { nth_joint(contents, i) == joint }

  numbers_read_back(contents, 0, [rate, tolerance, stored.size])
  joints_read_back(contents, stored, stored.size)
}

proof fn joints_read_back(contents: [u8], stored: [StoredJoint], end: Int) {
  require are_storable(stored), 0 <= end <= stored.size, contents.size <= 1 << 56
  require has_bytes(contents, joint_start(contents, 0), all_joint_bytes(stored, end))
  decreases end
  claim end
    <= joint_start(contents, end)
    == joint_start(contents, 0) + all_joint_bytes(stored, end).size
  claim every i in 0..end {
    has_nth_joint(contents, i) and nth_joint(contents, i) == stored[i]
  }

  if end == 0 { return }
  (joint, start) = (stored[end - 1], joint_start(contents, end - 1))
  joints_read_back(contents, stored, end - 1)
  joint_reads_back(rest_of(contents, start), joint)
  joint_reads_back(joint_bytes(contents, end - 1), joint)
}

pub proof fn joints_can_be_tested_alone(contents: [u8]) {
  require every i in 0..joint_count(contents) { is_joint(joint_bytes(contents, i)) }

  claim every i in 0..joint_count(contents) { has_nth_joint(contents, i) } by {
    joint_ignores_what_follows(
      joint_bytes(contents, i),
      rest_of(contents, joint_start(contents, i)),
    )
  }
}

pub proof fn limits_are_on_what_was_coded(
  contents: [u8],
  joints: [List<i16>],
  tolerance: u16,
  max_legs: Int,
  max_samples: Int,
) {
  require joint_count(contents) == joints.size
  require every i, samples in joints { nth_joint(contents, i).codes(samples, tolerance) }
  claim is_within(contents, max_legs, max_samples)
    == (joints.size <= max_legs and every samples in joints { samples.size <= max_samples })
}
