// The joints and legs that a file holds, from "The session" in FORMAT.md.

import crc
import ./joints {
  StoredJoint, has_joint, joint_ignores_what_follows, joint_in, joint_reads_back, joint_size,
  is_joint, samples_in,
}
import ./legs { stored_spans_are_cut_alike, first_joint, is_leg_list, joints_of, leg_count }
import ./varints {
  has_bytes, has_nth_number, nth_number, number_bytes, numbers_end, numbers_read_back,
}

part proofs/sessions

// The contents of a file that has these joints, up to its list of legs.
pub spec fn session_bytes(rate: Int, tolerance: Int, stored: [StoredJoint]) -> [u8] {
  number_bytes([rate, tolerance, stored.size]) + all_joint_bytes(stored, stored.size)
}

pub spec fn all_joint_bytes(stored: [StoredJoint], end: Int) -> [u8] {
  decreases end

  if 0 < end <= stored.size {
    all_joint_bytes(stored, end - 1) + stored[end - 1].bytes()
  } else {
    []
  }
}

// Whether the bytes are a whole file. This doesn't look inside the spans' bodies.
pub spec fn is_file(bytes: [u8]) -> Bool {
  is_sealed(bytes)
    and is_session(contents_of(bytes))
    and suits_version(contents_of(bytes), bytes[4])
}

pub spec fn is_sealed(bytes: [u8]) -> Bool {
  bytes.size >= 9 and bytes[..4] == ['D', 'O', 'G', 'S'] and has_checksum(bytes)
}

pub spec fn has_checksum(bytes: [u8]) -> Bool {
  opaque
  end = bytes.size - 4
  end >= 0 and little_endian(bytes[end..]) == crc.crc32_of(0, bytes[..end])
}

// What lies between the version and the checksum.
pub spec fn contents_of(bytes: [u8]) -> [u8] {
  if bytes.size >= 9 { bytes[5..bytes.size - 4] } else { [] }
}

pub spec fn is_session(contents: [u8]) -> Bool {
  has_joints(contents)
    and is_leg_list(leg_list(contents), joint_count(contents))
    and every n in 0..legs_in(contents) { joints_of_leg_are_cut_alike(contents, n) }
}

pub spec fn has_joints(contents: [u8]) -> Bool {
  opaque
  (every n in 0..3 { has_nth_number(contents, 0, n) })
    and 1 <= rate_in(contents) < 1 << 32
    and tolerance_in(contents) <= 65_535
    and joint_count(contents) <= contents.size
    and (every i in 0..joint_count(contents) { has_nth_joint(contents, i) })
    and joint_start(contents, joint_count(contents)) <= contents.size
}

pub spec fn suits_version(contents: [u8], version: Int) -> Bool {
  if leg_list(contents).size == 0 { version == 1 } else { 2 <= version <= 3 }
}

// What follows the last joint.
pub spec fn leg_list(contents: [u8]) -> [u8] {
  rest_of(contents, joint_start(contents, joint_count(contents)))
}

pub spec fn legs_in(contents: [u8]) -> Int { leg_count(leg_list(contents), joint_count(contents)) }

pub spec fn joint_of_leg(contents: [u8], n: Int, j: Int) -> StoredJoint {
  nth_joint(contents, first_joint(leg_list(contents), n) + j)
}

// Whether all of a leg's joints have the strides and stretches of its first.
pub spec fn joints_of_leg_are_cut_alike(contents: [u8], n: Int) -> Bool {
  opaque
  every j in 1..joints_of(leg_list(contents), n) {
    stored_spans_are_cut_alike(
      joint_of_leg(contents, n, 0).spans,
      joint_of_leg(contents, n, j).spans,
    )
  }
}

// Whether a session is within a reader's limits. The largest limits allow every one.
pub spec fn is_within(contents: [u8], max_legs: Int, max_samples: Int) -> Bool {
  opaque

  claim if has_joints(contents) and max_legs >= contents.size and max_samples >= 1 << 56 { result }

  joint_count(contents) <= max_legs
    and every i in 0..joint_count(contents) { samples_in(joint_bytes(contents, i)) <= max_samples }
}

pub spec fn rate_in(contents: [u8]) -> Int { nth_number(contents, 0, 0) }

pub spec fn tolerance_in(contents: [u8]) -> Int { nth_number(contents, 0, 1) }

pub spec fn joint_count(contents: [u8]) -> Int { nth_number(contents, 0, 2) }

pub spec fn nth_joint(contents: [u8], i: Int) -> StoredJoint { joint_in(joint_bytes(contents, i)) }

pub spec fn has_nth_joint(contents: [u8], i: Int) -> Bool {
  has_joint(rest_of(contents, joint_start(contents, i))) and is_joint(joint_bytes(contents, i))
}

pub spec fn joint_bytes(contents: [u8], i: Int) -> [u8] {
  opaque
  (start, end) = (joint_start(contents, i), joint_start(contents, i + 1))
  if 0 <= start <= end <= contents.size { contents[start..end] } else { [] }
}

pub spec fn joint_start(contents: [u8], i: Int) -> Int {
  decreases i

  if i <= 0 { return numbers_end(contents, 0, 3) }
  joint_start(contents, i - 1) + joint_size(rest_of(contents, joint_start(contents, i - 1)))
}

spec fn rest_of(bytes: [u8], at: Int) -> [u8] {
  if 0 <= at <= bytes.size { bytes[at..] } else { [] }
}
