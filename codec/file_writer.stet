// Lays out a whole file, as "The session" in FORMAT.md describes.

import crc
import ../format/joints { StoredJoint }
import ../format/legs { stored_spans_are_cut_alike, first_joint, has_nth_leg, joints_of, source_of }
import ../format/sessions {
  all_joint_bytes, are_storable, contents_of, has_checksum, is_file, is_sealed, is_session,
  joint_count, joint_of_leg, joints_of_leg_are_cut_alike, leg_list, legs_in, nth_joint, rate_in,
  session_bytes, session_reads_back, tolerance_in,
}
import ../format/varints { number_bytes, numbers_read_back }
import ./header { Rate, Version, signature }
import ./leg { Source }
import ./numbers { put_number }
import ./writer { PackedJoint, are_laid_out, room_for, stored_in }

part proofs/file_writer

// A leg that's ready to be written, whether it was just encoded or copied from another file.
pub data PackedLeg { joints: List<PackedJoint>, timed_by: Source }

// What a file holds for a leg. `source` is the number that it has for what timed the leg.
pub spec data StoredLeg { joints: List<StoredJoint>, source: Int }

pub spec fn PackedLeg.stored(self) -> StoredLeg {
  StoredLeg { joints: stored_in(@joints), source: @timed_by.number() }
}

pub spec fn stored_legs(legs: [PackedLeg]) -> [StoredLeg] { legs.map(each => each.stored()) }

pub spec fn PackedLeg.is_writable(self) -> Bool {
  are_laid_out(@joints) and @stored().is_storable()
}

// Whether a file can hold these joints as one leg.
pub spec fn StoredLeg.is_storable(self) -> Bool {
  1 <= @joints.size
    and 0 <= @source <= @joints.size
    and are_storable(@joints)
    and every j in 1..@joints.size {
      stored_spans_are_cut_alike(@joints[0].spans, @joints[j].spans)
    }
}

// All the joints of the first `end` legs, in the order that a file has them.
pub spec fn joints_in(legs: [StoredLeg], end: Int) -> [StoredJoint] {
  decreases end

  if 0 < end <= legs.size { joints_in(legs, end - 1) + legs[end - 1].joints } else { [] }
}

// Whether a file has just these joints.
pub spec fn stores_joints(contents: [u8], joints: [StoredJoint]) -> Bool {
  joint_count(contents) == joints.size
    and every i, each in joints { nth_joint(contents, i) == each }
}

// Whether it has just these legs.
pub spec fn stores_legs(contents: [u8], legs: [StoredLeg]) -> Bool {
  legs_in(contents) == legs.size
    and stores_joints(contents, joints_in(legs, legs.size))
    and every n, each in legs { stores_leg(contents, n, each) }
}

pub spec fn stores_leg(contents: [u8], n: Int, stored: StoredLeg) -> Bool {
  joints_of(leg_list(contents), n) == stored.joints.size
    and source_of(leg_list(contents), n) == stored.source
    and every j, each in stored.joints { joint_of_leg(contents, n, j) == each }
}

// Writes version 1, in which each joint is a leg of its own.
pub fn file_of_joints(rate: Rate, tolerance: u16, take joints: List<PackedJoint>) -> List<u8> {
  spec stored = stored_in(old joints)

  proved require are_laid_out(joints), are_storable(stored_in(joints))
  claim is_file(result) and leg_list(contents_of(result)).size == 0
  claim rate_in(contents_of(result)) == rate and tolerance_in(contents_of(result)) == tolerance
  claim stores_joints(contents_of(result), stored)

  file = lay_out(1, rate, tolerance, joints, [])
  proof session_reads_back(contents_of(file), rate, tolerance, stored, [])
  file
}

// Writes a version that has a list of legs.
pub fn file_of_legs(
  version: Version,
  rate: Rate,
  tolerance: u16,
  take legs: List<PackedLeg>,
) -> List<u8> {
  spec stored = stored_legs(old legs)

  proved require version >= 2, every each in legs { each.is_writable() }
  claim is_file(result) and result[4] == version
  claim rate_in(contents_of(result)) == rate and tolerance_in(contents_of(result)) == tolerance
  claim stores_legs(contents_of(result), stored)

  list = leg_list_of(legs)
  file = lay_out(version, rate, tolerance, all_joints(legs), list)
  proof legs_read_back(contents_of(file), rate, tolerance, stored)
  file
}

// "The legs" in FORMAT.md.
fn leg_list_of(legs: [PackedLeg]) -> List<u8> {
  proved require every each in legs { each.timed_by.number() <= each.joints.size }
  claim result == number_bytes(leg_numbers(stored_legs(legs), legs.size))

  var list = List<u8>()
  put_number(edit list, legs.size)
  for done, each in legs {
    invariant list == number_bytes(leg_numbers(stored_legs(legs), done))

    put_number(edit list, each.joints.size)
    put_number(edit list, match each.timed_by {
      :lead(lead) => lead + 1
      :strikes => 0
    })
  }

  list
}

fn all_joints(take legs: List<PackedLeg>) -> List<PackedJoint> {
  spec stored = stored_legs(old legs)

  proved require every each in legs { are_laid_out(each.joints) }
  claim are_laid_out(result) and stored_in(result) == joints_in(stored, stored.size)

  var joints = List<PackedJoint>()
  for each in take legs { joints.append(take each.joints) }

  joints
}

fn lay_out(
  version: Version,
  rate: Rate,
  tolerance: u16,
  take joints: List<PackedJoint>,
  list: [u8],
) -> List<u8> {
  spec stored = stored_in(old joints)

  proved require are_laid_out(joints)
  claim is_sealed(result) and result[4] == version
  claim contents_of(result) == session_bytes(rate, tolerance, stored) + list

  var out = copy signature.bytes
  out.push(version)
  put_number(edit out, rate)
  put_number(edit out, tolerance)
  put_number(edit out, joints.size)
  spec start = out
  out.reserve_exact(room_for(joints, list.size + 4))
  for done, each in take joints {
    invariant out == start + all_joint_bytes(stored, done)

    each.write(edit out)
  }

  out.extend(list)
  seal(edit out)
  out
}

fn seal(edit out: List<u8>) {
  claim has_checksum(out) and out.size == old out.size + 4 and out.starts_with(old out)

  out.put_le32(crc.crc32(0, out))
}
