part of file_writer

// The numbers in a list of legs, as far as the first `end` of them.
spec fn leg_numbers(legs: [StoredLeg], end: Int) -> [Int] {
  decreases end
  claim result.size >= 1 and result[0] == legs.size
  claim if 0 <= end <= legs.size {
    result.size == 2 * end + 1 and every n in 0..end {
      result[2 * n + 1] == legs[n].joints.size and result[2 * n + 2] == legs[n].source
    }
  }

  if not 0 < end <= legs.size { return [legs.size] }
  leg_numbers(legs, end - 1) + [legs[end - 1].joints.size] + [legs[end - 1].source]
}

proof fn legs_read_back(contents: [u8], rate: Rate, tolerance: u16, legs: [StoredLeg]) {
  spec joints = joints_in(legs, legs.size)
  spec list = number_bytes(leg_numbers(legs, legs.size))

  require every each in legs { each.is_storable() and each.joints.size <= 1 << 56 }
  require contents == session_bytes(rate, tolerance, joints) + list
  require contents.size <= 1 << 56, joints.size <= 1 << 56, legs.size <= 1 << 56

  claim is_session(contents), rate_in(contents) == rate, tolerance_in(contents) == tolerance
  claim leg_list(contents).size > 0, stores_legs(contents, legs)

  numbers_read_back(list, 0, leg_numbers(legs, legs.size))

  joints_line_up(list, legs, legs.size)
  session_reads_back(contents, rate, tolerance, joints, list)
  prove every n in 0..legs.size { has_nth_leg(list, n, joints.size) }
  prove every n, each in legs { joints_of_leg_are_cut_alike(contents, n) } by {
    a_stored_leg_is_cut_alike(contents, n, each)
  }
}

proof fn a_stored_leg_is_cut_alike(contents: [u8], n: Int, stored: StoredLeg) {
  require stored.is_storable(), stores_leg(contents, n, stored)
  claim joints_of_leg_are_cut_alike(contents, n)
}

proof fn joints_line_up(list: [u8], legs: [StoredLeg], end: Int) {
  spec joints = joints_in(legs, end)

  require 0 <= end <= legs.size
  require every n, each in legs {
    are_storable(each.joints) and 1 <= each.joints.size == joints_of(list, n)
  }

  decreases end

  claim end <= joints.size == first_joint(list, end), are_storable(joints)
  claim every n in 0..end {
    first_joint(list, n) + legs[n].joints.size <= joints.size
      and every j, each in legs[n].joints { joints[first_joint(list, n) + j] == each }
  }

  if end > 0 { joints_line_up(list, legs, end - 1) }
}
