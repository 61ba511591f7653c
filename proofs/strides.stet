part of strides

spec fn names_the_first_fault(refused: Refused, legs: [RecordedLeg]) -> Bool {
  refused.leg < legs.size
    and legs[refused.leg].has(refused.reason)
    and every n in 0..refused.leg { legs[n].is_valid() }
}

spec fn is_cut_at(stored: StoredJoint, samples: [i16], spans: [Span], tolerance: u16) -> Bool {
  opaque
  is_coded_well(stored, samples, tolerance) and has_timing(stored.spans, spans)
}

// Whether it codes one of a leg's joints, cut where the leg's source says.
spec fn codes_joint(
  stored: StoredJoint,
  recorded_leg: RecordedLeg,
  j: Int,
  options: Options,
) -> Bool {
  recorded_leg.is_valid()
    and 0 <= j < recorded_leg.joints.size
    and is_coded_well(stored, recorded_leg.joints[j], options.tolerance)
    and has_timing(stored.spans, spans_of(recorded_leg, options))
}

spec fn codes_leg(stored: [StoredJoint], recorded_leg: RecordedLeg, options: Options) -> Bool {
  recorded_leg.is_valid()
    and stored.size == recorded_leg.joints.size
    and every j, each in stored { codes_joint(each, recorded_leg, j, options) }
}

// Whether a file holds just these legs.
spec fn holds_legs(contents: [u8], legs: [RecordedLeg], options: Options) -> Bool {
  rate_in(contents) == options.rate
    and tolerance_in(contents) == options.tolerance
    and legs_in(contents) == legs.size
    and (every n, each in legs { holds_leg(contents, n, each, options) })
    and joint_count(contents) == series_in(legs, legs.size).size
    and every i, samples in series_in(legs, legs.size) {
      nth_joint(contents, i).codes(samples, options.tolerance)
    }
}

spec fn holds_leg(contents: [u8], n: Int, recorded_leg: RecordedLeg, options: Options) -> Bool {
  joints_of(leg_list(contents), n) == recorded_leg.joints.size
    and source_of(leg_list(contents), n) == recorded_leg.timed_by.number()
    and every j in 0..recorded_leg.joints.size {
      codes_joint(joint_of_leg(contents, n, j), recorded_leg, j, options)
    }
}

// The samples of each joint of the first `end` legs.
internal spec fn series_in(legs: [RecordedLeg], end: Int) -> [List<i16>] {
  decreases end

  if 0 < end <= legs.size { series_in(legs, end - 1) + legs[end - 1].joints } else { [] }
}

spec fn joints_in(stored: [[StoredJoint]], end: Int) -> [StoredJoint] {
  decreases end

  if 0 < end <= stored.size { joints_in(stored, end - 1) + stored[end - 1] } else { [] }
}

// The numbers in a list of legs, as far as the first `end` of them.
spec fn leg_numbers(legs: [Listing], end: Int) -> [Int] {
  decreases end
  claim result.size >= 1 and result[0] == legs.size
  claim if 0 <= end <= legs.size {
    result.size == 2 * end + 1 and every n in 0..end {
      result[2 * n + 1] == legs[n].joint_count and result[2 * n + 2] == legs[n].source
    }
  }

  if not 0 < end <= legs.size { return [legs.size] }
  leg_numbers(legs, end - 1) + [legs[end - 1].joint_count] + [legs[end - 1].source]
}

// Whether a file can hold these joints as one leg, if they keep time.
spec fn Listing.lists(self, joints: [StoredJoint]) -> Bool {
  1 <= joints.size == @joint_count and @source <= @joint_count and are_storable(joints)
}

proof fn legs_read_back(
  contents: [u8],
  rate: Rate,
  tolerance: u16,
  stored: [[StoredJoint]],
  legs: [Listing],
) {
  spec joints = joints_in(stored, legs.size)
  spec list = number_bytes(leg_numbers(legs, legs.size))

  require stored.size == legs.size, every n, each in legs { each.lists(stored[n]) }
  require contents == session_bytes(rate, tolerance, joints) + list
  require contents.size <= 1 << 56, joints.size <= 1 << 56, legs.size <= 1 << 56

  claim has_joints(contents), rate_in(contents) == rate, tolerance_in(contents) == tolerance
  claim leg_list(contents).size > 0, is_leg_list(leg_list(contents), joint_count(contents))
  claim legs_in(contents) == legs.size, joint_count(contents) == joints.size
  claim every i, each in joints { nth_joint(contents, i) == each }
  claim every n, each in legs {
    joints_of(leg_list(contents), n) == each.joint_count
      and source_of(leg_list(contents), n) == each.source
      and every j in 0..each.joint_count { joint_of_leg(contents, n, j) == stored[n][j] }
  }

  numbers_are_small(legs, legs.size)
  numbers_read_back(list, 0, leg_numbers(legs, legs.size))
  prove every n, each in legs {
    joints_of(list, n) == each.joint_count and source_of(list, n) == each.source
  }

  joints_line_up(list, stored, legs.size)
  session_reads_back(contents, rate, tolerance, joints, list)
  prove every n in 0..legs.size { has_nth_leg(list, n, joints.size) }
}

proof fn numbers_are_small(legs: [Listing], end: Int) {
  require 0 <= end <= legs.size <= 1 << 56
  decreases end
  claim every number in leg_numbers(legs, end) { 0 <= number <= 1 << 56 }

  if end > 0 { numbers_are_small(legs, end - 1) }
}

proof fn joints_line_up(list: [u8], stored: [[StoredJoint]], end: Int) {
  spec joints = joints_in(stored, end)

  require 0 <= end <= stored.size
  require every n, own in stored { are_storable(own) and 1 <= own.size == joints_of(list, n) }
  decreases end

  claim end <= joints.size == first_joint(list, end), are_storable(joints)
  claim every n in 0..end {
    first_joint(list, n) + stored[n].size <= joints.size
      and every j, each in stored[n] { joints[first_joint(list, n) + j] == each }
  }

  if end > 0 { joints_line_up(list, stored, end - 1) }
}

proof fn recorded_legs_read_back(
  contents: [u8],
  stored: [[StoredJoint]],
  listed: [Listing],
  legs: [RecordedLeg],
  options: Options,
) {
  spec joints = joints_in(stored, legs.size)
  spec list = number_bytes(leg_numbers(listed, legs.size))

  require stored.size == legs.size, every n, each in legs { codes_leg(stored[n], each, options) }
  require listed.size == legs.size,
    every n, each in legs {
      listed[n].joint_count == each.joints.size and listed[n].source == each.timed_by.number()
    }

  require contents == session_bytes(options.rate, options.tolerance, joints) + list
  require contents.size <= 1 << 56, joints.size <= 1 << 56, legs.size <= 1 << 56

  claim is_session(contents), suits_version(contents, 2), holds_legs(contents, legs, options)

  legs_read_back(contents, options.rate, options.tolerance, stored, listed)
  series_line_up(stored, legs, options, legs.size)
  prove every n, each in legs { holds_leg(contents, n, each, options) }
  prove every n, each in legs { keeps_time(contents, n) } by {
    a_held_leg_keeps_time(contents, n, each, options)
  }
}

proof fn series_line_up(stored: [[StoredJoint]], legs: [RecordedLeg], options: Options, end: Int) {
  require 0 <= end <= legs.size, stored.size == legs.size
  require every n, each in legs { codes_leg(stored[n], each, options) }
  decreases end
  claim all_code(joints_in(stored, end), series_in(legs, end), options.tolerance)

  if end > 0 { series_line_up(stored, legs, options, end - 1) }
}

proof fn a_held_leg_keeps_time(
  contents: [u8],
  n: Int,
  recorded_leg: RecordedLeg,
  options: Options,
) {
  require holds_leg(contents, n, recorded_leg, options)
  claim keeps_time(contents, n)
}

internal proof fn a_lead_gives_the_timing(
  led: StoredJoint,
  alone: StoredJoint,
  recorded_leg: RecordedLeg,
  lead: Size,
  options: Options,
  tolerance: u16,
) {
  require codes_joint(led, recorded_leg, 0, options), recorded_leg.timed_by == :lead(lead)
  require has_timing(alone.spans, find_spans(recorded_leg.joints[lead], limits_of(Options {
    ..options,
    tolerance,
  })))

  claim led.spans.size == alone.spans.size and every i, each in led.spans {
    alone.spans[i].start == each.start
      and alone.spans[i].duration == each.duration
      and (alone.spans[i].kind == 0) == (each.kind == 0)
  }
}

internal proof fn strikes_give_the_strides(
  spans: [Span],
  stored: StoredJoint,
  recorded_leg: RecordedLeg,
  landings: List<Int>,
  options: Options,
) {
  spec shortest = options.shortest_stride.ms() * options.rate / 1000
  spec longest = options.longest_stride.ms() * options.rate / 1000

  require codes_joint(stored, recorded_leg, 0, options), has_timing(stored.spans, spans)
  require recorded_leg.timed_by == :strikes(landings)

  claim strides_in(spans) == steps_in(landings, shortest, longest)

  strides_follow_the_timing(spans, spans_of(recorded_leg, options))
  counts = (
    sample_count(options.shortest_stride, options.rate),
    sample_count(options.longest_stride, options.rate),
  )
  far_limits_are_alike(landings, recorded_leg.joints[0].size, counts, (shortest, longest))
}

// Whether a file holds just this part of a session.
spec fn holds_part(contents: [u8], session: Session, start: Size, length: Size) -> Bool {
  rate_in(contents) == session.rate
    and tolerance_in(contents) == session.tolerance
    and legs_in(contents) == session.legs.size
    and every n, each in session.legs { holds_part_of_leg(contents, n, each, start, length) }
}

internal spec fn holds_part_of_leg(
  contents: [u8],
  n: Int,
  whole: Leg,
  start: Size,
  length: Size,
) -> Bool {
  joints_of(leg_list(contents), n) == whole.joint_count()
    and source_of(leg_list(contents), n) == whole.timed_by.number()
    and every j in 0..whole.joint_count() {
      is_copy(joint_of_leg(contents, n, j), whole, j, start, length)
    }
}

proof fn joints_are_joined(stored: [[StoredJoint]], end: Int) {
  require 0 <= end <= stored.size
  decreases end
  claim joints_in(stored, end) == stored[..end].flat_map(own => own)

  if end > 0 { joints_are_joined(stored, end - 1) }
}

proof fn part_reads_back(
  contents: [u8],
  stored: [[StoredJoint]],
  listed: [Listing],
  session: Session,
  start: Size,
  length: Size,
) {
  spec legs = session.legs
  spec joints = joints_in(stored, legs.size)
  spec list = number_bytes(leg_numbers(listed, legs.size))

  require stored.size == legs.size,
    every n, each in legs { are_copies(stored[n], each, start, length) }
  require listed.size == legs.size,
    every n, each in legs {
      listed[n].joint_count == each.joint_count() and listed[n].source == each.timed_by.number()
    }

  require contents == session_bytes(session.rate, session.tolerance, joints) + list
  require contents.size <= 1 << 56, joints.size <= 1 << 56

  claim is_session(contents),
    suits_version(contents, 3),
    holds_part(contents, session, start, length)

  legs_read_back(contents, session.rate, session.tolerance, stored, listed)
  prove every n, each in legs { holds_part_of_leg(contents, n, each, start, length) }
  prove every n, each in legs { keeps_time(contents, n) } by {
    a_held_part_keeps_time(contents, n, each, start, length)
  }
}

proof fn a_held_part_keeps_time(contents: [u8], n: Int, whole: Leg, start: Size, length: Size) {
  require holds_part_of_leg(contents, n, whole, start, length)
  claim keeps_time(contents, n)
}
