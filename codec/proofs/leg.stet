part of leg

spec fn LegEntry.is_nth(self, list: [u8], n: Int) -> Bool {
  @first == first_joint(list, n)
    and @count == joints_of(list, n)
    and @source.number() == source_of(list, n)
}

pub spec fn are_entries(entries: [LegEntry], list: [u8], count_of_joints: Int) -> Bool {
  entries.size == leg_count(list, count_of_joints)
    and first_joint(list, entries.size) == count_of_joints
    and every n, entry in entries {
      entry.is_nth(list, n)
        and entry.count >= 1
        and entry.first + entry.count <= count_of_joints
        and entry.source.number() <= entry.count
    }
}

spec fn bytes_of(packed: [[u8]], i: Int) -> [u8] { packed.get(i) else [] }

// Whether the entry's joints follow the format, and agree about their strides.
pub spec fn is_leg(packed: [[u8]], entry: LegEntry) -> Bool {
  opaque
  (every j in 0..entry.count { is_joint(bytes_of(packed, entry.first + j)) })
    and every j in 1..entry.count {
      stored_spans_are_cut_alike(
        joint_in(bytes_of(packed, entry.first)).spans,
        joint_in(bytes_of(packed, entry.first + j)).spans,
      )
    }
}

pub spec fn is_read_from(leg: Leg, packed: [[u8]], entry: LegEntry, tolerance: u16) -> Bool {
  opaque
  leg.timed_by == entry.source and leg.joint_count() == entry.count and every j in 0..entry.count {
    bytes = bytes_of(packed, entry.first + j)
    is_opened_from(leg.joint(j), joint_in(bytes), tolerance) and leg.size == samples_in(bytes)
  }
}

// Whether an opened leg has just what a file holds for it.
pub spec fn is_nth_leg(leg: Leg, contents: [u8], n: Int, tolerance: u16) -> Bool {
  opaque
  leg.timed_by.number() == source_of(leg_list(contents), n)
    and leg.joint_count() == joints_of(leg_list(contents), n)
    and every j in 0..leg.joint_count() {
      is_opened_from(leg.joint(j), joint_of_leg(contents, n, j), tolerance)
    }
}

proof fn every_joint_is_timed_as_stored(
  first: Joint,
  later: [OwnedJoint],
  own: [[u8]],
  tolerance: u16,
) {
  require own.size == later.size + 1, is_opened_from(first, joint_in(own[0]), tolerance)
  require every j, each in later {
    is_opened_from(each.borrowed(), joint_in(own[j + 1]), tolerance)
  }

  claim every j, each in later {
    spans_are_cut_alike(first.spans, each.borrowed().spans)
      == stored_spans_are_cut_alike(joint_in(own[0]).spans, joint_in(own[j + 1]).spans)
  } by {
    opened_joint_has_its_spans(each.borrowed(), joint_in(own[j + 1]), tolerance)
  }
}

// Whether these are a file's joints and its list of legs.
pub spec fn are_split_from(packed: [[u8]], entries: [LegEntry], contents: [u8]) -> Bool {
  packed.size == joint_count(contents)
    and (every i, bytes in packed { bytes == joint_bytes(contents, i) })
    and are_entries(entries, leg_list(contents), packed.size)
}

// Every joint is in some leg, so to test each leg is to test the whole file.
pub proof fn legs_can_be_tested_alone(packed: [[u8]], entries: [LegEntry], contents: [u8]) {
  require are_split_from(packed, entries, contents)
  claim (every entry in entries { is_leg(packed, entry) })
    == ((every i in 0..packed.size { has_nth_joint(contents, i) })
      and every n in 0..entries.size { joints_of_leg_are_cut_alike(contents, n) })

  if every entry in entries { is_leg(packed, entry) } {
    prove every i in 0..packed.size { is_joint(joint_bytes(contents, i)) } by {
      n = leg_with(leg_list(contents), i, entries.size)
      prove is_leg(packed, entries[n])
    }

    joints_can_be_tested_alone(contents)
  }
}

// Which of the first `end` legs a joint belongs to.
spec fn leg_with(list: [u8], i: Int, end: Int) -> Int {
  decreases end
  claim if 0 <= i < first_joint(list, end) {
    0 <= result < end and 0 <= i - first_joint(list, result) < joints_of(list, result)
  }

  if end <= 0 or i >= first_joint(list, end - 1) { end - 1 } else { leg_with(list, i, end - 1) }
}

pub proof fn legs_are_the_files(
  legs: [Leg],
  packed: [[u8]],
  entries: [LegEntry],
  contents: [u8],
  tolerance: u16,
  max_legs: Int,
  max_samples: Int,
) {
  require are_split_from(packed, entries, contents), legs.size == entries.size
  require every n, leg in legs { is_read_from(leg, packed, entries[n], tolerance) }
  claim every n, leg in legs { is_nth_leg(leg, contents, n, tolerance) }
  claim legs.size <= legs.sum(leg => leg.joint_count()) == packed.size
  claim is_within(contents, max_legs, max_samples)
    == (packed.size <= max_legs and every leg in legs { leg.size <= max_samples })

  joint_counts_add_up(legs, leg_list(contents))
  prove every n, leg in legs {
    leg.size == samples_in(joint_bytes(contents, entries[n].first + 0))
  }

  if every leg in legs { leg.size <= max_samples } {
    prove every i in 0..packed.size { samples_in(joint_bytes(contents, i)) <= max_samples } by {
      n = leg_with(leg_list(contents), i, entries.size)
      prove is_read_from(legs[n], packed, entries[n], tolerance)
      prove legs[n].size == samples_in(bytes_of(packed, entries[n].first + (i - entries[n].first)))
    }
  }
}

proof fn joint_counts_add_up(legs: [Leg], list: [u8]) {
  require every n, leg in legs { leg.joint_count() == joints_of(list, n) }
  decreases legs.size
  claim legs.size <= legs.sum(leg => leg.joint_count()) == first_joint(list, legs.size)

  if legs.size > 0 { joint_counts_add_up(legs[..legs.size - 1], list) }
}

// A file is within any limits that its opened legs are.
pub proof fn opened_legs_show_the_limits(
  legs: [Leg],
  contents: [u8],
  tolerance: u16,
  max_legs: Int,
  max_samples: Int,
) {
  require is_leg_list(leg_list(contents), joint_count(contents)), legs.size == legs_in(contents)
  require every n, leg in legs {
    is_nth_leg(leg, contents, n, tolerance) and leg.size <= max_samples
  }

  require legs.sum(leg => leg.joint_count()) <= max_legs
  claim is_within(contents, max_legs, max_samples)

  list = leg_list(contents)
  joint_counts_add_up(legs, list)
  prove every i in 0..joint_count(contents) {
    samples_in(joint_bytes(contents, i)) <= max_samples
  } by {
    n = leg_with(list, i, legs.size)
    j = i - first_joint(list, n)
    opened_joint_has_its_spans(legs[n].joint(j), joint_of_leg(contents, n, j), tolerance)
  }
}
