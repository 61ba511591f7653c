part of sessions

pub spec fn all_code(stored: [StoredLeg], recorded: [List<i16>], tolerance: u16) -> Bool {
  stored.size == recorded.size and every i, leg in stored { leg.codes(recorded[i], tolerance) }
}

pub proof fn session_reads_back(
  contents: [u8],
  rate: Int,
  tolerance: u16,
  stored: [StoredLeg],
  recorded: [List<i16>],
) {
  require 1 <= rate < 1 << 32, all_code(stored, recorded, tolerance)
  require contents == session_bytes(rate, tolerance, stored),
    contents.size <= 1 << 56,
    stored.size <= 1 << 56
  claim is_session(contents), rate_in(contents) == rate, tolerance_in(contents) == tolerance
  claim leg_count(contents) == stored.size, every i, leg in stored { nth_leg(contents, i) == leg }

  numbers_read_back(contents, 0, [rate, tolerance, stored.size])
  legs_read_back(contents, stored, recorded, tolerance, stored.size)
}

proof fn legs_read_back(
  contents: [u8],
  stored: [StoredLeg],
  recorded: [List<i16>],
  tolerance: u16,
  end: Int,
) {
  require all_code(stored, recorded, tolerance), 0 <= end <= stored.size, contents.size <= 1 << 56
  require has_bytes(contents, leg_start(contents, 0), joined_legs(stored, end))
  decreases end
  claim end <= leg_start(contents, end) == leg_start(contents, 0) + joined_legs(stored, end).size
  claim every i in 0..end {
    has_nth_leg(contents, i) and nth_leg(contents, i) == stored[i]
  }

  if end == 0 { return }
  (leg, start) = (stored[end - 1], leg_start(contents, end - 1))
  legs_read_back(contents, stored, recorded, tolerance, end - 1)
  leg_reads_back(rest_of(contents, start), leg, recorded[end - 1], tolerance)
  leg_reads_back(leg_bytes(contents, end - 1), leg, recorded[end - 1], tolerance)
}

pub proof fn legs_can_be_tested_alone(contents: [u8]) {
  require every i in 0..leg_count(contents) {
    own = leg_bytes(contents, i)
    has_leg(own) and leg_size(own) == own.size
  }

  claim every i in 0..leg_count(contents) { has_nth_leg(contents, i) } by {
    leg_ignores_what_follows(leg_bytes(contents, i), rest_of(contents, leg_start(contents, i)))
  }
}

pub proof fn limits_are_on_what_was_coded(
  contents: [u8],
  legs: [List<i16>],
  tolerance: u16,
  max_legs: Int,
  max_samples: Int,
) {
  require leg_count(contents) == legs.size
  require every i, samples in legs { nth_leg(contents, i).codes(samples, tolerance) }
  claim is_within(contents, max_legs, max_samples)
    == (legs.size <= max_legs and every samples in legs { samples.size <= max_samples })
}
