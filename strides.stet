// Compresses a dog's leg motion as one typical stride, stretched in time for each step, with
// corrections wherever a step differs. FORMAT.md describes the bytes.

pub module

import parallel
import system
import ./codec/copying { can_copy, copy_leg, is_copy }
import ./codec/damage
import ./codec/file_reader { has_at_most, has_contents, read_file }
import ./codec/file_writer {
  PackedLeg, StoredLeg, file_of_joints, file_of_legs, joints_in, stored_legs, stores_legs,
}
import ./codec/header
import ./codec/joint
import ./codec/leg
import ./codec/span { cover, max_duration, strides_follow_the_timing, strides_in }
import ./codec/writer { PackedJoint, are_laid_out, stored_is_cut_like_spans, pack_joint, saving_of }
import ./format/joints { StoredJoint }
import ./format/legs { joints_of, source_of }
import ./format/sessions {
  all_code, contents_of, is_file, is_within, joint_count, joint_of_leg, leg_list, legs_in,
  nth_joint, rate_in, tolerance_in,
}
import ./gait/boundaries { Limits, find_spans }
import ./gait/learning { learn_template }
import ./gait/moments
import ./gait/recorded
import ./gait/strikes { far_limits_are_alike, spans_between, steps_in }
import ./gait/timing { all_pairs, pair_spans, summarize, sums_up }

part encoding, proofs/strides

pub type SpanSize = span.SpanSize

pub type Comparison = timing.Comparison
pub type Damaged = damage.Damaged
pub type Fault = recorded.Fault
pub type Joint = joint.Joint
pub type Kind = span.Kind
pub type Leg = leg.Leg
pub type MomentCounts = moments.MomentCounts
pub type Rate = header.Rate
pub type RecordedLeg = recorded.RecordedLeg
pub type Refused = recorded.Refused
pub type Session = file_reader.Session
pub type Source = leg.Source
pub type Span = span.Span
pub type StridePair = timing.StridePair
pub type Timing = recorded.Timing

pub data Options {
  rate: Rate,

  // How far a played sample may be from the recorded one, in the samples' unit. 0 is lossless.
  tolerance: u16,

  // The rest say what counts as a stride. They never affect how close the samples come back.
  shortest_stride: Duration = 300ms,

  // The angle's range is measured over this long, so keep it near the slowest real stride.
  longest_stride: Duration = 4s,

  // A leg whose angle varies by less than this in that time is at rest. It's 5° in hundredths of a
  // degree. Paw strikes ignore it.
  smallest_swing: u16 = 500,
}

// Each of a leg's joints counts as one.
pub const default_max_legs: Size = 16

// This is for each joint, and is over a day at 200 samples a second.
pub const default_max_samples: Size = 20_000_000

// Lifts either of `open`'s limits.
pub const no_limit: Size = system.no_limit

// Compresses each leg's angles. The legs start at the same moment, but needn't end together.
pub fn encode(legs: [List<i16>], options: Options) -> List<u8> {
  claim never panics
  claim terminates

  // proved.stet says what these mean for someone who opens the file.
  claim is_file(result) and joint_count(contents_of(result)) == legs.size
  claim leg_list(contents_of(result)).size == 0
  claim rate_in(contents_of(result)) == options.rate
  claim tolerance_in(contents_of(result)) == options.tolerance
  claim every i, samples in legs {
    is_coded_well(nth_joint(contents_of(result), i), samples, options.tolerance)
  }

  claim every i, samples in legs {
    stored_is_cut_like_spans(
      nth_joint(contents_of(result), i).spans,
      find_spans(samples, limits_of(options)),
    )
  }

  packed = parallel.map(legs, samples => pack_self_led_joint(samples, options))
  file_of_joints(options.rate, options.tolerance, packed)
}

// Compresses legs that each have one or more joints, all cut at the same strides.
pub fn encode_joints(legs: [RecordedLeg], options: Options) -> List<u8> fails Refused {
  claim never panics
  claim terminates
  claim succeeds == every each in legs { each.is_valid() }
  claim if fails Refused(refused) { names_the_first_fault(refused, legs) }
  claim if succeeds {
    is_file(result) and result[4] == 2 and holds_legs(contents_of(result), legs, options)
  }

  for n, each in legs {
    if each.fault() is some(reason) { fail Refused { leg: n, reason } }
  }

  packed = parallel.map(legs, each => pack_recorded_leg(each, options))
  spec stored = stored_legs(packed)
  file = file_of_legs(2, options.rate, options.tolerance, packed)
  proof recorded_legs_read_back(contents_of(file), stored, legs, options)
  file
}

// Tests the checksum and reads each leg's timing, without unpacking any samples. A small file can
// hold gigabytes, so raise the limits on its legs and their samples only if you trust it.
pub fn open(
  bytes: [u8],
  max_legs: Size = default_max_legs,
  max_samples: Size = default_max_samples,
) -> Session fails Damaged {
  claim succeeds == (is_file(bytes) and is_within(contents_of(bytes), max_legs, max_samples))
  claim if succeeds { has_contents(result, contents_of(bytes)) }
  claim if succeeds { has_at_most(result, max_legs, max_samples) }
  claim never panics
  claim terminates

  read_file(bytes, max_legs, max_samples)
}

// Pairs each stride of `other` with the stride of `reference` during which it starts, if there is
// one. The legs should come from the same session.
pub fn pair_strides(reference: Leg, other: Leg) -> List<StridePair> {
  claim result == all_pairs(reference.spans, other.spans)
  claim never panics
  claim terminates

  pair_spans(reference.spans, other.spans)
}

// Sums up the two legs' timing, or returns none if they have no such pairs.
pub fn compare(reference: Leg, other: Leg) -> Comparison? {
  claim sums_up(result, reference.spans, other.spans)
  claim never panics
  claim terminates

  summarize(reference.spans, other.spans)
}

// Writes a new file that has `length` samples of each leg from `start` on, or as many as it has. It
// plays just what the session does there, and keeps the strides that lie wholly inside it.
pub fn save_part(session: Session, start: Size, length: Size) -> List<u8> fails Damaged {
  claim never panics
  claim terminates

  // proved_parts.stet says what these mean for someone who opens the file.
  claim succeeds == every each in session.legs { can_copy(each, start, length, session.tolerance) }
  claim if succeeds {
    is_file(result) and result[4] == 3 and holds_part(contents_of(result), session, start, length)
  }

  packed = session.legs.map(each => copy_leg(each, start, length, session.tolerance))
  file_of_legs(3, session.rate, session.tolerance, packed)
}
