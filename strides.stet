// Compresses a dog's leg motion as one typical stride, stretched in time for each step, with
// corrections wherever a step differs. FORMAT.md describes the bytes.

pub module

import crc
import parallel
import system
import ./codec/copying { are_copies, can_copy, copy_leg, is_copy }
import ./codec/damage
import ./codec/file_reader { has_at_most, has_contents, read_file }
import ./codec/header { Version, signature }
import ./codec/joint
import ./codec/leg
import ./codec/numbers { put_number }
import ./codec/span { cover, max_duration, strides_follow_the_timing, strides_in }
import ./codec/writer {
  PackedJoint, are_laid_out, has_timing, pack_joint, room_for, saving_of, stored_in,
}
import ./format/joints { StoredJoint }
import ./format/legs { first_joint, has_nth_leg, is_leg_list, joints_of, leg_count, source_of }
import ./format/sessions {
  all_code, all_joint_bytes, are_storable, contents_of, has_checksum, has_joints, is_file,
  is_session, is_within, joint_bytes, joint_count, joint_of_leg, joint_start, keeps_time, leg_list,
  legs_in, nth_joint, rate_in, session_bytes, session_reads_back, suits_version, tolerance_in,
}
import ./format/varints { number_bytes, numbers_read_back }
import ./gait/boundaries { Limits, find_spans }
import ./gait/learning { learn_template }
import ./gait/moments
import ./gait/recorded
import ./gait/strikes { far_limits_are_alike, spans_between, steps_in }
import ./gait/timing { all_pairs, pair_spans, summarize, sums_up }

part proofs/strides

pub type SpanSize = span.SpanSize

pub type Comparison = timing.Comparison
pub type Damaged = damage.Damaged
pub type Fault = recorded.Fault
pub type Joint = joint.Joint
pub type Kind = span.Kind
pub type Leg = leg.Leg
pub type MomentCounts = moments.MomentCounts
pub type Rate = header.Rate
pub type RecordedLeg = recorded.RecordedLeg
pub type Refused = recorded.Refused
pub type Session = file_reader.Session
pub type Source = leg.Source
pub type Span = span.Span
pub type StridePair = timing.StridePair
pub type Timing = recorded.Timing

pub data Options {
  rate: Rate,

  // How far a played sample may be from the recorded one, in the samples' unit. 0 is lossless.
  tolerance: u16,

  // The rest say what counts as a stride. They never affect how close the samples come back.
  shortest_stride: Duration = 300ms,

  // The angle's range is measured over this long, so keep it near the slowest real stride.
  longest_stride: Duration = 4s,

  // A leg whose angle varies by less than this in that time is at rest. It's 5° in hundredths of a
  // degree. Paw strikes ignore it.
  smallest_swing: u16 = 500,
}

// Each of a leg's joints counts as one.
pub const default_max_legs: Size = 16

// This is for each joint, and is over a day at 200 samples a second.
pub const default_max_samples: Size = 20_000_000

// Lifts either of `open`'s limits.
pub const no_limit: Size = system.no_limit

// Compresses each leg's angles. The legs start at the same moment, but needn't end together.
pub fn encode(legs: [List<i16>], options: Options) -> List<u8> {
  claim never panics
  claim terminates

  // proved.stet says what these mean for someone who opens the file.
  claim is_file(result) and joint_count(contents_of(result)) == legs.size
  claim leg_list(contents_of(result)).size == 0
  claim rate_in(contents_of(result)) == options.rate
  claim tolerance_in(contents_of(result)) == options.tolerance
  claim every i, samples in legs {
    is_coded_well(nth_joint(contents_of(result), i), samples, options.tolerance)
  }

  claim every i, samples in legs {
    has_timing(nth_joint(contents_of(result), i).spans, find_spans(samples, limits_of(options)))
  }

  packed = parallel.map(legs, samples => encode_alone(samples, options))
  spec stored = stored_in(packed)
  prove every i, samples in legs { is_coded_well(stored[i], samples, options.tolerance) }
  var out = unsealed(1, options.rate, options.tolerance, packed, [])
  spec contents = out[5..]
  proof session_reads_back(contents, options.rate, options.tolerance, stored, [])
  seal(edit out)
  prove contents_of(out) == contents
  out
}

// Compresses legs that each have one or more joints, all cut at the same strides.
pub fn encode_joints(legs: [RecordedLeg], options: Options) -> List<u8> fails Refused {
  claim never panics
  claim terminates
  claim succeeds == every each in legs { each.is_valid() }
  claim if fails Refused(refused) { names_the_first_fault(refused, legs) }
  claim if succeeds {
    is_file(result) and result[4] == 2 and holds_legs(contents_of(result), legs, options)
  }

  for n, each in legs {
    if each.fault() is some(reason) { fail Refused { leg: n, reason } }
  }

  by_leg = parallel.map(legs, each => encode_leg(each, options))
  spec stored = by_leg.map(joints => stored_in(joints))
  var packed = List<PackedJoint>()
  for done, joints in take by_leg {
    invariant are_laid_out(packed), stored_in(packed) == joints_in(stored, done)

    packed.append(joints)
  }

  listed = legs.map(each => listing_of(each))
  var out = unsealed(2, options.rate, options.tolerance, packed, leg_list_of(listed))
  spec contents = out[5..]
  proof recorded_legs_read_back(contents, stored, listed, legs, options)
  seal(edit out)
  prove contents_of(out) == contents
  out
}

fn listing_of(recorded_leg: RecordedLeg) -> Listing {
  proved require recorded_leg.is_valid()
  claim result.joint_count == recorded_leg.joints.size
  claim result.source == recorded_leg.timed_by.number()

  Listing {
    joint_count: recorded_leg.joints.size,
    source: match recorded_leg.timed_by {
      :lead(lead) => lead + 1
      :strikes(_) => 0
    },
  }
}

// A leg's two numbers in "The legs" in FORMAT.md.
type Listing { joint_count: Size, source: Size }

fn leg_list_of(legs: [Listing]) -> List<u8> {
  claim result == number_bytes(leg_numbers(legs, legs.size))

  var list = List<u8>()
  put_number(edit list, legs.size)
  for done, each in legs {
    invariant list == number_bytes(leg_numbers(legs, done))

    put_number(edit list, each.joint_count)
    put_number(edit list, each.source)
  }

  list
}

fn unsealed(
  version: Version,
  rate: Rate,
  tolerance: u16,
  take packed: List<PackedJoint>,
  list: [u8],
) -> List<u8> {
  spec stored = stored_in(old packed)

  proved require are_laid_out(packed)
  claim result == signature.bytes + [version] + session_bytes(rate, tolerance, stored) + list

  var out = copy signature.bytes
  out.push(version)
  put_number(edit out, rate)
  put_number(edit out, tolerance)
  put_number(edit out, packed.size)
  spec start = out
  out.reserve_exact(room_for(packed, list.size + 4))
  for done, each in take packed {
    invariant out == start + all_joint_bytes(stored, done)

    each.write(edit out)
  }

  out.extend(list)
  out
}

fn seal(edit out: List<u8>) {
  claim has_checksum(out) and out.size == old out.size + 4 and out.starts_with(old out)

  out.put_le32(crc.crc32(0, out))
}

// Whether the joint codes the samples, and has a template only if that saves more than its own
// bytes.
spec fn is_coded_well(stored: StoredJoint, samples: [i16], tolerance: u16) -> Bool {
  opaque

  claim if result { stored.codes(samples, tolerance) and stored.is_storable() }

  stored.codes(samples, tolerance)
    and (stored.template.size == 0 or saving_of(stored.spans, samples, tolerance) > 258)
}

fn encode_alone(samples: [i16], options: Options) -> PackedJoint {
  claim result.is_laid_out() and is_coded_well(result.stored, samples, options.tolerance)
  claim has_timing(result.stored.spans, find_spans(samples, limits_of(options)))

  encode_joint(samples, find_spans(samples, limits_of(options)), options.tolerance)
}

fn encode_leg(recorded_leg: RecordedLeg, options: Options) -> List<PackedJoint> {
  proved require recorded_leg.is_valid()
  claim are_laid_out(result) and codes_leg(stored_in(result), recorded_leg, options)

  encode_all(recorded_leg.joints, spans_of(recorded_leg, options), options.tolerance)
}

// The parallel loop stands alone, which keeps its proof small.
fn encode_all(joints: [List<i16>], spans: [Span], tolerance: u16) -> List<PackedJoint> {
  proved require every samples in joints { cover(spans, samples.size) }
  claim result.size == joints.size and are_laid_out(result)
  claim every j, each in result { is_cut_at(each.stored, joints[j], spans, tolerance) }
  claim never panics
  claim terminates

  parallel.filled_by(joints.size, j => encode_joint(joints[j], spans, tolerance))
}

fn spans_of(recorded_leg: RecordedLeg, options: Options) -> List<Span> {
  proved require recorded_leg.is_valid()
  claim cover(result, recorded_leg.joints[0].size)
  claim if recorded_leg.timed_by is :lead(lead) {
    result == find_spans(recorded_leg.joints[lead], limits_of(options))
  }

  claim never panics
  claim terminates

  match recorded_leg.timed_by {
    :lead(lead) => find_spans(recorded_leg.joints[lead], limits_of(options))

    // `limits_of` would raise a longest stride of 0 samples to 1, which two strikes can be apart.
    :strikes(landings) => spans_between(
      landings,
      recorded_leg.joints[0].size,
      sample_count(options.shortest_stride, options.rate),
      sample_count(options.longest_stride, options.rate),
    )
  }
}

fn encode_joint(samples: [i16], spans: [Span], tolerance: u16) -> PackedJoint {
  proved require cover(spans, samples.size)
  claim result.is_laid_out() and is_cut_at(result.stored, samples, spans, tolerance)
  claim never panics
  claim terminates

  pack_joint(samples, spans, learn_template(samples, spans), tolerance)
}

// Options may allow durations that no span can have, which is the same as allowing all that it can.
fn limits_of(options: Options) -> Limits {
  Limits {
    shortest: sample_count(options.shortest_stride, options.rate),
    longest: sample_count(options.longest_stride, options.rate).clamp(1, max_duration),
    smallest_swing: options.smallest_swing,
  }
}

// Stops counting once it's past the longest span.
fn sample_count(duration: Duration, rate: Rate) -> Size {
  duration.ms().clamp(0, 1000 * (max_duration + 1)) * rate / 1000
}

// Tests the checksum and reads each leg's timing, without unpacking any samples. A small file can
// hold gigabytes, so raise the limits on its legs and their samples only if you trust it.
pub fn open(
  bytes: [u8],
  max_legs: Size = default_max_legs,
  max_samples: Size = default_max_samples,
) -> Session fails Damaged {
  claim succeeds == (is_file(bytes) and is_within(contents_of(bytes), max_legs, max_samples))
  claim if succeeds { has_contents(result, contents_of(bytes)) }
  claim if succeeds { has_at_most(result, max_legs, max_samples) }
  claim never panics
  claim terminates

  read_file(bytes, max_legs, max_samples)
}

// Pairs each stride of `other` with the stride of `reference` during which it starts, if there is
// one. The legs should come from the same session.
pub fn pair_strides(reference: Leg, other: Leg) -> List<StridePair> {
  claim result == all_pairs(reference.spans, other.spans)
  claim never panics
  claim terminates

  pair_spans(reference.spans, other.spans)
}

// Sums up the two legs' timing, or returns none if they have no such pairs.
pub fn compare(reference: Leg, other: Leg) -> Comparison? {
  claim sums_up(result, reference.spans, other.spans)
  claim never panics
  claim terminates

  summarize(reference.spans, other.spans)
}

// Writes a new file that has `length` samples of each leg from `start` on, or as many as it has. It
// plays just what the session does there, and keeps the strides that lie wholly inside it.
pub fn save_part(session: Session, start: Size, length: Size) -> List<u8> fails Damaged {
  claim never panics
  claim terminates

  // proved_parts.stet says what these mean for someone who opens the file.
  claim succeeds == every each in session.legs { can_copy(each, start, length, session.tolerance) }
  claim if succeeds {
    is_file(result) and result[4] == 3 and holds_part(contents_of(result), session, start, length)
  }

  var packed = List<PackedJoint>()
  spec var stored: List<List<StoredJoint>> = []
  for done, each in session.legs {
    invariant stored.size == done,
      are_laid_out(packed),
      stored_in(packed) == stored.flat_map(own => own)

    // This says what `stored` is for: it keeps each leg's joints apart, where `packed` doesn't.
    invariant every n, own in stored { are_copies(own, session.legs[n], start, length) }

    joints = copy_leg(each, start, length, session.tolerance)
    spec stored = stored + [stored_in(joints)]
    packed.append(joints)
  }

  listed = session.legs.map(each => listing_of_opened(each))
  proof joints_are_joined(stored, stored.size)
  var out = unsealed(3, session.rate, session.tolerance, packed, leg_list_of(listed))
  spec contents = out[5..]
  proof part_reads_back(contents, stored, listed, session, start, length)
  seal(edit out)
  out
}

fn listing_of_opened(opened: Leg) -> Listing {
  claim result.joint_count == opened.joint_count() and result.source == opened.timed_by.number()

  Listing {
    joint_count: opened.joint_count(),
    source: match opened.timed_by {
      :lead(lead) => lead + 1
      :strikes => 0
    },
  }
}
