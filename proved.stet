// The rules in NOTES.md, for any legs and options. Each function makes the calls that a user would,
// so its claims cover all of the code from `encode` to what comes back.

import ./codec/copying { can_copy, size_of_part, spans_of_part }
import ./codec/cut { strides_inside }
import ./codec/joint {
  a_copy_plays_the_same, has_same_coding, body_size, coded_joint_is_within_tolerance,
  coded_joint_is_small, opened_joint_has_its_spans,
}
import ./codec/leg { is_nth_leg, opened_legs_show_the_limits }
import ./codec/span {
  Span, cover_has_every_sample, spans_are_cut_alike, strides_follow_the_timing, strides_in,
}
import ./format/body { direct_size_of }
import ./format/sessions {
  contents_of, is_file, is_within, joint_of_leg, limits_are_on_what_was_coded, nth_joint,
}
import ./gait/moments { counts_can_be_swapped }
import ./gait/strikes { steps_in }
import ./gait/timing { counts_follow_the_timing }
import ./strides {
  Comparison, Joint, Leg, MomentCounts, Options, RecordedLeg, Refused, Session, compare, encode,
  encode_joints, holds_part_of_leg, no_limit, open, save_part, series_in, a_lead_gives_the_timing,
  strikes_give_the_strides,
}

part proved_joints, proved_parts

pub fn a_file_opens_as_it_was_recorded(legs: [List<i16>], options: Options) -> Session {
  claim succeeds and result.legs.size == legs.size
  claim succeeds and result.rate == options.rate and result.tolerance == options.tolerance
  claim succeeds
    and every each in result.legs { each.joint_count() == 1 and each.timed_by == :lead(0) }

  open_any_size(encode(legs, options))
}

pub fn every_sample_comes_back(legs: [List<i16>], options: Options, n: Size) -> List<i16> {
  require n < legs.size
  claim succeeds and result.size == legs[n].size
  claim succeeds
    and every i, sample in legs[n] { (Int(result[i]) - sample).abs() <= options.tolerance }

  reopened(legs, options, n).samples()
}

pub fn playing_from_anywhere(
  legs: [List<i16>],
  options: Options,
  n: Size,
  start: Size,
  edit out: [i16],
) -> Size {
  require n < legs.size
  claim succeeds and result == max(min(out.size, legs[n].size - start), 0)
  claim succeeds and every i in 0..result {
    (Int(out[i]) - legs[n][start + i]).abs() <= options.tolerance
  }

  reopened(legs, options, n).play(start, edit out)
}

// This one holds for a leg from any file. It returns the whole leg, and plays a part into `out`.
pub fn a_moment_has_one_angle(any_leg: Leg, start: Size, edit out: [i16]) -> List<i16> {
  claim if succeeds {
    every i in 0..min(out.size, result.size - start) { out[i] == result[start + i] }
  }

  _ = any_leg.play(start, edit out)
  any_leg.samples()
}

pub fn spans_cover_the_leg_once(legs: [List<i16>], options: Options, n: Size, sample: Size) -> Leg {
  require n < legs.size
  claim succeeds
    and result.spans.count(each => each.start <= sample < each.start + each.duration)
      == Int(sample < legs[n].size)

  opened = reopened(legs, options, n)
  proof cover_has_every_sample(opened.spans, opened.size, sample)
  opened
}

// Every other span takes exactly the direct size, so that's the size that direct coding really has.
pub fn the_template_is_only_used_if_smaller(legs: [List<i16>], options: Options, n: Size) -> Leg {
  require n < legs.size
  claim succeeds and every i, each in result.spans {
    direct = direct_size_of(legs[n][each.start..each.start + each.duration], options.tolerance)
    if each.kind is :template_stride {
      body_size(result.joint(0), i) < direct
    } else {
      body_size(result.joint(0), i) == direct
    }
  }

  bytes = encode(legs, options)
  opened = open_any_size(bytes).legs[n]
  proof coded_joint_is_small(
    opened.joint(0),
    nth_joint(contents_of(bytes), n),
    legs[n],
    options.tolerance,
  )
  opened
}

pub fn timing_ignores_the_tolerance(
  legs: [List<i16>],
  options: Options,
  tolerance: u16,
  n: Size,
) -> (Leg, Leg) {
  require n < legs.size
  claim succeeds and spans_are_cut_alike(result.0.spans, result.1.spans)

  (bytes, other_bytes) = (encode(legs, options), encode(legs, Options { ..options, tolerance }))
  (first, second) = (open_any_size(bytes).legs[n], open_any_size(other_bytes).legs[n])
  proof opened_joint_has_its_spans(
    first.joint(0),
    nth_joint(contents_of(bytes), n),
    options.tolerance,
  )
  proof opened_joint_has_its_spans(
    second.joint(0),
    nth_joint(contents_of(other_bytes), n),
    tolerance,
  )
  (first, second)
}

pub fn a_leg_is_no_slower_as_the_reference(a: Leg, b: Leg) -> (Comparison?, Comparison?) {
  claim if result.0 is some(from_a) and result.1 is some(from_b) {
    identical(from_a.reference_duration, from_b.other_duration)
  }

  (compare(a, b), compare(b, a))
}

pub fn every_shared_moment_is_counted_once(a: Leg, b: Leg) -> Comparison? {
  claim if result?.in_stride is some(counts) {
    counts.both + counts.only_reference + counts.only_other + counts.neither == min(a.size, b.size)
  }

  compare(a, b)
}

pub fn swapping_legs_swaps_the_one_sided_counts(a: Leg, b: Leg) -> (Comparison?, Comparison?) {
  claim if result.0?.in_stride is some(from_a) and result.1?.in_stride is some(from_b) {
    from_a.both == from_b.both
      and from_a.only_reference == from_b.only_other
      and from_a.only_other == from_b.only_reference
      and from_a.neither == from_b.neither
  }

  (first, second) = (compare(a, b), compare(b, a))
  proof if first is some(from_a) and second is some(from_b) {
    counts_can_be_swapped(from_a.in_stride, from_b.in_stride, a.spans, b.spans)
  }

  (first, second)
}

pub fn the_counts_ignore_the_tolerance(
  legs: [List<i16>],
  options: Options,
  tolerance: u16,
  reference: Size,
  other: Size,
) -> (MomentCounts?, MomentCounts?) {
  require reference < legs.size, other < legs.size
  claim succeeds and result.0 == result.1

  (a, a_again) = timing_ignores_the_tolerance(legs, options, tolerance, reference)
  (b, b_again) = timing_ignores_the_tolerance(legs, options, tolerance, other)
  (first, second) = (compare(a, b), compare(a_again, b_again))
  proof counts_follow_the_timing(first, second, a.spans, a_again.spans, b.spans, b_again.spans)
  (first?.in_stride, second?.in_stride)
}

// The limits are written out here, so that a change to `open`'s defaults can't change them too.
pub fn a_plain_open_is_limited(bytes: [u8]) -> Session {
  claim succeeds == (is_file(bytes) and is_within(contents_of(bytes), 16, 20_000_000))

  // No file leaves more to unpack than README.md says.
  claim if succeeds {
    result.legs.size <= 16 and every each in result.legs { each.size <= 20_000_000 }
  }

  claim if succeeds { result.legs.sum(each => each.joint_count()) <= 16 }
  claim if succeeds {
    every each in result.legs {
      every j in 0..each.joint_count() { each.joint(j).size <= 20_000_000 }
    }
  }

  open(bytes)
}

pub fn a_plain_open_refuses_only_a_recording_past_a_limit(
  legs: [List<i16>],
  options: Options,
) -> Session {
  claim succeeds == (legs.size <= 16 and every samples in legs { samples.size <= 20_000_000 })

  bytes = encode(legs, options)
  proof limits_are_on_what_was_coded(contents_of(bytes), legs, options.tolerance, 16, 20_000_000)
  open(bytes)
}

fn open_any_size(bytes: [u8]) -> Session { open(bytes, max_legs: no_limit, max_samples: no_limit) }

fn reopened(legs: [List<i16>], options: Options, n: Size) -> Leg {
  require n < legs.size
  claim succeeds and result.size == legs[n].size and result.joint(0).is_sound(0, result.size)
  claim succeeds and every i, sample in legs[n] {
    (Int(result.joint(0).angle_at(i)) - sample).abs() <= options.tolerance
  }

  bytes = encode(legs, options)
  opened = open_any_size(bytes).legs[n]
  proof coded_joint_is_within_tolerance(
    opened.joint(0),
    nth_joint(contents_of(bytes), n),
    legs[n],
    options.tolerance,
  )
  opened
}
