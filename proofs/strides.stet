part of strides

spec fn names_the_first_fault(refused: Refused, legs: [RecordedLeg]) -> Bool {
  refused.leg < legs.size
    and legs[refused.leg].has(refused.reason)
    and every n in 0..refused.leg { legs[n].is_valid() }
}

spec fn is_cut_at(stored: StoredJoint, samples: [i16], spans: [Span], tolerance: u16) -> Bool {
  opaque
  is_coded_well(stored, samples, tolerance) and stored_is_cut_like_spans(stored.spans, spans)
}

// Whether it codes one of a leg's joints, cut where the leg's source says.
spec fn codes_joint(
  stored: StoredJoint,
  recorded_leg: RecordedLeg,
  j: Int,
  options: Options,
) -> Bool {
  recorded_leg.is_valid()
    and 0 <= j < recorded_leg.joints.size
    and is_coded_well(stored, recorded_leg.joints[j], options.tolerance)
    and stored_is_cut_like_spans(stored.spans, spans_of(recorded_leg, options))
}

spec fn codes_leg(stored: StoredLeg, recorded_leg: RecordedLeg, options: Options) -> Bool {
  recorded_leg.is_valid()
    and stored.source == recorded_leg.timed_by.number()
    and stored.joints.size == recorded_leg.joints.size
    and every j, each in stored.joints { codes_joint(each, recorded_leg, j, options) }
}

// Whether a file holds just these legs.
spec fn holds_legs(contents: [u8], legs: [RecordedLeg], options: Options) -> Bool {
  rate_in(contents) == options.rate
    and tolerance_in(contents) == options.tolerance
    and legs_in(contents) == legs.size
    and (every n, each in legs { holds_leg(contents, n, each, options) })
    and joint_count(contents) == series_in(legs, legs.size).size
    and every i, samples in series_in(legs, legs.size) {
      nth_joint(contents, i).codes(samples, options.tolerance)
    }
}

spec fn holds_leg(contents: [u8], n: Int, recorded_leg: RecordedLeg, options: Options) -> Bool {
  joints_of(leg_list(contents), n) == recorded_leg.joints.size
    and source_of(leg_list(contents), n) == recorded_leg.timed_by.number()
    and every j in 0..recorded_leg.joints.size {
      codes_joint(joint_of_leg(contents, n, j), recorded_leg, j, options)
    }
}

// The samples of each joint of the first `end` legs.
internal spec fn series_in(legs: [RecordedLeg], end: Int) -> [List<i16>] {
  decreases end

  if 0 < end <= legs.size { series_in(legs, end - 1) + legs[end - 1].joints } else { [] }
}

proof fn recorded_legs_read_back(
  contents: [u8],
  stored: [StoredLeg],
  legs: [RecordedLeg],
  options: Options,
) {
  require stored.size == legs.size, every n, each in legs { codes_leg(stored[n], each, options) }
  require rate_in(contents) == options.rate, tolerance_in(contents) == options.tolerance
  require stores_legs(contents, stored)

  claim holds_legs(contents, legs, options)

  series_line_up(stored, legs, options, legs.size)
}

proof fn series_line_up(stored: [StoredLeg], legs: [RecordedLeg], options: Options, end: Int) {
  require 0 <= end <= legs.size, stored.size == legs.size
  require every n, each in legs { codes_leg(stored[n], each, options) }
  decreases end
  claim all_code(joints_in(stored, end), series_in(legs, end), options.tolerance)

  if end > 0 { series_line_up(stored, legs, options, end - 1) }
}

internal proof fn a_lead_gives_the_timing(
  led: StoredJoint,
  alone: StoredJoint,
  recorded_leg: RecordedLeg,
  lead: Size,
  options: Options,
  tolerance: u16,
) {
  require codes_joint(led, recorded_leg, 0, options), recorded_leg.timed_by == :lead(lead)
  require stored_is_cut_like_spans(
    alone.spans,
    find_spans(recorded_leg.joints[lead], limits_of(Options { ..options, tolerance })),
  )

  claim led.spans.size == alone.spans.size and every i, each in led.spans {
    alone.spans[i].start == each.start
      and alone.spans[i].duration == each.duration
      and (alone.spans[i].kind == 0) == (each.kind == 0)
  }
}

internal proof fn strikes_give_the_strides(
  spans: [Span],
  stored: StoredJoint,
  recorded_leg: RecordedLeg,
  landings: List<Int>,
  options: Options,
) {
  spec shortest = options.shortest_stride.ms() * options.rate / 1000
  spec longest = options.longest_stride.ms() * options.rate / 1000

  require codes_joint(stored, recorded_leg, 0, options),
    stored_is_cut_like_spans(stored.spans, spans)
  require recorded_leg.timed_by == :strikes(landings)

  claim strides_in(spans) == steps_in(landings, shortest, longest)

  strides_follow_the_timing(spans, spans_of(recorded_leg, options))
  counts = (
    sample_count(options.shortest_stride, options.rate),
    sample_count(options.longest_stride, options.rate),
  )
  far_limits_are_alike(landings, recorded_leg.joints[0].size, counts, (shortest, longest))
}

// Whether a file holds just this part of a session.
spec fn holds_part(contents: [u8], session: Session, start: Size, length: Size) -> Bool {
  rate_in(contents) == session.rate
    and tolerance_in(contents) == session.tolerance
    and legs_in(contents) == session.legs.size
    and every n, each in session.legs { holds_part_of_leg(contents, n, each, start, length) }
}

internal spec fn holds_part_of_leg(
  contents: [u8],
  n: Int,
  whole: Leg,
  start: Size,
  length: Size,
) -> Bool {
  joints_of(leg_list(contents), n) == whole.joint_count()
    and source_of(leg_list(contents), n) == whole.timed_by.number()
    and every j in 0..whole.joint_count() {
      is_copy(joint_of_leg(contents, n, j), whole, j, start, length)
    }
}
