// The same for legs of several joints. Nothing is asked of the lead or the strikes but that they
// aren't refused.

part of proved

pub fn only_a_faulty_leg_is_refused(legs: [RecordedLeg], options: Options) -> List<u8> {
  claim succeeds == are_valid(legs)
  claim if fails Refused(refused) {
    refused.leg < legs.size
      and legs[refused.leg].has(refused.reason)
      and not legs[refused.leg].is_valid()
      and every n in 0..refused.leg { legs[n].is_valid() }
  }

  encode_joints(legs, options)
}

pub fn joints_open_as_they_were_recorded(legs: [RecordedLeg], options: Options) -> Session {
  proved require are_valid(legs)
  claim succeeds and result.legs.size == legs.size
  claim succeeds and result.rate == options.rate and result.tolerance == options.tolerance
  claim succeeds and every n, each in result.legs {
    each.joint_count() == legs[n].joints.size and match legs[n].timed_by {
      :lead(lead) => each.timed_by is :lead(opened) and opened == lead
      :strikes(_) => each.timed_by is :strikes
    }
  }

  open_any_size(encode_joints(legs, options))
}

pub fn every_joint_comes_back(
  legs: [RecordedLeg],
  options: Options,
  n: Size,
  j: Size,
) -> List<i16> {
  proved require are_valid(legs), n < legs.size, j < legs[n].joints.size
  claim succeeds and result.size == legs[n].joints[j].size
  claim succeeds and every i, sample in legs[n].joints[j] {
    (Int(result[i]) - sample).abs() <= options.tolerance
  }

  reopened_joints(legs, options, n, j).joint(j).samples()
}

pub fn playing_any_joint_from_anywhere(
  legs: [RecordedLeg],
  options: Options,
  n: Size,
  j: Size,
  start: Size,
  edit out: [i16],
) -> Size {
  proved require are_valid(legs), n < legs.size, j < legs[n].joints.size
  claim succeeds and result == max(min(out.size, legs[n].joints[j].size - start), 0)
  claim succeeds and every i in 0..result {
    (Int(out[i]) - legs[n].joints[j][start + i]).abs() <= options.tolerance
  }

  reopened_joints(legs, options, n, j).joint(j).play(start, edit out)
}

pub fn spans_cover_each_joint_once(
  legs: [RecordedLeg],
  options: Options,
  n: Size,
  j: Size,
  sample: Size,
) -> List<Span> {
  proved require are_valid(legs), n < legs.size, j < legs[n].joints.size
  claim succeeds
    and result.count(each => each.start <= sample < each.start + each.duration)
      == Int(sample < legs[n].joints[j].size)

  opened = reopened_joints(legs, options, n, j)
  proof cover_has_every_sample(opened.joint(j).spans, opened.size, sample)
  copy opened.joint(j).spans
}

pub fn a_joints_template_is_only_used_if_smaller(
  legs: [RecordedLeg],
  options: Options,
  n: Size,
  j: Size,
) -> Leg {
  proved require are_valid(legs), n < legs.size, j < legs[n].joints.size
  claim succeeds and j < result.joint_count() and every i, each in result.joint(j).spans {
    samples = legs[n].joints[j][each.start..each.start + each.duration]
    if each.kind is :template_stride {
      body_size(result.joint(j), i) < direct_size_of(samples, options.tolerance)
    } else {
      body_size(result.joint(j), i) == direct_size_of(samples, options.tolerance)
    }
  }

  bytes = encode_joints(legs, options)
  opened = open_any_size(bytes).legs[n]
  spec stored = joint_of_leg(contents_of(bytes), n, j)
  proof coded_joint_is_small(opened.joint(j), stored, legs[n].joints[j], options.tolerance)
  opened
}

// This one holds for a leg from any file.
pub fn a_legs_joints_are_cut_alike(any_leg: Leg, j: Size) -> Joint {
  require j < any_leg.joint_count()
  claim never panics
  claim result.size == any_leg.size and spans_are_cut_alike(any_leg.spans, result.spans)

  any_leg.joint(j)
}

// It returns the leg, and what `encode` makes of its lead joint alone at any tolerance.
pub fn a_led_leg_has_its_leads_strides(
  legs: [RecordedLeg],
  options: Options,
  n: Size,
  lead: Size,
  tolerance: u16,
) -> (Leg, Leg) {
  proved require are_valid(legs), n < legs.size, legs[n].timed_by == :lead(lead)
  claim succeeds and spans_are_cut_alike(result.0.spans, result.1.spans)

  bytes = encode_joints(legs, options)
  lone_bytes = encode([copy legs[n].joints[lead]], Options { ..options, tolerance })
  (led, alone) = (open_any_size(bytes).legs[n], open_any_size(lone_bytes).legs[0])
  proof opened_joint_has_its_spans(
    led.joint(0),
    joint_of_leg(contents_of(bytes), n, 0),
    options.tolerance,
  )
  proof opened_joint_has_its_spans(alone.joint(0), nth_joint(contents_of(lone_bytes), 0), tolerance)
  proof a_lead_gives_the_timing(
    joint_of_leg(contents_of(bytes), n, 0),
    nth_joint(contents_of(lone_bytes), 0),
    legs[n],
    lead,
    options,
    tolerance,
  )
  (led, alone)
}

// The rounding is written out here, so that a slip in the encoder's can't change it too.
pub fn a_struck_leg_has_its_strikes_strides(
  legs: [RecordedLeg],
  options: Options,
  n: Size,
  strikes: List<Int>,
) -> Leg {
  spec shortest = options.shortest_stride.ms() * options.rate / 1000
  spec longest = options.longest_stride.ms() * options.rate / 1000

  proved require are_valid(legs), n < legs.size, legs[n].timed_by == :strikes(strikes)
  claim succeeds and strides_in(result.spans) == steps_in(strikes, shortest, longest)

  bytes = encode_joints(legs, options)
  opened = open_any_size(bytes).legs[n]
  proof opened_joint_has_its_spans(
    opened.joint(0),
    joint_of_leg(contents_of(bytes), n, 0),
    options.tolerance,
  )
  proof strikes_give_the_strides(
    opened.spans,
    joint_of_leg(contents_of(bytes), n, 0),
    legs[n],
    strikes,
    options,
  )
  opened
}

pub fn a_plain_open_counts_every_joint(legs: [RecordedLeg], options: Options) -> Session {
  proved require are_valid(legs)
  claim succeeds
    == (legs.sum(each => each.joints.size) <= 16
      and every each in legs { each.joints[0].size <= 20_000_000 })

  bytes = encode_joints(legs, options)
  spec series = series_in(legs, legs.size)
  proof limits_are_on_what_was_coded(contents_of(bytes), series, options.tolerance, 16, 20_000_000)
  proof limits_are_on_each_joint(legs, legs.size, 20_000_000)
  open(bytes)
}

proof fn limits_are_on_each_joint(legs: [RecordedLeg], end: Int, limit: Int) {
  require are_valid(legs), 0 <= end <= legs.size
  decreases end
  claim series_in(legs, end).size == legs[..end].sum(each => each.joints.size)
  claim (every samples in series_in(legs, end) { samples.size <= limit })
    == every n in 0..end { legs[n].joints[0].size <= limit }

  if end > 0 { limits_are_on_each_joint(legs, end - 1, limit) }
}

spec fn are_valid(legs: [RecordedLeg]) -> Bool {
  every each in legs { each.is_valid() }
}

fn reopened_joints(legs: [RecordedLeg], options: Options, n: Size, j: Size) -> Leg {
  proved require are_valid(legs), n < legs.size, j < legs[n].joints.size
  claim succeeds and j < result.joint_count() and result.size == legs[n].joints[j].size
  claim succeeds and result.joint(j).is_sound(0, result.size)
  claim succeeds and every i, sample in legs[n].joints[j] {
    (Int(result.joint(j).angle_at(i)) - sample).abs() <= options.tolerance
  }

  bytes = encode_joints(legs, options)
  opened = open_any_size(bytes).legs[n]
  spec stored = joint_of_leg(contents_of(bytes), n, j)
  proof coded_joint_is_within_tolerance(
    opened.joint(j),
    stored,
    legs[n].joints[j],
    options.tolerance,
  )
  opened
}
