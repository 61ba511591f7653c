// Cuts what was recorded into strides and stretches, as the options say, and packs each joint.

part of strides

// Whether the joint codes the samples, and has a template only if that saves more than its own
// bytes.
spec fn is_coded_well(stored: StoredJoint, samples: [i16], tolerance: u16) -> Bool {
  opaque

  claim if result { stored.codes(samples, tolerance) and stored.is_storable() }

  stored.codes(samples, tolerance)
    and (stored.template.size == 0 or saving_of(stored.spans, samples, tolerance) > 258)
}

// This is a whole leg to `encode`.
fn pack_self_led_joint(samples: [i16], options: Options) -> PackedJoint {
  claim result.is_laid_out() and is_coded_well(result.stored, samples, options.tolerance)
  claim stored_is_cut_like_spans(result.stored.spans, find_spans(samples, limits_of(options)))

  pack_with_own_template(samples, find_spans(samples, limits_of(options)), options.tolerance)
}

fn pack_recorded_leg(recorded_leg: RecordedLeg, options: Options) -> PackedLeg {
  proved require recorded_leg.is_valid()
  claim result.is_writable() and codes_leg(result.stored(), recorded_leg, options)

  PackedLeg {
    joints: pack_joints_in_parallel(
      recorded_leg.joints,
      spans_of(recorded_leg, options),
      options.tolerance,
    ),
    timed_by: match recorded_leg.timed_by {
      :lead(lead) => :lead(lead)
      :strikes(_) => :strikes
    },
  }
}

// The parallel loop stands alone, which keeps its proof small.
fn pack_joints_in_parallel(
  joints: [List<i16>],
  spans: [Span],
  tolerance: u16,
) -> List<PackedJoint> {
  proved require every samples in joints { cover(spans, samples.size) }
  claim result.size == joints.size and are_laid_out(result)
  claim every j, each in result { is_cut_at(each.stored, joints[j], spans, tolerance) }
  claim never panics
  claim terminates

  parallel.filled_by(joints.size, j => pack_with_own_template(joints[j], spans, tolerance))
}

fn spans_of(recorded_leg: RecordedLeg, options: Options) -> List<Span> {
  proved require recorded_leg.is_valid()
  claim cover(result, recorded_leg.joints[0].size)
  claim if recorded_leg.timed_by is :lead(lead) {
    result == find_spans(recorded_leg.joints[lead], limits_of(options))
  }

  claim never panics
  claim terminates

  match recorded_leg.timed_by {
    :lead(lead) => find_spans(recorded_leg.joints[lead], limits_of(options))

    // `limits_of` would raise a longest stride of 0 samples to 1, which two strikes can be apart.
    :strikes(landings) => spans_between(
      landings,
      recorded_leg.joints[0].size,
      sample_count(options.shortest_stride, options.rate),
      sample_count(options.longest_stride, options.rate),
    )
  }
}

fn pack_with_own_template(samples: [i16], spans: [Span], tolerance: u16) -> PackedJoint {
  proved require cover(spans, samples.size)
  claim result.is_laid_out() and is_cut_at(result.stored, samples, spans, tolerance)
  claim never panics
  claim terminates

  pack_joint(samples, spans, learn_template(samples, spans), tolerance)
}

// Options may allow durations that no span can have, which is the same as allowing all that it can.
fn limits_of(options: Options) -> Limits {
  Limits {
    shortest: sample_count(options.shortest_stride, options.rate),
    longest: sample_count(options.longest_stride, options.rate).clamp(1, max_duration),
    smallest_swing: options.smallest_swing,
  }
}

// Stops counting once it's past the longest span.
fn sample_count(duration: Duration, rate: Rate) -> Size {
  duration.ms().clamp(0, 1000 * (max_duration + 1)) * rate / 1000
}
