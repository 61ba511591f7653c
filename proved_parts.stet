// The rules for a saved part. Most are for any session at all, which may itself be a part.

part of proved

// `play` fails just if it's asked for samples that aren't sound.
pub fn saving_fails_just_if_playing_would(
  bytes: [u8],
  start: Size,
  length: Size,
) -> (Session, Bool) {
  claim if succeeds {
    result.1 == every each in result.0.legs {
      every j in 0..each.joint_count() { each.joint(j).is_sound(start, start + length) }
    }
  }

  session = open_any_size(bytes)
  _ = save_part(session, start, length) catch _ { return (session, false) }
  (session, true)
}

pub fn a_part_opens_like_its_session(session: Session, start: Size, length: Size) -> Session {
  claim succeeds == can_save(session, start, length)
  claim if succeeds {
    result.rate == session.rate
      and result.tolerance == session.tolerance
      and result.legs.size == session.legs.size
      and every n, each in result.legs { is_shaped_like(each, session.legs[n], start, length) }
  }

  bytes = save_part(session, start, length)
  saved = open_any_size(bytes)
  prove every n, each in saved.legs { is_shaped_like(each, session.legs[n], start, length) } by {
    opened_part_is_a_copy(each, contents_of(bytes), n, session, 0, start, length)
  }

  saved
}

// It returns none if the session doesn't open with these limits, or can't be saved.
pub fn a_part_opens_with_its_sessions_limits(
  bytes: [u8],
  max_legs: Size,
  max_samples: Size,
  start: Size,
  length: Size,
) -> Session? {
  claim succeeds

  session = open(bytes, max_legs, max_samples) catch _ { return none }
  saved = save_part(session, start, length) catch _ { return none }
  legs = open_any_size(saved).legs
  prove every n, each in legs { is_shaped_like(each, session.legs[n], start, length) } by {
    opened_part_is_a_copy(each, contents_of(saved), n, session, 0, start, length)
  }

  proof opened_legs_show_the_limits(
    legs,
    contents_of(saved),
    session.tolerance,
    max_legs,
    max_samples,
  )
  open(saved, max_legs, max_samples)
}

pub fn a_part_has_just_the_strides_inside_it(
  session: Session,
  start: Size,
  length: Size,
  n: Size,
) -> Leg {
  proved require can_save(session, start, length), n < session.legs.size
  claim succeeds
    and strides_in(result.spans) == strides_inside(session.legs[n].spans, start, start + length)

  saved_leg(session, start, length, n, 0)
}

pub fn a_part_plays_what_its_session_does(
  session: Session,
  start: Size,
  length: Size,
  n: Size,
  j: Size,
) -> List<i16> {
  proved require can_save(session, start, length)
  proved require n < session.legs.size, j < session.legs[n].joint_count()
  claim succeeds and result.size == max(min(length, session.legs[n].size - start), 0)
  claim succeeds
    and every i, angle in result { angle == session.legs[n].joint(j).angle_at(start + i) }

  saved_leg(session, start, length, n, j).joint(j).samples()
}

// So a stride uses the template only if that was smaller than direct coding.
pub fn a_parts_strides_are_coded_as_they_were(
  session: Session,
  start: Size,
  length: Size,
  n: Size,
  j: Size,
) -> Leg {
  proved require can_save(session, start, length)
  proved require n < session.legs.size, j < session.legs[n].joint_count()
  claim succeeds
    and j < result.joint_count()
    and has_same_coding(result.joint(j), session.legs[n].joint(j), start)

  saved_leg(session, start, length, n, j)
}

// The harm would be for the errors to add up. This goes all the way from the recording.
pub fn a_part_is_within_tolerance_of_the_recording(
  legs: [RecordedLeg],
  options: Options,
  start: Size,
  length: Size,
  n: Size,
  j: Size,
) -> List<i16> {
  proved require are_valid(legs), n < legs.size, j < legs[n].joints.size
  claim succeeds and result.size == max(min(length, legs[n].joints[j].size - start), 0)
  claim succeeds and every i, angle in result {
    (Int(angle) - legs[n].joints[j][start + i]).abs() <= options.tolerance
  }

  bytes = encode_joints(legs, options)
  session = open_any_size(bytes)
  prove every m, each in session.legs { can_copy(each, start, length, options.tolerance) } by {
    coded_leg_can_be_copied(
      each,
      contents_of(bytes),
      m,
      legs[m].joints,
      options.tolerance,
      start,
      length,
    )
  }

  spec stored = joint_of_leg(contents_of(bytes), n, j)
  proof coded_joint_is_within_tolerance(
    session.legs[n].joint(j),
    stored,
    legs[n].joints[j],
    options.tolerance,
  )
  a_part_plays_what_its_session_does(session, start, length, n, j)
}

spec fn can_save(session: Session, start: Size, length: Size) -> Bool {
  every each in session.legs { can_copy(each, start, length, session.tolerance) }
}

spec fn is_shaped_like(saved: Leg, whole: Leg, start: Size, length: Size) -> Bool {
  saved.joint_count() == whole.joint_count()
    and saved.timed_by == whole.timed_by
    and saved.size == max(min(length, whole.size - start), 0)
}

fn saved_leg(session: Session, start: Size, length: Size, n: Size, j: Size) -> Leg {
  spec whole = session.legs[n]

  proved require can_save(session, start, length)
  proved require n < session.legs.size, j < session.legs[n].joint_count()
  claim succeeds and is_shaped_like(result, whole, start, length)
  claim succeeds and plays_the_same(result.joint(j), whole.joint(j), start)
  claim succeeds and strides_in(result.spans) == strides_inside(whole.spans, start, start + length)

  bytes = save_part(session, start, length)
  saved = open_any_size(bytes).legs[n]
  proof opened_part_is_a_copy(saved, contents_of(bytes), n, session, j, start, length)
  saved
}

spec fn plays_the_same(saved: Joint, whole: Joint, start: Size) -> Bool {
  saved.is_sound(0, saved.size)
    and (every i in 0..saved.size { saved.angle_at(i) == whole.angle_at(start + i) })
    and has_same_coding(saved, whole, start)
}

proof fn opened_part_is_a_copy(
  saved: Leg,
  contents: [u8],
  n: Size,
  session: Session,
  j: Size,
  start: Size,
  length: Size,
) {
  spec whole = session.legs[n]

  require n < session.legs.size, j < whole.joint_count()
  require can_copy(whole, start, length, session.tolerance)
  require holds_part_of_leg(contents, n, whole, start, length)
  require is_nth_leg(saved, contents, n, session.tolerance)

  claim is_shaped_like(saved, whole, start, length)
  claim plays_the_same(saved.joint(j), whole.joint(j), start)
  claim strides_in(saved.spans) == strides_inside(whole.spans, start, start + length)

  size = size_of_part(whole, start, length)
  a_copy_plays_the_same(saved.joint(j), joint_of_leg(contents, n, j), whole.joint(j), start, size)
  opened_joint_has_its_spans(saved.joint(0), joint_of_leg(contents, n, 0), session.tolerance)
  strides_follow_the_timing(saved.spans, spans_of_part(whole, start, length))
}

proof fn coded_leg_can_be_copied(
  opened: Leg,
  contents: [u8],
  n: Int,
  joints: [List<i16>],
  tolerance: u16,
  start: Size,
  length: Size,
) {
  require is_nth_leg(opened, contents, n, tolerance), opened.joint_count() == joints.size
  require every j, samples in joints { joint_of_leg(contents, n, j).codes(samples, tolerance) }
  claim can_copy(opened, start, length, tolerance)

  prove every j, samples in joints { opened.joint(j).is_sound(0, opened.size) } by {
    coded_joint_is_within_tolerance(
      opened.joint(j),
      joint_of_leg(contents, n, j),
      samples,
      tolerance,
    )
  }
}
