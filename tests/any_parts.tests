// Any part of any session, against the plain reader and a plain reading of the rules.

import random
import strides { Leg, Options, RecordedLeg, Session, no_limit }
import ../demo/treadmill { Walk, record }
import ./any_joints { any_session }
import ./helpers { cycles, is_covered_once, open_any_size, sealed, worst_error }
import ./plain { PlainJoint, PlainSpan, plain_legs }

// It's often at the edge of a span, or one sample to either side.
fn any_moment(edit rng: random.Rng, leg: Leg) -> Size {
  edge = rng.choice(leg.spans)?.end() else 0
  if rng.below(3) == 0 { rng.below(leg.size + 100) } else { max(edge + rng.between(-1, 1), 0) }
}

fn any_part(edit rng: random.Rng, leg: Leg) -> (Size, Size) {
  (a, b) = (any_moment(edit rng, leg), any_moment(edit rng, leg))
  if rng.below(4) == 0 { (a, rng.below(40)) } else { (min(a, b), (a - b).abs()) }
}

fn samples_in(samples: [i16], start: Size, length: Size) -> [i16] {
  samples[min(start, samples.size)..].first_items(length)
}

// Each with its kind and the size of its body.
fn strides_inside(joint: PlainJoint, start: Size, length: Size) -> List<PlainSpan> {
  joint.spans
    .filter(span => span.kind > 0 and start <= span.start <= start + length - span.duration)
    .map(span => PlainSpan { ..span, start: span.start - start })
}

// Saves the part, checks it by both readers, and returns its file.
fn checked_part(file: [u8], start: Size, length: Size) -> List<u8> {
  session = open_any_size(file)
  bytes = strides.save_part(session, start, length)
  (whole, plain) = (plain_legs(file), plain_legs(bytes))
  saved = strides.open(
    bytes,
    max_legs: whole.sum(leg => leg.joints.size),
    max_samples: session.legs.map(leg => leg.size).max() else 0,
  )

  expect saved.rate == session.rate and saved.tolerance == session.tolerance
  expect saved.legs.map(leg => leg.timed_by) == session.legs.map(leg => leg.timed_by)
  for n, leg in saved.legs {
    expect leg.joint_count() == whole[n].joints.size
    for j, joint in whole[n].joints {
      samples = samples_in(joint.samples, start, length)
      expect plain[n].joints[j].samples == samples and leg.joint(j).samples() == samples
      expect plain[n].joints[j].spans.filter(span => span.kind > 0)
        == strides_inside(joint, start, length)
      expect is_covered_once(leg, samples.size)
    }

    expect leg.spans.all(span => span.is_stride() or span.duration <= 512)
  }

  bytes
}

test "any part of any part plays what its session does, and has its strides" (seed: u32) {
  (legs, options) = any_session(seed)
  var rng = random.new(seed), file = strides.encode_joints(legs, options), offset = 0
  for _ in 0..3 {
    (start, length) = any_part(edit rng, strides.open(file).legs[0])
    file = checked_part(file, start, length)
    offset += start
    for n, leg in strides.open(file).legs {
      for j, recorded in legs[n].joints {
        expect worst_error(leg.joint(j).samples(), samples_in(recorded, offset, leg.size))
          <= options.tolerance
      }
    }
  }
}

test "any start and length can be saved" (
  legs: List<List<i16>>,
  options: Options,
  start: Size,
  length: Size,
) {
  _ = checked_part(strides.encode(legs, options), each(start, start % 8), length)
}

test "the tolerance doesn't move a part's strides or stretches" (seed: u32) {
  (legs, options) = any_session(seed)
  var rng = random.new(seed)
  session = strides.open(strides.encode_joints(legs, options))
  lossless = strides.open(strides.encode_joints(legs, Options { ..options, tolerance: 0 }))
  (start, length) = any_part(edit rng, session.legs[0])
  expect cuts_of(session, start, length) == cuts_of(lossless, start, length)
}

fn cuts_of(session: Session, start: Size, length: Size) -> List<List<(Int, Bool)>> {
  legs = strides.open(strides.save_part(session, start, length)).legs
  legs.map(leg => leg.spans.map(span => (span.end(), span.is_stride())))
}

const old_file: [u8] = embed "walk.dogs"

test "a part can be saved from a file of the first version" {
  _ = checked_part(old_file, each(0, 1234), each(50, 3000, no_limit))
}

test "samples at the ends of the sensor's range are kept, at any tolerance" {
  wild = List.filled_by(900, i => i16([-32_768, 32_767, 32_700, 5][i * i % 7 % 4]))
  options = Options { rate: 100, tolerance: each(u16(0), 50, 20_000, 65_535) }
  _ = checked_part(strides.encode([wild], options), each(1, 2, 3), 700)
}

test "what's left of the longest stride is cut into short stretches" {
  leg = RecordedLeg { joints: [cycles([65_536, 65_536])], timed_by: :strikes([0, 65_536, 131_072]) }

  file = strides.encode_joints([leg], Options { rate: 10_000, tolerance: 50, longest_stride: 1h })
  expect strides.open(checked_part(file, 1, 131_070)).legs[0].spans.size == 256
}

test "a part has a template just if one of its strides uses it" {
  file = strides.encode([cycles([40].repeat(100))], Options { rate: 100, tolerance: 10 })
  stride = try strides.open(file).legs[0].spans.first_where(span => span.kind is :template_stride)
  expect checked_part(file, stride.start, stride.duration).size > 258
  expect checked_part(file, stride.start, stride.duration - 1).size < 80
}

fn play_every_joint(session: Session, start: Size, length: Size) {
  var out = List.filled(length, i16(0))
  for leg in session.legs {
    for j in 0..leg.joint_count() { _ = leg.joint(j).play(start, edit out) }
  }
}

test "saving a damaged session fails just if playing that part does" {
  joints = record(Walk { seconds: 40, rate: 30 })
  legs: List<RecordedLeg> = [
    RecordedLeg { joints: copy joints[..2], timed_by: :lead(1) },
    RecordedLeg { joints: copy joints[2..3], timed_by: :strikes([3, 39, 75]) },
  ]

  bytes = strides.encode_joints(legs, Options { rate: 30, tolerance: 10 })
  var rng = random.new(1), failed = 0, spared = 0
  for at in 0..bytes.size - 4 {
    var damaged = copy bytes[..bytes.size - 4]
    damaged[at] ^= u8(1) << rng.below(8)
    session = strides.open(sealed(damaged)) catch _ { continue }
    (start, length) = any_part(edit rng, session.legs[0])
    play_every_joint(session, start, length) catch :malformed {
      expect strides.save_part(session, start, length) fails :malformed
      failed += 1
      continue
    }

    play_every_joint(strides.open(strides.save_part(session, start, length)), 0, length)
    play_every_joint(session, 0, 1200) catch :malformed { spared += 1 }
  }

  expect failed > 50 and spared > 50
}

test "damage is found however far into a long part it is" {
  // The last stretch is level, so its body is just its first sample. One more byte spoils it.
  bytes = strides.encode([List.filled(2000 * 512, i16(0))], Options { rate: 100, tolerance: 0 })
  var spoiled = bytes[..bytes.size - 4] + [3]
  spoiled[bytes.size - 4 - 2 * 2000 - 1] += 1

  session = strides.open(sealed(spoiled))
  expect strides.save_part(session, 0, no_limit) fails :malformed
  expect strides.save_part(session, 0, 1999 * 512 + 1) fails :malformed
  expect strides.save_part(session, 0, 1999 * 512) succeeds
  expect strides.save_part(session, 1999 * 512 + 1, 0) succeeds
}

test "a session that's put together by hand can be saved, unless its tolerances disagree" {
  session = strides.open(strides.encode([[1, 2], [300, 900]], Options { rate: 1, tolerance: 50 }))
  just_one = Session { ..session, legs: [session.legs[1]] }
  expect strides.open(strides.save_part(just_one, 0, 2)).legs.map(leg => leg.samples())
    == [session.legs[1].samples()]
  expect strides.save_part(Session { ..session, tolerance: 51 }, 0, 2) fails :malformed
}
