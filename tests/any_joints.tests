// Legs of any joints, timed rightly or wrongly, against the plain encoder and the plain reader.

import random
import strides { Options, RecordedLeg }
import ../demo/treadmill { Walk, record }
import ./helpers { open_any_size, sealed, worst_error }
import ./plain { plain_direct_size, plain_legs }
import ./plain_encoder/plain_writer { plain_encode_joints }

// Some joints walk together, and others are noise or never move.
fn any_leg(edit rng: random.Rng) -> RecordedLeg {
  walk = record(Walk { seconds: 100, rate: 30, seed: rng.below(1000), mishaps: 0.03 })
  size = if rng.below(3) == 0 { rng.below(1 << rng.below(11)) } else { 3000 }
  joints = List.filled_by(1 + rng.below(3), j => {
    reach = (1 << rng.below(16)) - 1
    if rng.below(3) > 0 { return copy walk[j][..size] }
    List.filled_by(size, _ => i16(rng.between(-reach, reach)))
  })

  if rng.below(2) == 0 {
    return RecordedLeg { timed_by: :lead(rng.below(joints.size)), joints }
  }

  var strikes = List<Int>(), at = rng.below(2) * rng.below(100)
  while at <= size {
    strikes.push(at)
    at += if rng.below(3) > 0 { 36 } else { 1 + rng.below(1 << rng.below(11)) }
  }

  if rng.below(2) == 0 { strikes.push_unique(size) }
  RecordedLeg { joints, timed_by: :strikes(strikes) }
}

pub fn any_session(seed: u32) -> (List<RecordedLeg>, Options) {
  var rng = random.new(seed)
  options = Options {
    rate: 30,
    tolerance: u16(rng.below(1 << rng.below(12))),
    shortest_stride: Duration.from_ms(rng.below(1 << rng.below(12))),
    longest_stride: Duration.from_ms(if rng.below(2) == 0 { 4000 } else { rng.below(3000) }),
  }

  (List.filled_by(1 + rng.below(2), _ => any_leg(edit rng)), options)
}

test "any joints are encoded as the plain encoder would" (seed: u32) {
  (legs, options) = any_session(seed)
  expect strides.encode_joints(legs, options) == plain_encode_joints(legs, options)
}

test "any joints are written as the format says, and come back within tolerance" (seed: u32) {
  (legs, options) = any_session(seed)
  bytes = strides.encode_joints(legs, options)
  (plain, opened) = (plain_legs(bytes), strides.open(bytes).legs)
  expect plain.size == legs.size and opened.size == legs.size
  for n, leg in opened {
    expect leg.joint_count() == legs[n].joints.size
    expect leg.timed_by == if plain[n].lead is some(lead) { :lead(lead) } else { :strikes }
    for j, samples in legs[n].joints {
      expect leg.joint(j).samples() == plain[n].joints[j].samples
      expect worst_error(plain[n].joints[j].samples, samples) <= options.tolerance
      for i, span in plain[n].joints[j].spans {
        expect Int(leg.joint(j).spans[i].kind) == span.kind and leg.spans[i].start == span.start
        own = samples[span.start..span.start + span.duration]
        saving = plain_direct_size(own, options.tolerance) - span.body_size
        if span.kind == 2 { expect saving > 0 } else { expect saving == 0 }
      }
    }
  }
}

test "any legs at all are refused or come back" (legs: List<RecordedLeg>, options: Options) {
  bytes = strides.encode_joints(legs, options) catch e {
    expect strides.encode_joints(legs[..e.leg], options) succeeds
    expect strides.encode_joints(legs[e.leg..e.leg + 1], options) fails _
    return
  }

  for n, leg in open_any_size(bytes).legs {
    for j, samples in legs[n].joints {
      expect worst_error(leg.joint(j).samples(), samples) <= options.tolerance
    }
  }
}

test "a file of joints that's cut short or has a bit flipped is refused" {
  joints = record(Walk { seconds: 5, rate: 10 })
  legs: List<RecordedLeg> = [
    RecordedLeg { joints: copy joints[..2], timed_by: :lead(1) },
    RecordedLeg { joints: copy joints[2..], timed_by: :strikes([3, 15, 27]) },
  ]

  bytes = strides.encode_joints(legs, Options { rate: 10, tolerance: 50 })
  for size in 0..bytes.size { expect strides.open(bytes[..size]) fails _ }
  for bit in 0..8 * bytes.size {
    var damaged = copy bytes
    damaged[bit / 8] ^= u8(1) << (bit % 8)
    expect strides.open(damaged) fails _

    // With a new checksum it may open, but its joints still have to agree.
    session = open_any_size(sealed(damaged[..damaged.size - 4])) catch _ { continue }
    for leg in session.legs {
      if leg.timed_by is :lead(lead) { expect lead < leg.joint_count() }
      for j in 0..leg.joint_count() {
        expect leg.joint(j).spans.map(span => (span.end(), span.is_stride()))
          == leg.spans.map(span => (span.end(), span.is_stride()))
        samples = leg.joint(j).samples() catch :malformed { continue }
        expect samples.size == leg.size
      }
    }
  }
}
